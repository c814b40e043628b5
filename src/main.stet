// The implied spread book's server. Any number of copies can share the database. NOTES.md lists the
// rules that must always hold.
import cores
import settings
import system
import server/account
import server/config
import server/db { Db }
import server/http
import server/members
import server/session
import server/session_sql
import server/slots
import ./access
import ./book_store
import ./database
import ./feeds
import ./machines
import ./products
import ./screens
import ./timer_calls
import ./turns

// A book is saved only by `book_store.change`, which derives its implied quotes.
claim never uses Db.write except [
  book_store.change,
  book_store.next_quote_ids,
  products.add_routes,
  machines.add_routes,
  timer_calls.add,
  timer_calls.remove,
]

// On any route, a quote is posted, amended or withdrawn, and a timer is set or stopped, only in the
// name of the machine whose key is locked in that transaction.
claim before book_store.change(_, _, change, _) inside db.change {
  if change is :post(machine, _)
      | :withdraw(_, machine)
      | :update(machine, _)
      | :set_timer(machine, _)
      | :stop_timer(machine) {
    feeds.machine_of returned machine
  }
}

// On any route, a change that may post quotes is given the arrival that was read from a request.
claim before book_store.change(_, _, change, arrived) {
  if change is :post(_, _) | :update(_, _) { turns.arrival_of returned arrived }
}

// On any route, a book is read only in a snapshot that has found none of its timers due.
claim before book_store.read(_, shown) inside db.snapshot {
  last book_store.is_timer_due(_, shown) returned false
}

fn add_routes(edit router: http.Router<Text>) {
  access.add_routes(edit router)
  products.add_routes(edit router)
  machines.add_routes(edit router)
  feeds.add_routes(edit router)
  screens.add_routes(edit router)
  router.health("/healthz", database.is_reachable)
}

// HOSTS lists the names that the server answers to, and DATABASE_URL names the database.
fn main() {
  system.private_file_modes()
  host = settings.host("HOST") else "127.0.0.1"
  port = settings.port("PORT") else 8080
  admin = access.NamedAdmin { name: settings.text("ADMIN_NAME").map(name => "{name}") }

  // A request that's over `max_running` waits unread, so nothing would know when it had arrived. A
  // burst of changes has to wait in src/turns.stet instead.
  http_config = http.Config { max_body: 65_536, staff_role: access.admin_role, max_running: 65_536 }

  // Check the settings first, since a migration can't be undone.
  http_config.validate(host)
  account.reserve_hash_memory()
  session.bearer_only()

  // A book has a lock of its own, so feeds wait their turn instead of conflicting and retrying.
  var opened = db.open_from_settings(db.all_read_committed())
  opened.idle_transaction_timeout = book_store.time_limit
  opened.migrate<database.Migrations>()

  with Db = opened, session.Sessions = session_sql.in_db() {
    members.add_admin_from_env("ADMIN_NAME", "ADMIN_PASSWORD", access.accounts, access.admin_role)
  }

  // The cores share each product's queue of changes.
  with slots.Slots = slots.SlotTable.new(), settings.Given = settings.give(admin) {
    cores.each(config.core_count(port), _ => {
      with Db = opened, session.Sessions = session_sql.in_db() {
        http.serve(host, port, http_config, access.sign_in, http.json_errors, add_routes)
      }
    })
  }
}
