// The calls to set or stop a timer that are under way, in every copy of the server. They're listed
// in the database so that another copy's changes can let them go first. The list only decides who's
// next, so a book stays right whatever happens to it.
import tasks
import server/db
import server/row
import ./products { Code }

// A row that a failure has left behind stops counting after this long.
const max_age = 20s

pub unique type Listing { id: Int } cleanup unlist(id)

pub fn list(product: Code) -> Listing {
  id = db.beside_the_request(() => {
    db.execute_one<Int>("insert into timer_call (product) values ({product}) returning id")
  })

  Listing { id: row.required(id) }
}

pub fn unlist(id: Int) {
  _ = db.beside_the_request(() => {
    db.execute("delete from timer_call where id = {id} or listed_at < now() - {max_age}")
  }) catch e {
    Log.line("couldn't unlist a timer's call: {e}")
  }
}

// Waits for the calls that are listed now, and not for later ones, which might never stop coming.
// Returns false if that would take until `deadline`.
pub fn wait_for_listed(product: Code, deadline: MonotonicTime) -> Bool {
  var ahead = listed(product), pause = 1ms
  while not ahead.is_empty() {
    if Clock.monotonic() >= deadline or tasks.sleep(pause) is :canceled { return false }
    ahead = ahead.intersection(listed(product))
    pause = min(pause * 2, 20ms)
  }

  true
}

// A copy that dies loses its connections, so nobody waits for the calls that it had listed.
fn listed(product: Code) -> Set<Int> {
  Set.of(db.all<Int>("""
    select id from timer_call
    where product = {product} and listed_at >= now() - {max_age}
      and backend in (select pid from pg_stat_activity)
    order by id
    """))
}
