// The admin adds the machines that feed and read the books, and gives each its key.
import error
import json { Json }
import sql { Row }
import server/account
import server/api_keys_sql
import server/auth
import server/db { Page, Tx }
import server/http { Created, Request, Staff }
import server/idempotency_sql
import server/members
import server/owned
import server/verbs { Verbs }
import ./access
import ./book_store

pub fn add_routes(edit router: http.Router<Text>) {
  router.read("GET /machines", list)
  router.change("POST /machines", add)
  router.with(members.slow, group => group.write("POST /machines/:id/key", replace_key))
  router.change("DELETE /machines/:id/key", revoke_key)
}

type Name = Text where 1 <= it.char_count() <= 100

data Machine is Json, Row { id: Int, name: Text, products: List<Text> }

fn list(_: Staff<Text>, paging: owned.Wanted<100>) -> Page<Machine> {
  machines: sql.Rows<Machine> = """
    select id, name,
      array(select product from {book_store.assignments()} where assignment.machine = machine.id order by product) as products
    from machine
    """

  db.page<Machine>(machines, "id", paging.page())
}

data NewMachine is Json { name: Name }
data Added is Json, Row { id: Int }

fn add(_: Staff<Text>, edit tx: Tx, new: NewMachine) -> Created<Added> {
  Created(
    tx.execute_one<Added>(
      "insert into machine (name) values ({new.name}) on conflict (name) do nothing returning id"
    ) else fail error.conflict("Another machine has that name.", code: "name_taken")
  )
}

data Confirmation is Json { password: account.Password }

// A key outlasts the session that made it, so a stolen session alone mustn't be enough.
fn replace_key(admin: Staff<Text>, request: Request, id: Int, sent: Confirmation) -> http.Response {
  caller = http.caller_of_staff(admin)
  members.confirm_caller(request, caller, sent.password, access.accounts)

  // A key that replaces another shares its idempotency keys, so a feed's retry isn't done twice.
  current = api_keys_sql.list_device_keys("{id}").last_where(key => key.active).map(key => key.id)
  idempotency_sql.write(request, caller, tx => {
    lock_machine(edit tx, id)

    // Another request may have made a first key since we looked.
    if current is none { api_keys_sql.revoke_device_keys(edit tx, "{id}") }
    token = auth.new_prefixed_token("key_")
    options = api_keys_sql.Options { sessions: access.accounts.sessions() }
    rights = api_keys_sql.device_key_rights("{id}")
    replaces = current.map(key_id => auth.Replaces { id: key_id })
    _ = api_keys_sql.add(
      edit tx,
      caller,
      "machine {id}",
      token,
      options,
      rights,
      replaces: replaces,
    ) catch error.Error { status: 404, .. } {
      fail error.conflict("The key was revoked meanwhile. Try again.", code: "key_revoked")
    }

    http.empty(201).with_token("key", token)
  })
}

fn revoke_key(_: Staff<Text>, edit tx: Tx, id: Int) {
  lock_machine(edit tx, id)
  api_keys_sql.revoke_device_keys(edit tx, "{id}")
}

// Changes to one machine's key take turns on its row, so that it never has two.
fn lock_machine(edit tx: Tx, id: Int) {
  _ = error.found(tx.execute_one<Int>("select id from machine where id = {id} for no key update"))
}
