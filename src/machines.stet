// The admin adds the machines that feed and read the books, and gives each its key.
import error
import json { Json }
import sql { Row }
import server/account
import server/api_keys_sql
import server/auth
import server/db { Page, Tx }
import server/http { Created, Request, Staff }
import server/idempotency_sql
import server/members
import server/owned
import server/verbs { Verbs }
import ./access

pub fn add_routes(edit router: http.Router<Text>) {
  router.read("GET /machines", list)
  router.change("POST /machines", add)
  router.with(members.slow, group => group.write("POST /machines/:id/key", replace_key))
  router.change("DELETE /machines/:id/key", revoke_key)
}

type Name = Text where 1 <= it.char_count() <= 100

data Machine is Json, Row { id: Int, name: Text, products: List<Text> }

fn list(_: Staff<Text>, paging: owned.Wanted<100>) -> Page<Machine> {
  machines: sql.Rows<Machine> = """
    select id, name,
      array(select product from assignment where assignment.machine = machine.id order by product) as products
    from machine
    """

  db.page<Machine>(machines, "id", paging.page())
}

data NewMachine is Json { name: Name }
data Added is Json, Row { id: Int }

fn add(_: Staff<Text>, edit tx: Tx, new: NewMachine) -> Created<Added> {
  Created(
    tx.execute_one<Added>(
      "insert into machine (name) values ({new.name}) on conflict (name) do nothing returning id"
    ) else fail error.conflict("Another machine has that name.", code: "name_taken")
  )
}

data Confirmation is Json { password: account.Password }

// A key outlasts the session that made it, so a stolen session alone mustn't be enough.
fn replace_key(admin: Staff<Text>, request: Request, id: Int, sent: Confirmation) -> http.Response {
  caller = http.caller_of_staff(admin)
  members.confirm_caller(request, caller, sent.password, access.accounts)
  idempotency_sql.write(request, caller, tx => {
    revoke_key(admin, edit tx, id)
    token = auth.new_prefixed_token("key_")
    options = api_keys_sql.Options { sessions: access.accounts.sessions() }
    rights = api_keys_sql.device_key_rights("{id}")
    _ = api_keys_sql.add(edit tx, caller, "machine {id}", token, options, rights)
    http.empty(201).with_token("key", token)
  })
}

// Changes to one machine's key take turns on its row, so that it never has two.
fn revoke_key(_: Staff<Text>, edit tx: Tx, id: Int) {
  _ = error.found(tx.execute_one<Int>("select id from machine where id = {id} for no key update"))
  api_keys_sql.revoke_device_keys(edit tx, "{id}")
}
