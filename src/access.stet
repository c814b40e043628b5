// Who is calling. The admin logs in with a password, and each machine sends its own key.
import json { Json }
import server/account { Password }
import server/api_keys_sql
import server/auth
import server/http { Anyone, NoLimit, Request, SignedIn }
import server/members
import server/members_sql
import server/verbs { Verbs }

pub const accounts = members_sql.Accounts {}
pub const admin_role = 1

// A machine's key works only on the routes that are added under options which name its kind.
pub const for_admin_and_machines = http.Options { caller_kinds: ["_", "device"] }

pub fn sign_in(request: http.SignInRequest) -> auth.SignIn<Text> {
  by_session = members_sql.identify_caller(request, accounts)
  if by_session is not :unknown { return by_session }
  api_keys_sql.by_api_key(request.bearer(), members_sql.account_of)
}

pub fn add_routes(edit router: http.Router<Text>) {
  router.with(members.slow, group => {
    group.write("POST /login", (_: Anyone<NoLimit>, request: Request) => {
      members.log_in_by_name(request, accounts)
    })

    group.write("POST /password", change_password)
  })

  router.write("POST /logout", (caller: SignedIn<Text>, request: Request) => {
    members.log_out(request, caller, accounts)
  })
}

data NewPassword is Json { old_password: Password, new_password: Password }

// This ends the admin's sessions, and replies with a new one. The machines' keys go on working.
fn change_password(caller: SignedIn<Text>, request: Request, sent: NewPassword) -> http.Response {
  members.new_password(
    request,
    caller,
    sent.old_password,
    sent.new_password,
    accounts,
    (_, member) => { member.to_response() },
  )
}
