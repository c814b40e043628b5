// Who is calling. The admin logs in with a password, and each machine sends its own key.
import json { Json }
import settings
import server/account { Password }
import server/api_keys_sql
import server/auth
import server/http { Anyone, NoLimit, Request, SignedIn }
import server/members
import server/members_sql
import server/verbs { Verbs }

pub const accounts = members_sql.Accounts {}
pub const admin_role = 1

// A machine's key works only on the routes that are added under options which name its kind.
pub const for_admin_and_machines = http.Options { caller_kinds: ["_", "device"] }

// This copy's ADMIN_NAME. If that's set, no other admin is admitted.
pub data NamedAdmin { name: Text? }

fn is_admitted(member_id: Str?) -> Bool {
  name = settings.Given<NamedAdmin>.get().name else return true
  members_sql.by_name(name) is some(admin) and member_id == admin.id
}

pub fn sign_in(request: http.SignInRequest) -> auth.SignIn<Text> {
  by_session = members_sql.identify_caller(request, accounts)
  if by_session is :known(admin) {
    if not (is_admitted(admin.caller_id) catch e { return :failed(e) }) { return :expired }
  }

  if by_session is not :unknown { return by_session }
  api_keys_sql.by_api_key(request.bearer(), members_sql.account_of)
}

pub fn add_routes(edit router: http.Router<Text>) {
  router.with(members.slow, group => {
    group.write("POST /login", log_in)
    group.write("POST /password", change_password)
  })

  router.write("POST /logout", (caller: SignedIn<Text>, request: Request) => {
    members.log_out(request, caller, accounts)
  })
}

// An admin who isn't admitted is tried with a password that's too short to be anyone's. So they get
// just what a wrong one gets, as slowly, and can't learn whether theirs is right.
fn log_in(_: Anyone<NoLimit>, request: Request) -> http.Response {
  var login = members.login_in(request, "name")
  if not is_admitted(members_sql.by_name(login.name)?.id) { login.password = Password("-") }
  members.log_in(request, login, accounts, (_, member) => { member.to_response() })
}

data NewPassword is Json { old_password: Password, new_password: Password }

// This ends the admin's sessions, and replies with a new one. The machines' keys go on working.
fn change_password(caller: SignedIn<Text>, request: Request, sent: NewPassword) -> http.Response {
  members.new_password(
    request,
    caller,
    sent.old_password,
    sent.new_password,
    accounts,
    (_, member) => { member.to_response() },
  )
}
