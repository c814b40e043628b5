// Who is calling. The admin logs in with a password.
import server/auth
import server/http { Anyone, NoLimit, Request, SignedIn }
import server/members
import server/members_sql
import server/verbs { Verbs }

pub const accounts = members_sql.Accounts {}
pub const admin_role = 1

pub fn sign_in(request: http.SignInRequest) -> auth.SignIn<Text> {
  members_sql.identify_caller(request, accounts)
}

pub fn add_routes(edit router: http.Router<Text>) {
  router.with(members.slow, group => {
    group.write("POST /login", (_: Anyone<NoLimit>, request: Request) => {
      members.log_in_by_name(request, accounts)
    })
  })

  router.write("POST /logout", (caller: SignedIn<Text>, request: Request) => {
    members.log_out(request, caller, accounts)
  })
}
