// Engineers' accounts and sessions.
import server/http { Anyone, NoLimit, Request, Response }
import server/members
import server/verbs { Verbs }
import ./database { accounts }

pub const admin_role = 1

pub fn add_routes(edit router: http.Router<Text>) {
  // Hashing a password may have to wait its turn, so it gets a longer time limit.
  router.with(members.slow, group => { group.write("POST /login", log_in) })
}

// server/members slows down anyone who guesses passwords.
fn log_in(_: Anyone<NoLimit>, request: Request) -> Response {
  members.log_in_by_name(request, accounts)
}
