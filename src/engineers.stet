// Engineers' accounts and sessions. Only an admin adds accounts, because someone who could sign up
// twice could approve their own proposal.
import error
import json { Json }
import server/account { Password }
import server/db
import server/http { Anyone, NoLimit, Request, Response, SignedIn, Staff }
import server/members
import server/members_sql
import server/verbs { Verbs }
import ./database { accounts }
import ./desk

// An ordinary engineer's role is 0, and an admin's is at least this. An admin can only disable
// someone whose role is lower than their own.
pub const lowest_admin_role = 1

// Adds the admin whom the settings name, above every account so far, unless that name has an
// account already.
pub fn add_admin() {
  members.add_admin_from_env_with(
    "ADMIN_NAME",
    "ADMIN_PASSWORD",
    accounts,
    lowest_admin_role,
    (tx, admin) => {
      // This is read as the admin is added, so copies that start together can't make two equals.
      highest = desk.highest_other_role(edit tx, admin)
      members.set_role(edit tx, admin.id, highest + 1, members.allowed_by_app(), accounts)
    },
  )
}

pub fn add_routes(edit router: http.Router<Text>) {
  router.write("POST /logout", log_out)
  router.write("POST /engineers/:name/disable", disable)

  // Hashing a password may have to wait its turn, so these get a longer time limit.
  router.with(members.slow, group => {
    group.write("POST /login", log_in)
    group.write("POST /password", change_password)
    group.write("POST /engineers", add_engineer)
  })
}

// server/members slows down anyone who guesses passwords.
fn log_in(_: Anyone<NoLimit>, request: Request) -> Response {
  members.log_in_by_name(request, accounts)
}

fn log_out(caller: SignedIn<Text>, request: Request) -> Response {
  members.log_out(request, caller, accounts)
}

data PasswordChange is Json { old_password: Password, new_password: Password }

// Ends all of the caller's sessions, and replies with a new one.
fn change_password(caller: SignedIn<Text>, request: Request, change: PasswordChange) -> Response {
  PasswordChange { old_password, new_password } = change
  members.new_password(request, caller, old_password, new_password, accounts, (_, member) => {
    member.to_response()
  })
}

data NewEngineer is Json { name: Text, password: Text }

fn add_engineer(_: Staff<Text>, new: NewEngineer) -> Response {
  hash = members.hash_password(new.password, accounts)
  added = db.transaction(tx => members.add_account(edit tx, new.name, hash, accounts).to_member())
  added.to_response(201)
}

// The account is kept, so that its proposals and approvals still have a name.
fn disable(admin: Staff<Text>, name: Str) {
  // `by_name` would miss a name with an @, which it takes for an unconfirmed email address.
  engineer = error.found(members_sql.any_by_name(name))
  db.transaction(tx => members.disable(edit tx, engineer.id, members.as_staff(admin), accounts))
}
