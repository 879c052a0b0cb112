// Signing in, adding and disabling engineers, and replacing an admin.
import keys
import system { FakeEnv }
import tasks
import server/db
import server/scenarios { TestClient, anonymous, kill, start, wait }
import server/test_db
import /src/engineers
import ./helpers {
  add_engineer, credentials, database_keys, disable, is_refused, log_in, signed_in,
  with_first_admin, with_server,
}

with scenarios, Keys, keys.KeyChecks = database_keys()

test "the admin signs in with the password from the settings, and no other" {
  with_server(() => {
    expect log_in("admin", "secret of admin").status() == 200
    expect log_in("admin", "a wrong guess").status() == 401
    expect log_in("nobody", "secret of admin").status() == 401
  })
}

test "only the admin adds and disables engineers" {
  with_server(() => {
    admin = signed_in("admin")
    (ann, bo) = (add_engineer(admin, "ann"), add_engineer(admin, "bo"))
    second_account = credentials("ann2", "secret of ann2")
    expect anonymous().post("/engineers", second_account).status() == 401
    expect ann.post("/engineers", second_account).status() == 403
    expect admin.post("/engineers", credentials("ANN", "secret of ANN")).status() == 409

    expect disable(ann, "bo").status() == 403
    expect disable(admin, "nobody").status() == 404
    expect disable(admin, "admin").status() == 403
    expect disable(admin, "bo").status() == 204
    expect bo.post("/logout", "").status() == 401
    expect log_in("bo", "secret of bo").status() == 403
  })
}

test "an engineer who is named by an email address can be disabled" {
  with_server(() => {
    admin = signed_in("admin")
    for name in ["ann@example.com", "bo@noc"] {
      engineer = add_engineer(admin, name)
      expect disable(admin, name).status() == 204
      expect engineer.get("/candidates").status() == 401
      expect log_in(name, "secret of {name}").status() == 403
    }
  })
}

test "a session outlasts a restart, and ends at logout" {
  with_server(() => {
    admin = signed_in("admin")
    kill()
    start([])
    expect admin.post("/logout", "").status() == 204
    expect admin.post("/logout", "").status() == 401
  })
}

test "a session lasts 30 days" {
  with_server(() => {
    admin = signed_in("admin")
    wait(30 * 24h - 1h)
    expect admin.get("/candidates").status() == 200
    wait(2h)
    expect admin.get("/candidates").status() == 401
  })
}

test "a 21st sign-in ends the account's session that has gone unused the longest" {
  with_server(() => {
    var sessions = List<TestClient>()
    for _ in 0..20 {
      sessions.push(signed_in("admin"))
      wait(1m)
    }

    uses_first_again = each(false, true)
    if uses_first_again { expect sessions[0].get("/candidates").status() == 200 }

    sessions.push(signed_in("admin"))
    ended = if uses_first_again { 1 } else { 0 }
    for at, session in sessions {
      expect session.get("/candidates").status() == if at == ended { 401 } else { 200 }
    }
  })
}

test "a new password ends the old one and its sessions" {
  with_server(() => {
    ann = add_engineer(signed_in("admin"), "ann")
    wrong = `{"old_password":"a wrong guess","new_password":"only ann knows"}`
    expect ann.post("/password", wrong).status() == 403

    right = `{"old_password":"secret of ann","new_password":"only ann knows"}`
    expect ann.post("/password", right).status() == 200
    expect ann.post("/logout", "").status() == 401
    expect log_in("ann", "secret of ann").status() == 401
    expect log_in("ann", "only ann knows").status() == 200
  })
}

// ## Replacing an admin

fn restart_with_admin(name: Str) {
  start(["ADMIN_NAME={name}", "ADMIN_PASSWORD=secret of {name}"])
}

fn stored_accounts() -> List<List<Text?>> { test_db.rows("select * from st_member order by id") }

test "a later admin locks out an earlier one, and a restart doesn't undo it" {
  with_first_admin("ann", () => {
    ann = signed_in("ann")
    bo = add_engineer(ann, "bo")
    restart_with_admin("dee")
    dee = signed_in("dee")
    accounts_before = stored_accounts()
    expect is_refused(disable(ann, "dee"), 403, "outranked")
    expect is_refused(disable(dee, "dee"), 403, "outranked")
    expect stored_accounts() == accounts_before
    _ = add_engineer(ann, "cy")

    expect disable(dee, "ann").status() == 204
    expect ann.get("/candidates").status() == 401
    expect is_refused(log_in("ann", "secret of ann"), 403, "shut_out")
    for name in ["bo", "cy"] { expect log_in(name, "secret of {name}").status() == 200 }

    start(["ADMIN_NAME=ann", "ADMIN_PASSWORD=a new password"])
    expect is_refused(log_in("ann", "secret of ann"), 403, "shut_out")
    expect log_in("ann", "a new password").status() == 401
    restart_with_admin("bo")
    expect bo.post("/engineers", credentials("fay", "secret of fay")).status() == 403
    _ = add_engineer(dee, "fay")

    restart_with_admin("eve")
    expect is_refused(disable(dee, "eve"), 403, "outranked")
    expect disable(signed_in("eve"), "dee").status() == 204
  })
}

test "starting with a name that has an account changes no account, however it's spelled" {
  with_first_admin("ann", () => {
    for name in ["bo", "cy@example.com"] { _ = add_engineer(signed_in("ann"), name) }
    restart_with_admin("dee")
    restart_with_admin("eve")
    expect disable(signed_in("eve"), "dee").status() == 204

    accounts_before = stored_accounts()
    for name in ["ann", "ANN", "bo", "Bo", "cy@example.com", "dee", "DEE", "eve"] {
      start(["ADMIN_NAME={name}", "ADMIN_PASSWORD=a new password"])
      expect anonymous().get("/healthz").status() == 200
      expect stored_accounts() == accounts_before
    }
  })
}

test "admins from before the ranking can't disable each other, and a new one can disable both" {
  with_first_admin("ann", () => {
    restart_with_admin("bo")
    with db.Pool = db.new_pool(), db.Db = test_db.of_scene() {
      // Earlier builds gave every admin this role.
      expect db.execute("update st_member set role = 1") == 2
    }

    restart_with_admin("bo")
    restart_with_admin("dee")
    (ann, bo, dee) = (signed_in("ann"), signed_in("bo"), signed_in("dee"))
    for (admin, name) in [(ann, "bo"), (bo, "ann"), (ann, "dee"), (bo, "dee")] {
      expect is_refused(disable(admin, name), 403, "outranked")
    }

    _ = add_engineer(ann, "cy")
    expect disable(bo, "cy").status() == 204
    for name in ["ann", "bo"] { expect disable(dee, name).status() == 204 }
  })
}

test "each of a line of admins can disable just those before them" {
  with_server(() => {
    // Neither the order of the names nor a disabled admin between them matters.
    names = ["admin", "zed@example.com", "ann", "max"]
    for name in names[1..] { restart_with_admin(name) }
    admins = names.map(name => signed_in(name))
    for at, admin in admins {
      for name in names[at..] { expect is_refused(disable(admin, name), 403, "outranked") }
    }

    expect disable(admins[3], "ann").status() == 204
    for at in [1, 3] {
      for name in names[..at] { expect disable(admins[at], name).status() == 204 }
    }

    expect admins.map(admin => admin.get("/candidates").status()) == [401, 401, 401, 200]
  })
}

test "two admins who disable each other at once leave just the later one" {
  with_first_admin("ann", () => {
    restart_with_admin("dee")
    (ann, dee) = (signed_in("ann"), signed_in("dee"))
    replies = simulate(only: [], () => tasks.map_index(2, at => {
      if at == 0 { disable(ann, "dee") } else { disable(dee, "ann") }
    }))

    // Ann gets 401 if she has been disabled by then.
    expect replies[0].status() == 401 or is_refused(replies[0], 403, "outranked")
    expect replies[1].status() == 204
    expect ann.get("/candidates").status() == 401 and dee.get("/candidates").status() == 200
  })
}

// Does what another copy of the server does as it starts.
fn start_copy_with_admin(name: Str) {
  var env = FakeEnv.new()
  env.vars["ADMIN_NAME"] = name
  env.vars["ADMIN_PASSWORD"] = "secret of {name}"
  with Env = env, db.Pool = db.new_pool(), db.Db = test_db.of_scene() { engineers.add_admin() }
}

test "copies that start together each add their admin once, and none is another's equal" {
  with_server(() => {
    names = ["ann", "bo", "cy", "ann"]
    _ = simulate(
      only: [],
      () => tasks.map_index(names.size, at => start_copy_with_admin(names[at])),
    )
    expect test_db.rows("select role from st_member order by role") == [["1"], ["2"], ["3"], ["4"]]
    expect test_db.rows("select name from st_member where role = 1") == [["admin"]]
  })
}

test "whatever fails as an admin is added, they end up above the earlier one" {
  set_time_limit(5m)
  with_first_admin("ann", () => {
    simulate(() => restart_with_admin("dee"))
    restart_with_admin("dee")
    expect is_refused(disable(signed_in("ann"), "dee"), 403, "outranked")
    expect disable(signed_in("dee"), "ann").status() == 204
  })
}
