// These tests run the real server beside an empty database, on a simulated network and clock.
import json
import keys { FakeKeys }
import server/db { Schema }
import server/scenarios { Reply, TestClient, anonymous, as_user, kill, start }
import server/test_db

with scenarios

// The test database accepts any client, so its password is empty.
with Keys, KeyChecks = FakeKeys.with_keys([("DATABASE_URL", "".bytes)])

fn with_server(scene: fn()) {
  settings = ["ADMIN_NAME=admin", "ADMIN_PASSWORD=secret of admin"]
  test_db.run(main, database.Migrations.steps, settings: settings, scene)
}

fn credentials(name: Str, password: Str) -> Text {
  json.object().put("name", name).put("password", password).finish()
}

fn log_in(name: Str, password: Str) -> Reply {
  anonymous().post("/login", credentials(name, password))
}

test "the admin signs in with the password from the settings, and no other" {
  with_server(() => {
    expect log_in("admin", "secret of admin").status() == 200
    expect log_in("admin", "a wrong guess").status() == 401
    expect log_in("nobody", "secret of admin").status() == 401
  })
}

fn signed_in(name: Str) -> TestClient { as_user(name).with_login(log_in(name, "secret of {name}")) }

fn add_engineer(admin: TestClient, name: Str) -> TestClient {
  expect admin.post("/engineers", credentials(name, "secret of {name}")).status() == 201
  signed_in(name)
}

test "only the admin adds and disables engineers" {
  with_server(() => {
    admin = signed_in("admin")
    (ann, bo) = (add_engineer(admin, "ann"), add_engineer(admin, "bo"))
    second_account = credentials("ann2", "secret of ann2")
    expect anonymous().post("/engineers", second_account).status() == 401
    expect ann.post("/engineers", second_account).status() == 403
    expect admin.post("/engineers", credentials("ANN", "secret of ANN")).status() == 409

    expect ann.post("/engineers/bo/disable", "").status() == 403
    expect admin.post("/engineers/nobody/disable", "").status() == 404
    expect admin.post("/engineers/admin/disable", "").status() == 403
    expect admin.post("/engineers/bo/disable", "").status() == 204
    expect bo.post("/logout", "").status() == 401
    expect log_in("bo", "secret of bo").status() == 403
  })
}

test "a session outlasts a restart, and ends at logout" {
  with_server(() => {
    admin = signed_in("admin")
    kill()
    start([])
    expect admin.post("/logout", "").status() == 204
    expect admin.post("/logout", "").status() == 401
  })
}

test "a new password ends the old one and its sessions" {
  with_server(() => {
    ann = add_engineer(signed_in("admin"), "ann")
    wrong = `{"old_password":"a wrong guess","new_password":"only ann knows"}`
    expect ann.post("/password", wrong).status() == 403

    right = `{"old_password":"secret of ann","new_password":"only ann knows"}`
    expect ann.post("/password", right).status() == 200
    expect ann.post("/logout", "").status() == 401
    expect log_in("ann", "secret of ann").status() == 401
    expect log_in("ann", "only ann knows").status() == 200
  })
}
