// These tests run the real server beside an empty database, on a simulated network and clock.
import json
import keys { FakeKeys }
import server/db { Schema }
import server/scenarios { Reply, anonymous }
import server/test_db

with scenarios

// The test database accepts any client, so its password is empty.
with Keys, KeyChecks = FakeKeys.with_keys([("DATABASE_URL", "".bytes)])

fn with_server(scene: fn()) {
  settings = ["ADMIN_NAME=admin", "ADMIN_PASSWORD=secret of admin"]
  test_db.run(main, database.Migrations.steps, settings: settings, scene)
}

fn credentials(name: Str, password: Str) -> Text {
  json.object().put("name", name).put("password", password).finish()
}

fn log_in(name: Str, password: Str) -> Reply {
  anonymous().post("/login", credentials(name, password))
}

test "the admin signs in with the password from the settings, and no other" {
  with_server(() => {
    expect log_in("admin", "secret of admin").status() == 200
    expect log_in("admin", "a wrong guess").status() == 401
    expect log_in("nobody", "secret of admin").status() == 401
  })
}
