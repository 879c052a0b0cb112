// What outsiders get from every route, and what generated requests do.
import json
import keys
import server/access_test { Customer }
import server/request_search
import server/scenarios { anonymous, as_user }
import server/test_db
import server/two_worlds
import ./helpers {
  add, add_engineer, approve, correct, database_keys, disable, draft, put_services, removal, remove,
  send_draft, service, set_hash_mask, set_ranges, signed_in, three_services, two_engineers,
  with_server,
}

with scenarios, Keys, keys.KeyChecks = database_keys()

test "nobody sees or changes anything without signing in, or after they're disabled" {
  with_server(() => {
    (ann, bo) = two_engineers()
    proposal = draft(ann, [add("10.0.0.1", 10)])
    expect disable(signed_in("admin"), "bo").status() == 204
    for outsider in [anonymous(), bo] {
      expect outsider.get("/candidates").status() == 401
        and outsider.get("/proposals").status() == 401
      for part in ["", "/preview", "/moves.csv", "/impact", "/impact.csv"] {
        expect outsider.get("{proposal}{part}").status() == 401
      }

      expect send_draft(outsider, [add("10.0.0.2", 10)]).status() == 401
      expect correct(outsider, proposal, [add("10.0.0.2", 10)]).status() == 401
      expect approve(outsider, proposal).status() == 401
      expect outsider.get("/services").status() == 401
      expect put_services(outsider, 0, three_services()).status() == 401
    }
  })
}

// Engineers share everything, so a "customer" is just a team of them. One has left.
fn set_up_team(name: Str) -> Customer {
  admin = signed_in("admin")
  (author, approver) = (add_engineer(admin, "{name}1"), add_engineer(admin, "{name}2"))
  departed = add_engineer(admin, "{name}3")
  expect disable(admin, "{name}3").status() == 204

  password = "secret of {name}4"
  renewal = json.object().put("old_password", password).put("new_password", password).finish()
  renewed = add_engineer(admin, "{name}4").post("/password", renewal)

  address = "10.0.0.{name.size}"
  expect approve(approver, draft(author, [add(address, 10, "239.0.0.0/24")])).status() == 200
  changes = [
    add("10.0.1.1", 10, "239.0.1.0/24"),
    set_ranges(address, ["239.0.2.0", "239.0.3.0"]),
    remove("10.0.1.1"),
    set_hash_mask(28),
  ]
  expect send_draft(approver, changes, title: "For {name}").status() == 201
  expect correct(author, draft(author, changes), changes, title: "By {name}").status() == 200
  listed = [service(name, ["239.0.0.0/30", "239.0.2.0"])]
  expect put_services(author, author.get("/services").int_at("version"), listed).status() == 200

  Customer {
    people: [author, approver, as_user("{name}4").with_login(renewed)],
    staff: [admin],
    staff_only: ["/engineers/*"],
    refused: [(departed, "/* except /login /healthz"), (anonymous(), "/* except /login /healthz")],
    // `stamp` is the hash of the password.
    never_sees: [([author, approver, admin], "select stamp from st_member")],
  }
}

test "every route refuses outsiders, and none shows a password's hash" {
  set_time_limit(5m)
  access_test.run(with_server, set_up_team, [:shared("/*")], read_rows: test_db.rows)
}

test "an outsider can't tell that a proposal has been drafted or approved" {
  set_time_limit(5m)
  two_worlds.run(with_server, worlds => {
    (ann, bo) = two_engineers()
    admin = signed_in("admin")
    expect disable(admin, "bo").status() == 204
    _ = worlds.secretly(owner: ann, outsiders: [bo, anonymous()], () => {
      approve(admin, draft(ann, [add("10.0.0.1", 10, "239.0.0.0/24")]))
    })

    for outsider in [bo, anonymous()] {
      expect correct(outsider, "/proposals/1", [removal]).status() == 401
    }

    worlds.also_get([
      "/proposals/1", "/proposals/1/preview", "/proposals/1/moves.csv", "/proposals/1/impact",
      "/proposals/1/impact.csv",
    ])
  })
}

test "no request panics, breaks a rule of the database or gets a 500" (seed: request_search.Seed) {
  set_time_limit(5m)
  request_search.run(with_server, seed, set_up_team, requests: 150)
}
