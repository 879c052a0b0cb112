// Replacing the list of services.
import keys
import tasks
import server/scenarios
import ./helpers {
  add, approve, database_keys, draft, giving, is_refused, narrow_tv, put_services, service,
  signed_in, three_services, two_engineers, with_server,
}

with scenarios, Keys, keys.KeyChecks = database_keys()

test "any engineer replaces the list of services, from its current version" {
  with_server(() => {
    (ann, bo) = two_engineers()
    expect bo.get("/services").body == `{"version":0,"services":[]}`
    proposal = draft(ann, [add("10.0.0.1", 10)])

    expect put_services(ann, 0, three_services()).body == `{"version":1}`
    for version in [-1, 0, 2] {
      expect is_refused(put_services(ann, version, three_services()), 409, "services_changed")
    }

    shown = bo.get("/services")
    expect shown.int_at("version") == 1 and shown.text_at("changed_by") == "ann"
    expect shown.json_at("services")
      == "[{three_services().join(",")}]"
        .replace("232.1.1.1", "232.1.1.1/32")
        .replace("0.16", "0.16/32")

    expect put_services(bo, 1, []).body == `{"version":2}`
    expect ann.get("/services").body == `{"version":2,"changed_by":"bo","services":[]}`
    expect ann.get(proposal).text_at("status") == "open"
    expect approve(bo, proposal, giving(services_version: 2)).status() == 200
  })
}

test "a list that's sent again with its key is saved once" {
  with_server(() => {
    (ann, bo) = two_engineers()
    keyed = ann.with_header("idempotency-key", "k")
    for _ in 0..2 {
      reply = put_services(keyed, 0, [narrow_tv])
      expect reply.status() == 200 and reply.body == `{"version":1}`
    }

    expect bo.get("/services").int_at("version") == 1
  })
}

test "a list that breaks a rule is refused whole, with the field" {
  with_server(() => {
    admin = signed_in("admin")
    tv = service("tv", ["239.0.0.0/14"])
    cases = [
      (service("tv", ["232.0.0.1"]), "services[1].name"),
      (service("@tv", ["232.0.0.1"]), "services[1].name"),
      (service("a\u{0}", ["232.0.0.1"]), "services[1].name"),
      (service("a", ["232.0.0.1"], owner: "=1+1"), "services[1].owner"),
      (service("a", ["10.0.0.0/8"]), "services[1].ranges[0]"),
      (service("a", []), "services[1].ranges"),
      (service("a", ["232.0.0.1"; 101]), "services[1].ranges"),
      (service("a", ["239.0.0.0/14"]), "services"),
    ]
    for (second, field) in cases {
      refusal = put_services(admin, 0, [tv, second])
      expect refusal.status() == 400 and refusal.text_at("field") == field
    }

    expect admin.put("/services", `{"services":[]}`).text_at("field") == "version"
    expect admin.put("/services", `{"version":0}`).text_at("field") == "services"
    expect admin.get("/services").body == `{"version":0,"services":[]}`
    expect put_services(admin, 0, [service("a", ["239.0.0.0/14", "239.1.0.0/16"])]).status() == 200
  })
}

test "a new list is refused if a name or an owner has a formula after a semicolon" {
  with_server(() => {
    admin = signed_in("admin")
    tv = service("tv;", ["232.0.0.1"], owner: "ann@video; bo@voice")
    for label in ["a;=1+1;", "a; +1", `a;"-1`, "x;y;@z", `;; "" =`] {
      for (name, owner, field) in [(label, "NOC", "name"), ("a", label, "owner")] {
        for version in [0, 7] {
          refusal = put_services(admin, version, [tv, service(name, ["232.0.0.1"], owner)])
          expect refusal.status() == 400 and refusal.text_at("field") == "services[1].{field}"
        }

        alone = put_services(admin, 0, [service(name, ["232.0.0.1"], owner)])
        expect alone.status() == 400 and alone.text_at("field") == "services[0].{field}"
      }
    }

    expect admin.get("/services").int_at("version") == 0

    harmless = [`"=1`, "a=b;c", "a;\u{a0}=1", "a;'=1", `a; "`, "a,=1"]
    listed = harmless.map(label => service(label, ["232.0.0.1"], label))
    expect put_services(admin, 0, listed + [tv]).status() == 200
  })
}

test "a list is refused for its first bad service, and for a formula before a repeated name" {
  with_server(() => {
    admin = signed_in("admin")
    plain = service("a", ["239.0.0.1"], owner: "o")
    repeat = put_services(admin, 0, [plain, plain, service("b;=1", ["239.0.0.1"], owner: "o")])
    expect repeat.status() == 400 and repeat.text_at("field") == "services[1].name"

    formula = put_services(admin, 0, [plain, service("a", ["239.0.0.1"], owner: "o;=1")])
    expect formula.status() == 400 and formula.text_at("field") == "services[1].owner"
  })
}

test "a list is accepted up to its limits, and no further" {
  with_server(() => {
    admin = signed_in("admin")
    many = List.filled_by(1_001, at => service("{at}", ["239.0.0.0/24"]))
    expect put_services(admin, 0, many).text_at("field") == "services"
    expect put_services(admin, 0, many[..1_000]).status() == 200

    body = `{"version":1,"services":[]}`
    expect admin.put("/services", body.pad_end(512 * 1_024 + 1)).status() == 413
    expect admin.put("/services", body.pad_end(512 * 1_024)).status() == 200
  })
}

test "of two lists that are put at once, only one is saved" {
  with_server(() => {
    (ann, bo) = two_engineers()
    authors = [(ann, "ann"), (bo, "bo")]
    replies = simulate(only: [], () => tasks.map_index(2, at => {
      put_services(authors[at].0, 0, [service(authors[at].1, ["239.0.0.1"])])
    }))

    winner = replies.find_where(reply => reply.status() == 200) else panic("one was saved")
    expect is_refused(replies[1 - winner], 409, "services_changed")
    shown = ann.get("/services")
    expect shown.int_at("version") == 1 and shown.text_at("changed_by") == authors[winner].1
    expect shown.text_at("services.0.name") == authors[winner].1
  })
}
