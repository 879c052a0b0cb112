// What the scenes in this folder share. A scene runs the real server beside a database of its own,
// on a simulated network and clock.
import json
import keys { FakeKeys }
import sql
import server/db { Schema }
import server/scenarios { Reply, TestClient, anonymous, as_user }
import server/test_db
import /src/database
import /src/main

// ## The server

// The test database accepts any client, so its password is empty.
pub fn database_keys() -> FakeKeys { FakeKeys.with_keys([("DATABASE_URL", "".bytes)]) }

// The server starts on a database that has had `steps` and holds `rows`, and runs any later steps.
pub fn with_database(steps: [db.Step], rows: [Sql], admin: Str, scene: fn()) {
  (name, password) = ("ADMIN_NAME={admin}", "ADMIN_PASSWORD=secret of {admin}")
  test_db.run(main.main, steps, settings: [name, password], inserts: rows, scene)
}

pub fn with_first_admin(name: Str, scene: fn()) {
  with_database(database.Migrations.steps, [], name, scene)
}

pub fn with_server(scene: fn()) { with_first_admin("admin", scene) }

pub fn stored_rows() -> List<List<Text?>> {
  test_db.rows("select * from current_set")
    + test_db.rows("select * from current_services")
    + test_db.rows("select * from proposal order by id")
}

// ## Accounts

pub fn credentials(name: Str, password: Str) -> Text {
  json.object().put("name", name).put("password", password).finish()
}

pub fn log_in(name: Str, password: Str) -> Reply {
  anonymous().post("/login", credentials(name, password))
}

pub fn signed_in(name: Str) -> TestClient {
  as_user(name).with_login(log_in(name, "secret of {name}"))
}

pub fn add_engineer(admin: TestClient, name: Str) -> TestClient {
  expect admin.post("/engineers", credentials(name, "secret of {name}")).status() == 201
  signed_in(name)
}

pub fn two_engineers() -> (TestClient, TestClient) {
  admin = signed_in("admin")
  (add_engineer(admin, "ann"), add_engineer(admin, "bo"))
}

pub fn disable(admin: TestClient, name: Str) -> Reply {
  admin.post("/engineers/{name}/disable", "")
}

// ## Changes

pub fn add(address: Str, priority: Int, range: Str = "224.0.0.0/4") -> Text {
  json.object()
    .put("action", "add")
    .put("address", address)
    .put("priority", priority)
    .put("ranges", [range])
    .finish()
}

pub fn set_priority(address: Str, priority: Int) -> Text {
  json.object().put("action", "update").put("address", address).put("priority", priority).finish()
}

pub fn set_ranges(address: Str, ranges: [Str]) -> Text {
  listed = ranges.map(range => "{range}")
  json.object().put("action", "update").put("address", address).put("ranges", listed).finish()
}

pub fn remove(address: Str) -> Text {
  json.object().put("action", "remove").put("address", address).finish()
}

pub fn set_hash_mask(length: Int) -> Text {
  json.object().put("action", "set_hash_mask").put("length", length).finish()
}

pub const removal: Text = remove("10.0.0.1")
pub const widening: Text = set_ranges("10.0.0.2", ["224.0.0.0/4"])

// ## Proposals

pub fn draft_body(changes: [Text], title: Str) -> Text {
  "\{\"title\":\"{title}\",\"changes\":[{changes.join(",")}]}"
}

pub fn send_draft(author: TestClient, changes: [Text], title: Str = "CHG-1") -> Reply {
  author.post("/proposals", draft_body(changes, title))
}

// Returns the new proposal's path.
pub fn draft(author: TestClient, changes: [Text]) -> Text {
  "/proposals/{send_draft(author, changes).int_at("id")}"
}

pub fn correct(author: TestClient, proposal: Str, changes: [Text], title: Str = "CHG-2") -> Reply {
  author.put(proposal, draft_body(changes, title))
}

pub fn approve(approver: TestClient, proposal: Str, terms: Str = "") -> Reply {
  approver.post("{proposal}/approve", terms)
}

// Returns an approval's body with just the terms that are given, or no body if none is.
pub fn giving(
  revision: Int? = none,
  services_version: Int? = none,
  accept_outage: [Str] = [],
) -> Text {
  var fields = List<Text>()
  if revision is some(given) { fields.push("\"revision\":{given}") }
  if services_version is some(given) { fields.push("\"services_version\":{given}") }
  if not accept_outage.is_empty() {
    fields.push("\"accept_outage\":{json.encode(accept_outage)}")
  }

  if fields.is_empty() { "" } else { "\{{fields.join(",")}}" }
}

// ## Services

pub fn service(name: Str, ranges: [Str], owner: Str = "NOC") -> Text {
  listed = ranges.map(range => "{range}")
  json.object().put("name", name).put("owner", owner).put("ranges", listed).finish()
}

pub fn put_services(author: TestClient, version: Int, listed: [Text]) -> Reply {
  author.put("/services", "\{\"version\":{version},\"services\":[{listed.join(",")}]}")
}

pub const narrow_tv: Text = service("tv", ["232.1.1.0/30"], owner: "Video")

pub fn three_services() -> List<Text> {
  [
    service("tv", ["239.1.0.8/29", "232.1.1.1"], owner: "Video"),
    service("feeds", ["239.1.0.0/29", "239.1.0.8/29", "239.1.0.4/30"], owner: "Trading, London"),
    service("paging", ["239.1.0.16"], owner: "Voice"),
  ]
}

pub fn with_backup() -> List<Text> {
  three_services() + [service("backup", ["239.1.0.20"], owner: "Storage")]
}

// All of radio's groups are among tv's.
pub fn wide_tv_and_radio() -> List<Text> {
  [
    service("tv", ["232.1.0.0/16", "239.1.0.8/29"], owner: "Video"),
    service("radio", ["232.1.1.0/24"], owner: "Audio"),
  ]
}

// ## Where a scene begins

// Approves proposal 1, in which 10.0.0.1 has every group, and 10.0.0.2 backs it up for 239.0.0.0/8.
pub fn deploy_main_and_backup(ann: TestClient, bo: TestClient) {
  as_deployed = draft(ann, [add("10.0.0.1", 10), add("10.0.0.2", 20, "239.0.0.0/8")])
  expect approve(bo, as_deployed).status() == 200
}

// Ann is the admin. Proposal 1 is approved, tv is listed, and her proposal 2 takes an RP from it.
pub fn with_faulty_draft(scene: fn(TestClient, TestClient)) {
  with_first_admin("ann", () => {
    ann = signed_in("ann")
    bo = add_engineer(ann, "bo")
    deploy_main_and_backup(ann, bo)
    tv = service("tv", ["232.1.1.1", "239.1.0.8/29"], owner: "Video")
    expect put_services(ann, 0, [tv]).status() == 200
    expect send_draft(ann, [removal], title: "Retire 10.0.0.1").int_at("id") == 2
    scene(ann, bo)
  })
}

// Ann is the admin. Bo has approved Di's proposal 1, and Di has listed tv. Ann's proposal 2 takes
// the RP from half of tv and the rest of 232.0.0.0/8, and gives one to 233.0.0.0/8.
pub fn with_half_of_tv_cut(scene: fn(TestClient, TestClient, TestClient)) {
  with_first_admin("ann", () => {
    ann = signed_in("ann")
    (bo, di) = (add_engineer(ann, "bo"), add_engineer(ann, "di"))
    deployed = draft(di, [
      `{"action":"add","address":"10.0.0.1","priority":10,"ranges":["232.0.0.0/8","239.0.0.0/8"]}`,
    ])
    expect approve(bo, deployed).status() == 200
    expect put_services(di, 0, [narrow_tv]).status() == 200
    cut = set_ranges("10.0.0.1", ["232.1.1.0/31", "233.0.0.0/8", "239.0.0.0/8"])
    expect draft(ann, [cut]) == "/proposals/2"
    scene(ann, bo, di)
  })
}

// Returns a proposal that ties a second RP with the only one, for every group.
pub fn draft_tie(ann: TestClient, bo: TestClient) -> Text {
  expect approve(bo, draft(ann, [add("10.0.0.1", 10), add("10.0.0.2", 20)])).status() == 200
  draft(ann, [set_priority("10.0.0.2", 10)])
}

// Proposal 1 ties two RPs, version 1 of the list has three services, and proposal 2 drains an RP.
pub fn draft_drain(ann: TestClient, bo: TestClient) -> Text {
  tie = draft(ann, [add("10.0.0.1", 10, "239.0.0.0/8"), add("10.0.0.2", 10, "239.0.0.0/8")])
  expect approve(bo, tie).status() == 200
  expect put_services(ann, 0, three_services()).status() == 200
  draft(ann, [set_priority("10.0.0.2", 20)])
}

// Returns a proposal that removes the only RP.
pub fn draft_removal(ann: TestClient, bo: TestClient) -> Text {
  expect approve(bo, draft(ann, [add("10.0.0.1", 10, "239.0.0.0/8")])).status() == 200
  draft(ann, [removal])
}

// ## Replies

pub fn is_refused(reply: Reply, status: Int, code: Str) -> Bool {
  reply.status() == status and reply.text_at("code") == code
}

pub fn is_outage(reply: Reply, name: Str) -> Bool {
  is_refused(reply, 409, "outage")
    and reply.text_at("error")
      == "{name} would have groups with no RP. To approve anyway, name it in accept_outage."
}

pub fn affected(name: Str, owner: Str, groups: Int, moved: Int, lost: Int) -> Text {
  json.object()
    .put("name", name)
    .put("owner", owner)
    .put("groups", groups)
    .put("moved", moved)
    .put("lost", lost)
    .finish()
}

pub fn expect_tv_impact(engineer: TestClient, moved: Int, lost: Int) {
  expect engineer.get("/proposals/2/impact").json_at("services")
    == "[{affected("tv", "Video", 9, moved, lost)}]"
}

pub fn expect_no_impact(engineer: TestClient, proposal: Str) {
  for part in ["impact", "impact.csv"] {
    expect is_refused(engineer.get("{proposal}/{part}"), 409, "no_services")
  }
}

// ## Files

pub const csv_header: Str = "first_group,last_group,old_rp,new_rp\r\n"

pub fn file_name(id: Int, revision: Int, ending: Str) -> Text {
  if revision < 2 { "proposal-{id}-{ending}" } else { "proposal-{id}-revision-{revision}-{ending}" }
}

pub fn expect_named(reply: Reply, name: Str) {
  expect reply.header("content-disposition")
    == "attachment; filename=\"{name}\"; filename*=UTF-8''{name}"
}

pub fn expect_file(reply: Reply, name: Str, rows: Str, header: Str = csv_header) {
  expect reply.status() == 200 and reply.body == "{header}{rows}"
  expect_named(reply, name)
}

pub fn expect_impact_file(engineer: TestClient, id: Int, rows: [Str], revision: Int = 1) {
  expect_file(
    engineer.get("/proposals/{id}/impact.csv"),
    file_name(id, revision, "impact.csv"),
    rows.map(row => "{row}\r\n").join(""),
    header: "service,owner,first_group,last_group,old_rp,new_rp\r\n",
  )
}

// The refusal is an ordinary error, with nothing of a file about it.
pub fn expect_no_stale_file(reply: Reply) {
  expect is_refused(reply, 409, "stale")
  expect reply.header("content-type").starts_with("application/json")
  expect not reply.contains("attachment") and not reply.contains("first_group")
}
