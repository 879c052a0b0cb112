// These tests run the real server beside an empty database, on a simulated network and clock.
import keys
import sql
import tasks
import server/db { Schema }
import server/scenarios { TestClient, kill, start }
import server/test_db
import ./scenes/helpers {
  add, add_engineer, affected, approve, correct, database_keys, disable, draft, draft_drain,
  draft_removal, expect_file, expect_impact_file, expect_no_impact, expect_no_stale_file, file_name,
  giving, is_outage, is_refused, put_services, remove, service, set_hash_mask, set_priority,
  set_ranges, signed_in, stored_rows, three_services, two_engineers, wide_tv_and_radio, with_backup,
  with_database, with_faulty_draft, with_server,
}

with scenarios, Keys, keys.KeyChecks = database_keys()

// ## Approvals

test "the database itself refuses a self-approval, and two approvals against one version" {
  with_server(() => {
    (ann, bo) = two_engineers()
    _ = draft(ann, [add("10.0.0.1", 10)])
    _ = draft(ann, [add("10.0.0.2", 10)])
    with db.Pool = db.new_pool(), db.Db = test_db.of_scene() {
      expect db.execute(
        "update proposal set approver_id = author_id, approved_at = now() where id = 1"
      ) fails error.Error { cause: :constraint("approver_is_not_author"), .. }
      expect db.execute(
        "update proposal set approver_id = (select id from st_member where name = 'bo'), approved_at = now()"
      ) fails error.Error { cause: :duplicate("one_approval_per_version"), .. }
    }

    expect approve(bo, "/proposals/1").status() == 200
  })
}

fn is_refused_by_rule(rule: Str, write: fn() -> Int fails error.Error) -> Bool {
  _ = write() catch failure { return "{failure.reason}" == "it broke the rule {rule}" }
  false
}

test "the database itself refuses a change to the set without an approval and a new version" {
  with_server(() => {
    (ann, bo) = two_engineers()
    proposal = draft(ann, [add("10.0.0.1", 10)])
    with db.Pool = db.new_pool(), db.Db = test_db.of_scene() {
      expect is_refused_by_rule("set_changes_by_approval", () => {
        db.execute("update current_set set candidate_set = (select after from proposal)")
      })

      expect is_refused_by_rule("set_changes_by_approval", () => {
        db.execute("update current_set set version = 1")
      })
    }

    expect bo.get(proposal).text_at("status") == "open" and approve(bo, proposal).status() == 200
  })
}

// ## The list of services

test "any engineer replaces the list of services, from its current version" {
  with_server(() => {
    (ann, bo) = two_engineers()
    expect bo.get("/services").body == `{"version":0,"services":[]}`
    proposal = draft(ann, [add("10.0.0.1", 10)])

    expect put_services(ann, 0, three_services()).body == `{"version":1}`
    for version in [-1, 0, 2] {
      expect is_refused(put_services(ann, version, three_services()), 409, "services_changed")
    }

    shown = bo.get("/services")
    expect shown.int_at("version") == 1 and shown.text_at("changed_by") == "ann"
    expect shown.json_at("services")
      == "[{three_services().join(",")}]"
        .replace("232.1.1.1", "232.1.1.1/32")
        .replace("0.16", "0.16/32")

    expect put_services(bo, 1, []).body == `{"version":2}`
    expect ann.get("/services").body == `{"version":2,"changed_by":"bo","services":[]}`
    expect ann.get(proposal).text_at("status") == "open"
    expect approve(bo, proposal, giving(services_version: 2)).status() == 200
  })
}

test "a list that breaks a rule is refused whole, with the field" {
  with_server(() => {
    admin = signed_in("admin")
    tv = service("tv", ["239.0.0.0/14"])
    cases = [
      (service("tv", ["232.0.0.1"]), "services[1].name"),
      (service("@tv", ["232.0.0.1"]), "services[1].name"),
      (service("a\u{0}", ["232.0.0.1"]), "services[1].name"),
      (service("a", ["232.0.0.1"], owner: "=1+1"), "services[1].owner"),
      (service("a", ["10.0.0.0/8"]), "services[1].ranges[0]"),
      (service("a", []), "services[1].ranges"),
      (service("a", ["232.0.0.1"; 101]), "services[1].ranges"),
      (service("a", ["239.0.0.0/14"]), "services"),
    ]
    for (second, field) in cases {
      refusal = put_services(admin, 0, [tv, second])
      expect refusal.status() == 400 and refusal.text_at("field") == field
    }

    expect admin.put("/services", `{"services":[]}`).text_at("field") == "version"
    expect admin.put("/services", `{"version":0}`).text_at("field") == "services"
    expect admin.get("/services").body == `{"version":0,"services":[]}`
    expect put_services(admin, 0, [service("a", ["239.0.0.0/14", "239.1.0.0/16"])]).status() == 200
  })
}

test "a new list is refused if a name or an owner has a formula after a semicolon" {
  with_server(() => {
    admin = signed_in("admin")
    tv = service("tv;", ["232.0.0.1"], owner: "ann@video; bo@voice")
    for label in ["a;=1+1;", "a; +1", `a;"-1`, "x;y;@z", `;; "" =`] {
      for (name, owner, field) in [(label, "NOC", "name"), ("a", label, "owner")] {
        for version in [0, 7] {
          refusal = put_services(admin, version, [tv, service(name, ["232.0.0.1"], owner)])
          expect refusal.status() == 400 and refusal.text_at("field") == "services[1].{field}"
        }

        alone = put_services(admin, 0, [service(name, ["232.0.0.1"], owner)])
        expect alone.status() == 400 and alone.text_at("field") == "services[0].{field}"
      }
    }

    expect admin.get("/services").int_at("version") == 0

    harmless = [`"=1`, "a=b;c", "a;\u{a0}=1", "a;'=1", `a; "`, "a,=1"]
    listed = harmless.map(label => service(label, ["232.0.0.1"], label))
    expect put_services(admin, 0, listed + [tv]).status() == 200
  })
}

test "a list is accepted up to its limits, and no further" {
  with_server(() => {
    admin = signed_in("admin")
    many = List.filled_by(1_001, at => service("{at}", ["239.0.0.0/24"]))
    expect put_services(admin, 0, many).text_at("field") == "services"
    expect put_services(admin, 0, many[..1_000]).status() == 200

    body = `{"version":1,"services":[]}`
    expect admin.put("/services", body.pad_end(512 * 1_024 + 1)).status() == 413
    expect admin.put("/services", body.pad_end(512 * 1_024)).status() == 200
  })
}

test "of two lists that are put at once, only one is saved" {
  with_server(() => {
    (ann, bo) = two_engineers()
    authors = [(ann, "ann"), (bo, "bo")]
    replies = simulate(only: [], () => tasks.map_index(2, at => {
      put_services(authors[at].0, 0, [service(authors[at].1, ["239.0.0.1"])])
    }))

    winner = replies.find_where(reply => reply.status() == 200) else panic("one was saved")
    expect is_refused(replies[1 - winner], 409, "services_changed")
    shown = ann.get("/services")
    expect shown.int_at("version") == 1 and shown.text_at("changed_by") == authors[winner].1
    expect shown.text_at("services.0.name") == authors[winner].1
  })
}

// ## Impacts

test "a proposal has no impact to show while its list of services is empty" {
  with_server(() => {
    (ann, bo) = two_engineers()
    first = draft(ann, [add("10.0.0.1", 10, "239.0.0.0/8"), add("10.0.0.2", 10, "239.0.0.0/8")])
    expect_no_impact(bo, first)
    expect approve(bo, first).status() == 200
    expect put_services(ann, 0, three_services()).status() == 200
    expect_no_impact(bo, first)

    second = draft(ann, [set_priority("10.0.0.2", 20)])
    expect bo.get("{second}/impact").status() == 200
    expect put_services(ann, 1, []).status() == 200
    expect_no_impact(bo, second)
    for part in ["impact", "impact.csv"] { expect bo.get("/proposals/99/{part}").status() == 404 }

    expect approve(bo, draft(ann, [set_priority("10.0.0.2", 30)])).status() == 200
    expect is_refused(bo.get("{second}/impact"), 409, "no_services")
    expect_no_stale_file(bo.get("{second}/impact.csv"))
  })
}

test "an impact counts the groups in use that move, and each service's" {
  with_server(() => {
    (ann, bo) = two_engineers()
    proposal = draft_drain(ann, bo)
    rows = stored_rows()
    expect bo.get("{proposal}/impact").body
      == [
        `{"base_version":1,"services_version":1,"changed_by":"ann","unlisted_lost":0,`,
        `"groups":18,"moved":8,`,
        `"totals":[{"old_rp":"10.0.0.2","new_rp":"10.0.0.1","groups":8}],"services":[`,
        `{"name":"feeds","owner":"Trading, London","groups":16,"moved":8,"lost":0},`,
        `{"name":"tv","owner":"Video","groups":9,"moved":4,"lost":0}]}`,
      ].join("")
    expect_impact_file(bo, 2, [
      `feeds,"Trading, London",239.1.0.4,239.1.0.11,10.0.0.2,10.0.0.1`,
      "tv,Video,239.1.0.8,239.1.0.11,10.0.0.2,10.0.0.1",
    ])
    expect stored_rows() == rows
  })
}

test "an open proposal's impact follows the list, and an approved one's never changes" {
  with_server(() => {
    (ann, bo) = two_engineers()
    proposal = draft_drain(ann, bo)
    expect put_services(bo, 1, with_backup()).status() == 200
    expect bo.get(proposal).text_at("status") == "open"
    impact = bo.get("{proposal}/impact")
    expect impact.int_at("services_version") == 2 and impact.text_at("changed_by") == "bo"
    expect impact.int_at("groups") == 19 and impact.int_at("moved") == 9
    expect impact.json_at("services.0") == affected("backup", "Storage", 1, 1, 0)
    rows = [
      "backup,Storage,239.1.0.20,239.1.0.20,10.0.0.2,10.0.0.1",
      `feeds,"Trading, London",239.1.0.4,239.1.0.11,10.0.0.2,10.0.0.1`,
      "tv,Video,239.1.0.8,239.1.0.11,10.0.0.2,10.0.0.1",
    ]
    expect_impact_file(bo, 2, rows)

    expect approve(bo, proposal, giving(services_version: 2)).status() == 200
    expect put_services(ann, 2, three_services()).body == `{"version":3}`
    expect ann.get("{proposal}/impact").body == impact.body
    expect_impact_file(ann, 2, rows)

    expect approve(bo, draft(ann, [set_priority("10.0.0.2", 1)])).status() == 200
    expect disable(signed_in("admin"), "bo").status() == 204
    expect put_services(ann, 3, []).status() == 200
    kill()
    start([])
    expect ann.get("{proposal}/impact").body == impact.body
    expect_impact_file(ann, 2, rows)
  })
}

test "a stale proposal's impact uses its own sets and the current list" {
  with_server(() => {
    (ann, bo) = two_engineers()
    proposal = draft_drain(ann, bo)
    expect approve(bo, draft(ann, [set_priority("10.0.0.1", 20)])).status() == 200
    expect put_services(bo, 1, with_backup()).status() == 200
    impact = bo.get("{proposal}/impact")
    expect impact.int_at("base_version") == 1 and impact.int_at("services_version") == 2
    expect impact.int_at("groups") == 19 and impact.int_at("moved") == 9
    expect_no_stale_file(bo.get("{proposal}/impact.csv"))
  })
}

test "an impact counts the groups that lose their RP and aren't listed, which stop no approval" {
  with_server(() => {
    (ann, bo) = two_engineers()
    expect approve(bo, draft(ann, [add("10.0.0.1", 10)])).status() == 200
    expect put_services(ann, 0, [service("tv", ["232.1.1.1"])]).status() == 200
    cut = draft(ann, [set_ranges("10.0.0.1", ["232.0.0.0/8"])])
    impact = bo.get("{cut}/impact")
    expect impact.int_at("moved") == 0 and impact.int_at("unlisted_lost") == 251_658_240
    expect_impact_file(bo, 2, [])

    expect approve(bo, cut).status() == 200
    expect bo.get(cut).json_at("accepted_outage") == "[]"
    expect put_services(ann, 1, [service("paging", ["225.0.0.1"])]).status() == 200
    expect bo.get("{cut}/impact").body == impact.body
  })
}

test "the count of unlisted losses follows the list and the revision" {
  with_faulty_draft((ann, bo) => {
    expect bo.get("/proposals/2/impact").int_at("unlisted_lost") == 251_658_239
    expect put_services(ann, 1, wide_tv_and_radio()).status() == 200
    expect bo.get("/proposals/2/impact").int_at("unlisted_lost") == 251_592_704

    expect correct(ann, "/proposals/2", [set_priority("10.0.0.1", 30)]).status() == 200
    expect bo.get("/proposals/2/impact").int_at("unlisted_lost") == 0
    expect approve(bo, "/proposals/2", giving(revision: 2, services_version: 2)).status() == 200

    // The list is now older than the draft, so the approval needs no version.
    cut = draft(ann, [set_ranges("10.0.0.1", ["232.0.0.0/8"])])
    impact = bo.get("{cut}/impact")
    expect impact.int_at("groups") == 65_544 and impact.int_at("moved") == 0
    expect impact.int_at("unlisted_lost") == 234_881_024
    expect approve(bo, cut).status() == 200
  })
}

test "an impact's file quotes names, and has just its header if nothing in use moves" {
  with_server(() => {
    admin = signed_in("admin")
    expect put_services(admin, 0, [service(`a,"b"`, ["239.0.0.0/14"], owner: "é")]).status() == 200
    for range in ["239.0.0.0/8", "232.0.0.0/8"] { _ = draft(admin, [add("10.0.0.1", 10, range)]) }
    expect_impact_file(admin, 1, [`"a,""b""",é,239.0.0.0,239.3.255.255,none,10.0.0.1`])
    expect_impact_file(admin, 2, [])
  })
}

// Each earlier build is named for what it lacked. It left a database that has had just the first
// `steps` of the migrations, which are only ever added to at the end.
table Build             | steps: Size {
  before_services       | 9   // The next is create_current_services.
  before_revisions      | 13  // The next is add_revision.
  before_draft_versions | 15  // The next is add_services_version_at_draft.
}

// Starts today's server on the rows that an earlier build left, and gives the scene its admin.
fn with_upgrade_from(build: Build, rows: Sql, scene: fn(TestClient)) {
  steps = database.Migrations.steps[..build.steps]
  with_database(steps, [rows], "admin", () => scene(signed_in("admin")))
}

// These are as the last build without services left them. Proposal 2 removes the only RP.
const rows_from_before_services: Sql = """
  insert into st_member (id, name, login_name, stamp) values ('a', 'cy', 'cy', ''), ('b', 'di', 'di', '');
  insert into proposal (title, author_id, changes, base_version, before, after, approver_id, approved_at)
  select 'CHG-1', 'a', '[\{"action":"add","address":"10.0.0.1","priority":1,"ranges":["239.0.0.0/8"]}]', 0, candidate_set,
    '\{"hash_mask_length":30,"candidates":[\{"address":"10.0.0.1","priority":1,"ranges":["239.0.0.0/8"]}]}', 'b', now()
  from current_set;
  insert into proposal (title, author_id, changes, base_version, before, after)
  select 'CHG-2', 'a', '[\{"action":"remove","address":"10.0.0.1"}]', 1, after, before from proposal;
  update current_set set version = 1, candidate_set = (select after from proposal where id = 1)
  """

test "proposals from before there were services still open" {
  with_upgrade_from(:before_services, rows_from_before_services, admin => {
    expect put_services(admin, 0, three_services()).status() == 200
    expect_no_impact(admin, "/proposals/1")
    expect admin.get("/proposals/2/impact").int_at("moved") == 17
    expect admin.get("/proposals/1").json_at("accepted_outage") == "[]"
    expect is_outage(approve(admin, "/proposals/2", giving(services_version: 1)), "feeds")
    expect approve(admin, "/proposals/2", giving(services_version: 1, accept_outage: [
      "feeds", "paging", "tv",
    ])).status() == 200
  })
}

// ## An approval's terms

test "the database itself refuses an approval that ignores the list, as an older copy's does" {
  with_server(() => {
    (ann, bo) = two_engineers()
    proposal = draft_removal(ann, bo)
    expect put_services(ann, 0, three_services()).status() == 200
    with db.Pool = db.new_pool(), db.Db = test_db.of_scene() {
      expect is_refused_by_rule(
        "approval_keeps_services",
        () => db.execute(
          "update proposal set approver_id = (select id from st_member where name = 'bo'), approved_at = now() where id = 2"
        ),
      )
    }

    expect bo.get(proposal).text_at("status") == "open"
  })
}

// ## Revisions and corrections

test "every proposal starts at revision 1, including those already stored" {
  with_upgrade_from(:before_revisions, rows_from_before_services, admin => {
    expect draft(admin, [add("10.0.0.2", 10)]) == "/proposals/3"
    for at in 0..3 {
      expect admin.get("/proposals").int_at("items.{at}.revision") == 1
      expect admin.get("/proposals/{at + 1}").int_at("revision") == 1
    }
  })
}

test "the database itself refuses an approval that ignores the revision, as an older copy's does" {
  with_server(() => {
    (ann, bo) = two_engineers()
    proposal = draft(ann, [add("10.0.0.1", 10)])
    with db.Pool = db.new_pool(), db.Db = test_db.of_scene() {
      expect db.execute("update proposal set revision = 2") == 1
      expect db.execute(
        "update proposal set approver_id = (select id from st_member where name = 'bo'), approved_at = now()"
      ) fails error.Error { cause: :constraint("approval_is_of_revision"), .. }
    }

    expect approve(bo, proposal, giving(revision: 2)).status() == 200
  })
}

// ## A disabled author

test "the database itself refuses an older copy's approval, under a later list or for a disabled author" {
  with_server(() => {
    (ann, bo) = two_engineers()
    _ = draft(ann, [add("10.0.0.1", 10)])
    expect put_services(ann, 0, []).status() == 200
    _ = draft(bo, [add("10.0.0.1", 10)])
    expect disable(signed_in("admin"), "bo").status() == 204
    with db.Pool = db.new_pool(), db.Db = test_db.of_scene() {
      for (id, rule) in [(1, "approval_is_of_reviewed_list"), (2, "approval_has_enabled_author")] {
        expect is_refused_by_rule(rule, () => db.execute("""
          update proposal set services_version = 1, approved_at = now(),
            approver_id = (select id from st_member where name = 'admin')
          where id = {id}
          """))
      }
    }
  })
}

// These are as the last build that didn't record a draft's list left them. Proposal 1 is approved.
// After list 1, Ann and Cy each proposed priority 30 for 10.0.0.1, and then Cy was disabled.
const rows_from_before_draft_versions: Sql = """
  insert into st_member (id, name, login_name, stamp, disabled)
  values ('a', 'ann', 'ann', '', false), ('b', 'bo', 'bo', '', false), ('c', 'cy', 'cy', '', true);
  insert into proposal (title, author_id, changes, base_version, before, after, approver_id, approved_at)
  select 'CHG-1', 'a',
    '[\{"action":"add","address":"10.0.0.1","priority":10,"ranges":["224.0.0.0/4"]},
      \{"action":"add","address":"10.0.0.2","priority":20,"ranges":["239.0.0.0/8"]}]', 0, candidate_set,
    '\{"hash_mask_length":30,"candidates":[\{"address":"10.0.0.1","priority":10,"ranges":["224.0.0.0/4"]},
      \{"address":"10.0.0.2","priority":20,"ranges":["239.0.0.0/8"]}]}', 'b', now()
  from current_set;
  update current_set set version = 1, candidate_set = (select after from proposal);
  update current_services set services_version = 1, services_author_id = 'a',
    services = '[\{"name":"tv","owner":"a;=1+1;","ranges":["239.1.1.1/32"]}]';
  insert into proposal (title, author_id, changes, base_version, before, after)
  select 'CHG-2', author, '[\{"action":"update","address":"10.0.0.1","priority":30}]', 1, after,
    jsonb_set(after, '\{candidates,0,priority}', '30')
  from proposal, unnest(array['a', 'c']) author order by author
  """

test "stored proposals count as drafted at list 0, and a stored list may have a formula" {
  with_upgrade_from(:before_draft_versions, rows_from_before_draft_versions, admin => {
    tv = service("tv", ["239.1.1.1/32"], owner: "a;=1+1;")
    row = "tv,a;=1+1;,239.1.1.1,239.1.1.1,10.0.0.1,10.0.0.2"
    expect admin.get("/services").json_at("services") == "[{tv}]"
    expect_impact_file(admin, 2, [row])
    expect admin.get("/proposals/3").text_at("status") == "stale"

    expect is_refused(approve(admin, "/proposals/2"), 409, "services_changed")
    expect approve(admin, "/proposals/2", giving(services_version: 1)).status() == 200
    expect put_services(admin, 1, [tv]).text_at("field") == "services[0].owner"
    expect put_services(admin, 1, []).status() == 200
    expect_impact_file(admin, 2, [row])
  })
}

// ## Against a plain model

type Engineer = ann | bo
type Host = Int where 1 <= it <= 3
type ListSize = Int where 0 <= it <= 2

// A draft or a correction makes 10.0.0.`host` the only candidate, or leaves none. `age` counts back
// from the newest proposal. A list has the first `size` of `model_services`. Replacing an account
// disables it, and gives its engineer another.
type Action =
  | draft(by: Engineer, host: Host?)
  | correct(by: Engineer, age: u8, host: Host?)
  | approve(by: Engineer, age: u8, accepts: ListSize, gives_revision: Bool, gives_version: Bool)
  | put_list(by: Engineer, size: ListSize)
  | replace_account(of: Engineer)
  | crash

type Actions = List<Action> where it.size <= 10

data ModelProposal {
  author: Text,
  old_rp: Text,
  new_rp: Text,
  status: Text = "open",
  revision: Int = 1,
  path: Text,
  list: ModelList = ModelList {},  // The current one, until the approval.
  has_later_list: Bool = false,
}

// Each has just the group 239.0.0.1.
const model_services = ["feeds", "tv"]

data ModelList { version: Int = 0, author: Text = "", size: ListSize = 0 }

fn ModelProposal.services_lost(self) -> ListSize {
  if @old_rp != "none" and @new_rp == "none" { @list.size } else { 0 }
}

fn expect_impact_shown(client: TestClient, id: Int, proposal: ModelProposal) {
  ModelProposal { old_rp, new_rp, list, .. } = proposal
  moved = model_services[..if old_rp == new_rp { 0 } else { list.size }]
  impact = client.get("{proposal.path}/impact")
  if list.size == 0 {
    expect is_refused(impact, 409, "no_services")
  } else {
    expect impact.int_at("services_version") == list.version
    expect impact.text_at("changed_by") == list.author
    lost = min(proposal.services_lost(), 1)
    expect impact.int_at("unlisted_lost") == lost * ((1 << 28) - 1)
    expect impact.json_at("services")
      == "[{moved.map(name => affected(name, "NOC", 1, 1, lost)).join(",")}]"
  }

  if proposal.status == "stale" {
    expect_no_stale_file(client.get("{proposal.path}/impact.csv"))
  } else if list.size == 0 {
    expect_no_impact(client, proposal.path)
  } else {
    rows = moved.map(name => "{name},NOC,239.0.0.1,239.0.0.1,{old_rp},{new_rp}")
    expect_impact_file(client, id, rows.map(row => row[..]), proposal.revision)
  }

  if proposal.status == "approved" {
    expect client.get(proposal.path).int_at("accepted_outage.size") == proposal.services_lost()
  }
}

fn json_of_rp(rp: Str) -> Text {
  if rp == "none" { "null" } else { json.quote(rp) }
}

// `files` has each `moves.csv` that has been downloaded, by its name.
fn expect_shown(client: TestClient, proposals: [ModelProposal], edit files: Map<Text, Text>) {
  listed = client.get("/proposals")
  expect listed.int_at("items.size") == proposals.size
  for age, proposal in proposals.reversed() {
    expect listed.text_at("items.{age}.status") == proposal.status
    expect listed.int_at("items.{age}.revision") == proposal.revision
    shown = client.get(proposal.path)
    expect shown.text_at("status") == proposal.status
    expect shown.int_at("revision") == proposal.revision

    (old_rp, new_rp) = (proposal.old_rp, proposal.new_rp)
    row = if old_rp == new_rp { "" } else { "224.0.0.0,239.255.255.255,{old_rp},{new_rp}\r\n" }
    file = client.get("{proposal.path}/moves.csv")
    if proposal.status == "stale" {
      expect_no_stale_file(file)
    } else {
      expect_file(file, file_name(proposals.size - age, proposal.revision, "moves.csv"), row)
      earliest = files.get_or_insert(file.header("content-disposition"), file.body)
      expect file.body == earliest
    }

    preview = client.get("{proposal.path}/preview")
    expect preview.int_at("moves.size") == if old_rp == new_rp { 0 } else { 1 }
    expect old_rp == new_rp or preview.json_at("moves.0.new_rp") == json_of_rp(new_rp)
    expect old_rp == new_rp or preview.json_at("moves.0.old_rp") == json_of_rp(old_rp)
    expect_impact_shown(client, proposals.size - age, proposal)
  }
}

test "each proposal keeps its own moves, and its status says what an approval does" (
  actions: Actions,
) {
  set_time_limit(5m)
  compare_with_model(actions)
}

// Few of the generated runs get as far as an outage.
test "the model agrees about an outage whose list grows" {
  compare_with_model([
    :draft(:ann, 1),
    :approve(:bo, 0, 0, false, false),
    :draft(:ann, none),
    :put_list(:bo, 1),
    :approve(:bo, 0, 0, false, true),
    :put_list(:ann, 2),
    :approve(:bo, 0, 1, false, true),
    :approve(:bo, 0, 2, false, false),
    :approve(:bo, 0, 2, false, true),
    :put_list(:bo, 0),
    :crash,
  ])
}

test "the model agrees about a proposal that's corrected into an outage" {
  compare_with_model([
    :draft(:ann, 1),
    :draft(:bo, 2),
    :approve(:bo, 1, 0, true, false),
    :correct(:bo, 0, 3),
    :put_list(:bo, 1),
    :draft(:ann, 2),
    :correct(:bo, 0, 3),
    :correct(:ann, 0, none),
    :approve(:bo, 0, 0, true, false),
    :approve(:bo, 0, 1, false, false),
    :approve(:bo, 0, 1, true, false),
    :correct(:ann, 0, 3),
  ])
}

test "the model agrees about an engineer whose account is replaced" {
  compare_with_model([
    :put_list(:ann, 1),
    :draft(:ann, 1),
    :approve(:bo, 0, 0, false, false),
    :draft(:ann, 2),
    :draft(:bo, 3),
    :replace_account(:ann),
    :approve(:ann, 1, 0, false, false),
    :correct(:ann, 1, 3),
    :crash,
    :approve(:ann, 0, 0, false, false),
  ])
}

fn model_rp(host: Host?) -> Text { host.map(number => "10.0.0.{number}") else "none" }

fn model_changes(old_rp: Str, new_rp: Str) -> List<Text> {
  var changes: List<Text> = [if new_rp == "none" { set_hash_mask(30) } else { add(new_rp, 1) }]
  if old_rp != "none" { changes.insert(0, remove(old_rp)) }

  changes
}

fn compare_with_model(actions: [Action]) {
  with_server(() => {
    (ann, bo) = two_engineers()
    var clients = [ann, bo], names: List<Text> = ["ann", "bo"]
    var proposals = List<ModelProposal>(), rp: Text = "none", list = ModelList {}
    var files = Map<Text, Text>()
    for action in actions {
      match action {
        :draft(author, host) => {
          new_rp = model_rp(host)
          path = draft(clients[Int(author)], model_changes(rp, new_rp))
          proposals.push(ModelProposal {
            author: names[Int(author)],
            old_rp: rp,
            new_rp,
            path,
            list,
          })
        }
        :correct(engineer, age, host) => if not proposals.is_empty() {
          at = proposals.size - 1 - Int(age) % proposals.size
          edit chosen = proposals[at]
          changes = model_changes(chosen.old_rp, model_rp(host))
          reply = correct(clients[Int(engineer)], chosen.path, changes)
          if chosen.status == "approved" {
            expect is_refused(reply, 409, "already_approved")
          } else if chosen.author != names[Int(engineer)] {
            expect is_refused(reply, 403, "not_author")
          } else if chosen.status == "stale" {
            expect is_refused(reply, 409, "stale")
          } else {
            chosen.new_rp = model_rp(host)
            chosen.revision += 1
            expect reply.status() == 200 and reply.int_at("id") == at + 1
            expect reply.int_at("revision") == chosen.revision
          }
        }
        :approve(
          approver, age, accepts, gives_revision, gives_version,
        ) => if not proposals.is_empty() {
          at = proposals.size - 1 - Int(age) % proposals.size
          chosen = proposals[at]
          terms = giving(
            revision: if gives_revision { chosen.revision } else { none },
            services_version: if gives_version { list.version } else { none },
            accept_outage: model_services[..accepts],
          )
          reply = approve(clients[Int(approver)], chosen.path, terms)
          if chosen.status == "approved" {
            expect is_refused(reply, 409, "already_approved")
          } else if chosen.author == names[Int(approver)] {
            expect is_refused(reply, 403, "own_proposal")
          } else if chosen.status == "stale" {
            expect is_refused(reply, 409, "stale")
          } else if chosen.has_later_list and not gives_version {
            expect is_refused(reply, 409, "services_changed")
          } else if accepts < chosen.services_lost() {
            expect is_outage(reply, model_services[accepts])
          } else if chosen.revision > 1 and not gives_revision {
            expect is_refused(reply, 409, "proposal_changed")
          } else {
            expect reply.status() == 200
            rp = chosen.new_rp
            for edit other in proposals {
              if other.status == "open" { other.status = "stale" }
            }

            proposals[at].status = "approved"
          }
        }
        :put_list(author, size) => {
          listed = model_services[..size].reversed().map(name => service(name, ["239.0.0.1"]))
          expect put_services(clients[Int(author)], list.version, listed).status() == 200
          list = ModelList { version: list.version + 1, author: names[Int(author)], size }
          for edit proposal in proposals {
            if proposal.status != "approved" { proposal.list = list }
            proposal.has_later_list = true
          }
        }
        :replace_account(engineer) => {
          admin = signed_in("admin")
          edit name = names[Int(engineer)]
          expect disable(admin, name).status() == 204
          for edit proposal in proposals {
            if proposal.author == name and proposal.status != "approved" {
              proposal.status = "stale"
            }
          }

          name.add("2")
          clients[Int(engineer)] = add_engineer(admin, name)
        }
        :crash => {
          kill()
          start([])
        }
      }

      current = clients[0].get("/candidates")
      expect current.int_at("version") == proposals.count(each_one => each_one.status == "approved")
      expect rp == "none" or current.text_at("candidate_set.candidates.0.address") == rp
      expect_shown(clients[1], proposals, edit files)
    }
  })
}
