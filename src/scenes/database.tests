// What Postgres itself refuses, and the rows that earlier builds left in it.
import error
import keys
import sql
import server/db { Schema }
import server/scenarios { TestClient }
import server/test_db
import /src/database
import ./helpers {
  add, approve, database_keys, disable, draft, draft_removal, expect_impact_file, expect_no_impact,
  giving, is_outage, is_refused, put_services, service, signed_in, three_services, two_engineers,
  with_database, with_server,
}

with scenarios, Keys, keys.KeyChecks = database_keys()

// ## Writes that go around the desk

fn is_refused_by_rule(rule: Str, write: fn() -> Int fails error.Error) -> Bool {
  _ = write() catch failure { return "{failure.reason}" == "it broke the rule {rule}" }
  false
}

test "the database itself refuses a self-approval, and two approvals against one version" {
  with_server(() => {
    (ann, bo) = two_engineers()
    _ = draft(ann, [add("10.0.0.1", 10)])
    _ = draft(ann, [add("10.0.0.2", 10)])
    with db.Pool = db.new_pool(), db.Db = test_db.of_scene() {
      expect db.execute(
        "update proposal set approver_id = author_id, approved_at = now() where id = 1"
      ) fails error.Error { cause: :constraint("approver_is_not_author"), .. }
      expect db.execute(
        "update proposal set approver_id = (select id from st_member where name = 'bo'), approved_at = now()"
      ) fails error.Error { cause: :duplicate("one_approval_per_version"), .. }
    }

    expect approve(bo, "/proposals/1").status() == 200
  })
}

test "the database itself refuses a change to the set without an approval and a new version" {
  with_server(() => {
    (ann, bo) = two_engineers()
    proposal = draft(ann, [add("10.0.0.1", 10)])
    with db.Pool = db.new_pool(), db.Db = test_db.of_scene() {
      expect is_refused_by_rule("set_changes_by_approval", () => {
        db.execute("update current_set set candidate_set = (select after from proposal)")
      })

      expect is_refused_by_rule("set_changes_by_approval", () => {
        db.execute("update current_set set version = 1")
      })
    }

    expect bo.get(proposal).text_at("status") == "open" and approve(bo, proposal).status() == 200
  })
}

test "the database itself refuses an approval that ignores the list, as an older copy's does" {
  with_server(() => {
    (ann, bo) = two_engineers()
    proposal = draft_removal(ann, bo)
    expect put_services(ann, 0, three_services()).status() == 200
    with db.Pool = db.new_pool(), db.Db = test_db.of_scene() {
      expect is_refused_by_rule(
        "approval_keeps_services",
        () => db.execute(
          "update proposal set approver_id = (select id from st_member where name = 'bo'), approved_at = now() where id = 2"
        ),
      )
    }

    expect bo.get(proposal).text_at("status") == "open"
  })
}

test "the database itself refuses an approval that ignores the revision, as an older copy's does" {
  with_server(() => {
    (ann, bo) = two_engineers()
    proposal = draft(ann, [add("10.0.0.1", 10)])
    with db.Pool = db.new_pool(), db.Db = test_db.of_scene() {
      expect db.execute("update proposal set revision = 2") == 1
      expect db.execute(
        "update proposal set approver_id = (select id from st_member where name = 'bo'), approved_at = now()"
      ) fails error.Error { cause: :constraint("approval_is_of_revision"), .. }
    }

    expect approve(bo, proposal, giving(revision: 2)).status() == 200
  })
}

test "the database itself refuses an older copy's approval, under a later list or for a disabled author" {
  with_server(() => {
    (ann, bo) = two_engineers()
    _ = draft(ann, [add("10.0.0.1", 10)])
    expect put_services(ann, 0, []).status() == 200
    _ = draft(bo, [add("10.0.0.1", 10)])
    expect disable(signed_in("admin"), "bo").status() == 204
    with db.Pool = db.new_pool(), db.Db = test_db.of_scene() {
      for (id, rule) in [(1, "approval_is_of_reviewed_list"), (2, "approval_has_enabled_author")] {
        expect is_refused_by_rule(rule, () => db.execute("""
          update proposal set services_version = 1, approved_at = now(),
            approver_id = (select id from st_member where name = 'admin')
          where id = {id}
          """))
      }
    }
  })
}

// ## Upgrades

// Each earlier build is named for what it lacked. It left a database that has had just the first
// `steps` of the migrations, which are only ever added to at the end.
table Build             | steps: Size {
  before_services       | 9   // The next is create_current_services.
  before_revisions      | 13  // The next is add_revision.
  before_draft_versions | 15  // The next is add_services_version_at_draft.
}

// Starts today's server on the rows that an earlier build left, and gives the scene its admin.
fn with_upgrade_from(build: Build, rows: Sql, scene: fn(TestClient)) {
  steps = database.Migrations.steps[..build.steps]
  with_database(steps, [rows], "admin", () => scene(signed_in("admin")))
}

// These are as the last build without services left them. Proposal 2 removes the only RP.
const rows_from_before_services: Sql = """
  insert into st_member (id, name, login_name, stamp) values ('a', 'cy', 'cy', ''), ('b', 'di', 'di', '');
  insert into proposal (title, author_id, changes, base_version, before, after, approver_id, approved_at)
  select 'CHG-1', 'a', '[\{"action":"add","address":"10.0.0.1","priority":1,"ranges":["239.0.0.0/8"]}]', 0, candidate_set,
    '\{"hash_mask_length":30,"candidates":[\{"address":"10.0.0.1","priority":1,"ranges":["239.0.0.0/8"]}]}', 'b', now()
  from current_set;
  insert into proposal (title, author_id, changes, base_version, before, after)
  select 'CHG-2', 'a', '[\{"action":"remove","address":"10.0.0.1"}]', 1, after, before from proposal;
  update current_set set version = 1, candidate_set = (select after from proposal where id = 1)
  """

test "proposals from before there were services still open" {
  with_upgrade_from(:before_services, rows_from_before_services, admin => {
    expect put_services(admin, 0, three_services()).status() == 200
    expect_no_impact(admin, "/proposals/1")
    expect admin.get("/proposals/2/impact").int_at("moved") == 17
    expect admin.get("/proposals/1").json_at("accepted_outage") == "[]"
    expect is_outage(approve(admin, "/proposals/2", giving(services_version: 1)), "feeds")
    expect approve(admin, "/proposals/2", giving(services_version: 1, accept_outage: [
      "feeds", "paging", "tv",
    ])).status() == 200
  })
}

test "every proposal starts at revision 1, including those already stored" {
  with_upgrade_from(:before_revisions, rows_from_before_services, admin => {
    expect draft(admin, [add("10.0.0.2", 10)]) == "/proposals/3"
    for at in 0..3 {
      expect admin.get("/proposals").int_at("items.{at}.revision") == 1
      expect admin.get("/proposals/{at + 1}").int_at("revision") == 1
    }
  })
}

// These are as the last build that didn't record a draft's list left them. Proposal 1 is approved.
// After list 1, Ann and Cy each proposed priority 30 for 10.0.0.1, and then Cy was disabled.
const rows_from_before_draft_versions: Sql = """
  insert into st_member (id, name, login_name, stamp, disabled)
  values ('a', 'ann', 'ann', '', false), ('b', 'bo', 'bo', '', false), ('c', 'cy', 'cy', '', true);
  insert into proposal (title, author_id, changes, base_version, before, after, approver_id, approved_at)
  select 'CHG-1', 'a',
    '[\{"action":"add","address":"10.0.0.1","priority":10,"ranges":["224.0.0.0/4"]},
      \{"action":"add","address":"10.0.0.2","priority":20,"ranges":["239.0.0.0/8"]}]', 0, candidate_set,
    '\{"hash_mask_length":30,"candidates":[\{"address":"10.0.0.1","priority":10,"ranges":["224.0.0.0/4"]},
      \{"address":"10.0.0.2","priority":20,"ranges":["239.0.0.0/8"]}]}', 'b', now()
  from current_set;
  update current_set set version = 1, candidate_set = (select after from proposal);
  update current_services set services_version = 1, services_author_id = 'a',
    services = '[\{"name":"tv","owner":"a;=1+1;","ranges":["239.1.1.1/32"]}]';
  insert into proposal (title, author_id, changes, base_version, before, after)
  select 'CHG-2', author, '[\{"action":"update","address":"10.0.0.1","priority":30}]', 1, after,
    jsonb_set(after, '\{candidates,0,priority}', '30')
  from proposal, unnest(array['a', 'c']) author order by author
  """

test "stored proposals count as drafted at list 0, and a stored list may have a formula" {
  with_upgrade_from(:before_draft_versions, rows_from_before_draft_versions, admin => {
    tv = service("tv", ["239.1.1.1/32"], owner: "a;=1+1;")
    row = "tv,a;=1+1;,239.1.1.1,239.1.1.1,10.0.0.1,10.0.0.2"
    expect admin.get("/services").json_at("services") == "[{tv}]"
    expect_impact_file(admin, 2, [row])
    expect admin.get("/proposals/3").text_at("status") == "stale"

    expect is_refused(approve(admin, "/proposals/2"), 409, "services_changed")
    expect approve(admin, "/proposals/2", giving(services_version: 1)).status() == 200
    expect put_services(admin, 1, [tv]).text_at("field") == "services[0].owner"
    expect put_services(admin, 1, []).status() == 200
    expect_impact_file(admin, 2, [row])
  })
}
