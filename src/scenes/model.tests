// Compares the server with a plain model, which shares no code with it.
import json
import keys
import server/scenarios { TestClient, kill, start }
import ./helpers {
  add, add_engineer, affected, approve, correct, database_keys, disable, draft, expect_file,
  expect_impact_file, expect_no_impact, expect_no_stale_file, file_name, giving, is_outage,
  is_refused, put_services, remove, service, set_hash_mask, signed_in, two_engineers, with_server,
}

with scenarios, Keys, keys.KeyChecks = database_keys()

type Engineer = ann | bo
type Host = Int where 1 <= it <= 3
type ListSize = Int where 0 <= it <= 2

// A draft or a correction makes 10.0.0.`host` the only candidate, or leaves none. `age` counts back
// from the newest proposal. A list has the first `size` of `model_services`. Replacing an account
// disables it, and gives its engineer another.
type Action =
  | draft(by: Engineer, host: Host?)
  | correct(by: Engineer, age: u8, host: Host?)
  | approve(by: Engineer, age: u8, accepts: ListSize, gives_revision: Bool, gives_version: Bool)
  | put_list(by: Engineer, size: ListSize)
  | replace_account(of: Engineer)
  | crash

type Actions = List<Action> where it.size <= 10

data ModelProposal {
  author: Text,
  old_rp: Text,
  new_rp: Text,
  status: Text = "open",
  revision: Int = 1,
  path: Text,
  list: ModelList = ModelList {},  // The current one, until the approval.
  has_later_list: Bool = false,
}

// Each has just the group 239.0.0.1.
const model_services = ["feeds", "tv"]

data ModelList { version: Int = 0, author: Text = "", size: ListSize = 0 }

fn ModelProposal.services_lost(self) -> ListSize {
  if @old_rp != "none" and @new_rp == "none" { @list.size } else { 0 }
}

fn expect_impact_shown(client: TestClient, id: Int, proposal: ModelProposal) {
  ModelProposal { old_rp, new_rp, list, .. } = proposal
  moved = model_services[..if old_rp == new_rp { 0 } else { list.size }]
  impact = client.get("{proposal.path}/impact")
  if list.size == 0 {
    expect is_refused(impact, 409, "no_services")
  } else {
    expect impact.int_at("services_version") == list.version
    expect impact.text_at("changed_by") == list.author
    lost = min(proposal.services_lost(), 1)
    expect impact.int_at("unlisted_lost") == lost * ((1 << 28) - 1)
    expect impact.json_at("services")
      == "[{moved.map(name => affected(name, "NOC", 1, 1, lost)).join(",")}]"
  }

  if proposal.status == "stale" {
    expect_no_stale_file(client.get("{proposal.path}/impact.csv"))
  } else if list.size == 0 {
    expect_no_impact(client, proposal.path)
  } else {
    rows = moved.map(name => "{name},NOC,239.0.0.1,239.0.0.1,{old_rp},{new_rp}")
    expect_impact_file(client, id, rows.map(row => row[..]), proposal.revision)
  }

  if proposal.status == "approved" {
    expect client.get(proposal.path).int_at("accepted_outage.size") == proposal.services_lost()
  }
}

fn json_of_rp(rp: Str) -> Text {
  if rp == "none" { "null" } else { json.quote(rp) }
}

// `files` has each `moves.csv` that has been downloaded, by its name.
fn expect_shown(client: TestClient, proposals: [ModelProposal], edit files: Map<Text, Text>) {
  listed = client.get("/proposals")
  expect listed.int_at("items.size") == proposals.size
  for age, proposal in proposals.reversed() {
    expect listed.text_at("items.{age}.status") == proposal.status
    expect listed.int_at("items.{age}.revision") == proposal.revision
    shown = client.get(proposal.path)
    expect shown.text_at("status") == proposal.status
    expect shown.int_at("revision") == proposal.revision

    (old_rp, new_rp) = (proposal.old_rp, proposal.new_rp)
    row = if old_rp == new_rp { "" } else { "224.0.0.0,239.255.255.255,{old_rp},{new_rp}\r\n" }
    file = client.get("{proposal.path}/moves.csv")
    if proposal.status == "stale" {
      expect_no_stale_file(file)
    } else {
      expect_file(file, file_name(proposals.size - age, proposal.revision, "moves.csv"), row)
      earliest = files.get_or_insert(file.header("content-disposition"), file.body)
      expect file.body == earliest
    }

    preview = client.get("{proposal.path}/preview")
    expect preview.int_at("moves.size") == if old_rp == new_rp { 0 } else { 1 }
    expect old_rp == new_rp or preview.json_at("moves.0.new_rp") == json_of_rp(new_rp)
    expect old_rp == new_rp or preview.json_at("moves.0.old_rp") == json_of_rp(old_rp)
    expect_impact_shown(client, proposals.size - age, proposal)
  }
}

test "each proposal keeps its own moves, and its status says what an approval does" (
  actions: Actions,
) {
  set_time_limit(5m)
  compare_with_model(actions)
}

// Few of the generated runs get as far as an outage.
test "the model agrees about an outage whose list grows" {
  compare_with_model([
    :draft(:ann, 1),
    :approve(:bo, 0, 0, false, false),
    :draft(:ann, none),
    :put_list(:bo, 1),
    :approve(:bo, 0, 0, false, true),
    :put_list(:ann, 2),
    :approve(:bo, 0, 1, false, true),
    :approve(:bo, 0, 2, false, false),
    :approve(:bo, 0, 2, false, true),
    :put_list(:bo, 0),
    :crash,
  ])
}

test "the model agrees about a proposal that's corrected into an outage" {
  compare_with_model([
    :draft(:ann, 1),
    :draft(:bo, 2),
    :approve(:bo, 1, 0, true, false),
    :correct(:bo, 0, 3),
    :put_list(:bo, 1),
    :draft(:ann, 2),
    :correct(:bo, 0, 3),
    :correct(:ann, 0, none),
    :approve(:bo, 0, 0, true, false),
    :approve(:bo, 0, 1, false, false),
    :approve(:bo, 0, 1, true, false),
    :correct(:ann, 0, 3),
  ])
}

test "the model agrees about an engineer whose account is replaced" {
  compare_with_model([
    :put_list(:ann, 1),
    :draft(:ann, 1),
    :approve(:bo, 0, 0, false, false),
    :draft(:ann, 2),
    :draft(:bo, 3),
    :replace_account(:ann),
    :approve(:ann, 1, 0, false, false),
    :correct(:ann, 1, 3),
    :crash,
    :approve(:ann, 0, 0, false, false),
  ])
}

fn model_rp(host: Host?) -> Text { host.map(number => "10.0.0.{number}") else "none" }

fn model_changes(old_rp: Str, new_rp: Str) -> List<Text> {
  var changes: List<Text> = [if new_rp == "none" { set_hash_mask(30) } else { add(new_rp, 1) }]
  if old_rp != "none" { changes.insert(0, remove(old_rp)) }

  changes
}

fn compare_with_model(actions: [Action]) {
  with_server(() => {
    (ann, bo) = two_engineers()
    var clients = [ann, bo], names: List<Text> = ["ann", "bo"]
    var proposals = List<ModelProposal>(), rp: Text = "none", list = ModelList {}
    var files = Map<Text, Text>()
    for action in actions {
      match action {
        :draft(author, host) => {
          new_rp = model_rp(host)
          path = draft(clients[Int(author)], model_changes(rp, new_rp))
          proposals.push(ModelProposal {
            author: names[Int(author)],
            old_rp: rp,
            new_rp,
            path,
            list,
          })
        }
        :correct(engineer, age, host) => if not proposals.is_empty() {
          at = proposals.size - 1 - Int(age) % proposals.size
          edit chosen = proposals[at]
          changes = model_changes(chosen.old_rp, model_rp(host))
          reply = correct(clients[Int(engineer)], chosen.path, changes)
          if chosen.status == "approved" {
            expect is_refused(reply, 409, "already_approved")
          } else if chosen.author != names[Int(engineer)] {
            expect is_refused(reply, 403, "not_author")
          } else if chosen.status == "stale" {
            expect is_refused(reply, 409, "stale")
          } else {
            chosen.new_rp = model_rp(host)
            chosen.revision += 1
            expect reply.status() == 200 and reply.int_at("id") == at + 1
            expect reply.int_at("revision") == chosen.revision
          }
        }
        :approve(
          approver, age, accepts, gives_revision, gives_version,
        ) => if not proposals.is_empty() {
          at = proposals.size - 1 - Int(age) % proposals.size
          chosen = proposals[at]
          terms = giving(
            revision: if gives_revision { chosen.revision } else { none },
            services_version: if gives_version { list.version } else { none },
            accept_outage: model_services[..accepts],
          )
          reply = approve(clients[Int(approver)], chosen.path, terms)
          if chosen.status == "approved" {
            expect is_refused(reply, 409, "already_approved")
          } else if chosen.author == names[Int(approver)] {
            expect is_refused(reply, 403, "own_proposal")
          } else if chosen.status == "stale" {
            expect is_refused(reply, 409, "stale")
          } else if chosen.has_later_list and not gives_version {
            expect is_refused(reply, 409, "services_changed")
          } else if accepts < chosen.services_lost() {
            expect is_outage(reply, model_services[accepts])
          } else if chosen.revision > 1 and not gives_revision {
            expect is_refused(reply, 409, "proposal_changed")
          } else {
            expect reply.status() == 200
            rp = chosen.new_rp
            for edit other in proposals {
              if other.status == "open" { other.status = "stale" }
            }

            proposals[at].status = "approved"
          }
        }
        :put_list(author, size) => {
          listed = model_services[..size].reversed().map(name => service(name, ["239.0.0.1"]))
          expect put_services(clients[Int(author)], list.version, listed).status() == 200
          list = ModelList { version: list.version + 1, author: names[Int(author)], size }
          for edit proposal in proposals {
            if proposal.status != "approved" { proposal.list = list }
            proposal.has_later_list = true
          }
        }
        :replace_account(engineer) => {
          admin = signed_in("admin")
          edit name = names[Int(engineer)]
          expect disable(admin, name).status() == 204
          for edit proposal in proposals {
            if proposal.author == name and proposal.status != "approved" {
              proposal.status = "stale"
            }
          }

          name.add("2")
          clients[Int(engineer)] = add_engineer(admin, name)
        }
        :crash => {
          kill()
          start([])
        }
      }

      current = clients[0].get("/candidates")
      expect current.int_at("version") == proposals.count(each_one => each_one.status == "approved")
      expect rp == "none" or current.text_at("candidate_set.candidates.0.address") == rp
      expect_shown(clients[1], proposals, edit files)
    }
  })
}
