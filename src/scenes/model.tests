// Compares the server with a plain model, which shares no code with it.
import json
import keys
import server/scenarios { TestClient, kill, start }
import ./helpers {
  add, add_engineer, affected, approve, correct, database_keys, disable, draft, expect_file,
  expect_impact_file, expect_no_impact, expect_no_stale_file, file_name, giving, is_outage,
  is_refused, put_services, remove, service, set_hash_mask, signed_in, two_engineers, with_server,
}

with scenarios, Keys, keys.KeyChecks = database_keys()

type Engineer = ann | bo
type Host = Int where 1 <= it <= 3
type ListSize = Int where 0 <= it <= 2

// A draft or a correction makes 10.0.0.`host` the only candidate, or leaves none. `age` counts back
// from the newest proposal. A list has the first `size` of `model_services`, and an approval
// `accepts` the outage of that many. Replacing an account disables it, and gives its engineer
// another.
type Action =
  | draft(by: Engineer, host: Host?)
  | correct(by: Engineer, age: u8, host: Host?)
  | approve(by: Engineer, age: u8, accepts: ListSize, gives_revision: Bool, gives_version: Bool)
  | put_list(by: Engineer, size: ListSize)
  | replace_account(of: Engineer)
  | crash

type Actions = List<Action> where it.size <= 10

data ModelProposal {
  author: Text,
  old_rp: Text,
  new_rp: Text,
  status: Text = "open",
  revision: Int = 1,
  path: Text,
  list: ModelList = ModelList {},  // The current one, until the approval.
  has_later_list: Bool = false,
}

// Each has just the group 239.0.0.1.
const model_services = ["feeds", "tv"]

data ModelList { version: Int = 0, author: Text = "", size: ListSize = 0 }

fn ModelProposal.services_lost(self) -> ListSize {
  if @old_rp != "none" and @new_rp == "none" { @list.size } else { 0 }
}

data Account { name: Text, client: TestClient }

data Model {
  accounts: List<Account>,  // One for each Engineer.
  proposals: List<ModelProposal> = [],
  rp: Text = "none",
  list: ModelList = ModelList {},
}

// ## Actions
// Each is sent to the server and made in the model, which says what the reply has to be.

fn Model.act(edit self, action: Action) {
  match action {
    :draft(by, host) => @draft(@accounts[Int(by)], model_rp(host))
    :correct(by, age, host) => if @position_of(age) is some(at) {
      @correct(@accounts[Int(by)], at, model_rp(host))
    }
    :approve(by, age, accepts, gives_revision, gives_version) => if @position_of(age) is some(at) {
      @approve(@accounts[Int(by)], at, accepts, gives_revision, gives_version)
    }
    :put_list(by, size) => @put_list(@accounts[Int(by)], size)
    :replace_account(engineer) => @replace_account(engineer)
    :crash => {
      kill()
      start([])
    }
  }
}

fn Model.position_of(self, age: u8) -> Int? {
  if @proposals.is_empty() { none } else { @proposals.size - 1 - Int(age) % @proposals.size }
}

fn model_rp(host: Host?) -> Text { host.map(number => "10.0.0.{number}") else "none" }

fn model_changes(old_rp: Str, new_rp: Str) -> List<Text> {
  var changes: List<Text> = [if new_rp == "none" { set_hash_mask(30) } else { add(new_rp, 1) }]
  if old_rp != "none" { changes.insert(0, remove(old_rp)) }

  changes
}

fn Model.draft(edit self, author: Account, new_rp: Str) {
  path = draft(author.client, model_changes(@rp, new_rp))
  @proposals.push(ModelProposal { author: author.name, old_rp: @rp, new_rp, path, list: @list })
}

fn Model.correct(edit self, corrector: Account, at: Int, new_rp: Str) {
  edit chosen = @proposals[at]
  reply = correct(corrector.client, chosen.path, model_changes(chosen.old_rp, new_rp))
  if chosen.status == "approved" {
    expect is_refused(reply, 409, "already_approved")
  } else if chosen.author != corrector.name {
    expect is_refused(reply, 403, "not_author")
  } else if chosen.status == "stale" {
    expect is_refused(reply, 409, "stale")
  } else {
    chosen.new_rp = new_rp
    chosen.revision += 1
    expect reply.status() == 200 and reply.int_at("id") == at + 1
    expect reply.int_at("revision") == chosen.revision
  }
}

fn Model.approve(
  edit self,
  approver: Account,
  at: Int,
  accepts: ListSize,
  gives_revision: Bool,
  gives_version: Bool,
) {
  chosen = @proposals[at]
  terms = giving(
    revision: if gives_revision { chosen.revision } else { none },
    services_version: if gives_version { @list.version } else { none },
    accept_outage: model_services[..accepts],
  )
  reply = approve(approver.client, chosen.path, terms)
  if chosen.status == "approved" {
    expect is_refused(reply, 409, "already_approved")
  } else if chosen.author == approver.name {
    expect is_refused(reply, 403, "own_proposal")
  } else if chosen.status == "stale" {
    expect is_refused(reply, 409, "stale")
  } else if chosen.has_later_list and not gives_version {
    expect is_refused(reply, 409, "services_changed")
  } else if accepts < chosen.services_lost() {
    expect is_outage(reply, model_services[accepts])
  } else if chosen.revision > 1 and not gives_revision {
    expect is_refused(reply, 409, "proposal_changed")
  } else {
    expect reply.status() == 200
    @apply(at)
  }
}

fn Model.apply(edit self, at: Int) {
  @rp = @proposals[at].new_rp
  for edit other in @proposals {
    if other.status == "open" { other.status = "stale" }
  }

  @proposals[at].status = "approved"
}

fn Model.put_list(edit self, author: Account, size: ListSize) {
  listed = model_services[..size].reversed().map(name => service(name, ["239.0.0.1"]))
  expect put_services(author.client, @list.version, listed).status() == 200
  @list = ModelList { version: @list.version + 1, author: author.name, size }
  for edit proposal in @proposals {
    if proposal.status != "approved" { proposal.list = @list }
    proposal.has_later_list = true
  }
}

fn Model.replace_account(edit self, engineer: Engineer) {
  admin = signed_in("admin")
  edit account = @accounts[Int(engineer)]
  expect disable(admin, account.name).status() == 204
  for edit proposal in @proposals {
    if proposal.author == account.name and proposal.status != "approved" {
      proposal.status = "stale"
    }
  }

  account.name.add("2")
  account.client = add_engineer(admin, account.name)
}

// ## What the server shows

fn expect_candidates_shown(client: TestClient, model: Model) {
  current = client.get("/candidates")
  approvals = model.proposals.count(proposal => proposal.status == "approved")
  expect current.int_at("version") == approvals
  expect model.rp == "none" or current.text_at("candidate_set.candidates.0.address") == model.rp
}

fn expect_impact_shown(client: TestClient, id: Int, proposal: ModelProposal) {
  ModelProposal { old_rp, new_rp, list, .. } = proposal
  moved = model_services[..if old_rp == new_rp { 0 } else { list.size }]
  impact = client.get("{proposal.path}/impact")
  if list.size == 0 {
    expect is_refused(impact, 409, "no_services")
  } else {
    expect impact.int_at("services_version") == list.version
    expect impact.text_at("changed_by") == list.author
    lost = min(proposal.services_lost(), 1)
    expect impact.int_at("unlisted_lost") == lost * ((1 << 28) - 1)
    expect impact.json_at("services")
      == "[{moved.map(name => affected(name, "NOC", 1, 1, lost)).join(",")}]"
  }

  if proposal.status == "stale" {
    expect_no_stale_file(client.get("{proposal.path}/impact.csv"))
  } else if list.size == 0 {
    expect_no_impact(client, proposal.path)
  } else {
    rows = moved.map(name => "{name},NOC,239.0.0.1,239.0.0.1,{old_rp},{new_rp}")
    expect_impact_file(client, id, rows.map(row => row[..]), proposal.revision)
  }

  if proposal.status == "approved" {
    expect client.get(proposal.path).int_at("accepted_outage.size") == proposal.services_lost()
  }
}

fn json_of_rp(rp: Str) -> Text {
  if rp == "none" { "null" } else { json.quote(rp) }
}

// `files` has each `moves.csv` that has been downloaded, by its name.
fn expect_shown(client: TestClient, proposals: [ModelProposal], edit files: Map<Text, Text>) {
  listed = client.get("/proposals")
  expect listed.int_at("items.size") == proposals.size
  for age, proposal in proposals.reversed() {
    expect listed.text_at("items.{age}.status") == proposal.status
    expect listed.int_at("items.{age}.revision") == proposal.revision
    shown = client.get(proposal.path)
    expect shown.text_at("status") == proposal.status
    expect shown.int_at("revision") == proposal.revision

    (old_rp, new_rp) = (proposal.old_rp, proposal.new_rp)
    row = if old_rp == new_rp { "" } else { "224.0.0.0,239.255.255.255,{old_rp},{new_rp}\r\n" }
    file = client.get("{proposal.path}/moves.csv")
    if proposal.status == "stale" {
      expect_no_stale_file(file)
    } else {
      expect_file(file, file_name(proposals.size - age, proposal.revision, "moves.csv"), row)
      earliest = files.get_or_insert(file.header("content-disposition"), file.body)
      expect file.body == earliest
    }

    preview = client.get("{proposal.path}/preview")
    expect preview.int_at("moves.size") == if old_rp == new_rp { 0 } else { 1 }
    expect old_rp == new_rp or preview.json_at("moves.0.new_rp") == json_of_rp(new_rp)
    expect old_rp == new_rp or preview.json_at("moves.0.old_rp") == json_of_rp(old_rp)
    expect_impact_shown(client, proposals.size - age, proposal)
  }
}

// ## Comparisons

fn compare_with_model(actions: [Action]) {
  with_server(() => {
    (ann, bo) = two_engineers()
    accounts: List<Account> = [
      Account { name: "ann", client: ann },
      Account { name: "bo", client: bo },
    ]
    var model = Model { accounts }, files = Map<Text, Text>()
    for action in actions {
      model.act(action)
      expect_candidates_shown(model.accounts[0].client, model)
      expect_shown(model.accounts[1].client, model.proposals, edit files)
    }
  })
}

// Unless it's told otherwise, this approves the newest proposal with no terms.
fn approval(
  by: Engineer,
  age: u8 = 0,
  accepts: ListSize = 0,
  gives_revision: Bool = false,
  gives_version: Bool = false,
) -> Action {
  :approve(by, age, accepts, gives_revision, gives_version)
}

test "each proposal keeps its own moves, and its status says what an approval does" (
  actions: Actions,
) {
  set_time_limit(5m)
  compare_with_model(actions)
}

// Few of the generated runs get as far as an outage.
test "the model agrees about an outage whose list grows" {
  compare_with_model([
    :draft(by: :ann, host: 1),
    approval(by: :bo),
    :draft(by: :ann, host: none),
    :put_list(by: :bo, size: 1),
    approval(by: :bo, gives_version: true),
    :put_list(by: :ann, size: 2),
    approval(by: :bo, accepts: 1, gives_version: true),
    approval(by: :bo, accepts: 2),
    approval(by: :bo, accepts: 2, gives_version: true),
    :put_list(by: :bo, size: 0),
    :crash,
  ])
}

test "the model agrees about a proposal that's corrected into an outage" {
  compare_with_model([
    :draft(by: :ann, host: 1),
    :draft(by: :bo, host: 2),
    approval(by: :bo, age: 1, gives_revision: true),
    :correct(by: :bo, age: 0, host: 3),
    :put_list(by: :bo, size: 1),
    :draft(by: :ann, host: 2),
    :correct(by: :bo, age: 0, host: 3),
    :correct(by: :ann, age: 0, host: none),
    approval(by: :bo, gives_revision: true),
    approval(by: :bo, accepts: 1),
    approval(by: :bo, accepts: 1, gives_revision: true),
    :correct(by: :ann, age: 0, host: 3),
  ])
}

test "the model agrees about an engineer whose account is replaced" {
  compare_with_model([
    :put_list(by: :ann, size: 1),
    :draft(by: :ann, host: 1),
    approval(by: :bo),
    :draft(by: :ann, host: 2),
    :draft(by: :bo, host: 3),
    :replace_account(of: :ann),
    approval(by: :ann, age: 1),
    :correct(by: :ann, age: 1, host: 3),
    :crash,
    approval(by: :ann),
  ])
}
