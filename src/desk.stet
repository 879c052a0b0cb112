// The current candidate set, the list of services and the proposals, as they're stored. Other
// modules can read them, but every write goes through `update`, where the rules are proved.
import error
import json { AsText, Json }
import sql { Row }
import server/db { Tx }
import server/db_group
import server/http { SignedIn }
import server/members { NewMember }
import server/row
import server/tables
import ./changes { Change }
import ./impact
import ./refusals
import ./selection { CandidateSet }
import ./services { Service }

part desk/rules
part desk/accounts
part desk/approvals
part desk/drafts
part desk/lists

// `version` counts the proposals that have been applied.
pub data Current is Json, Row { version: Int, candidate_set: AsText<CandidateSet> }

pub type ChangeList = distinct List<Change>
pub ChangeList is Json { is_saved = true }

// The changes are stored as JSON, and are read back as they were.
pub proof fn changes_read_back(list: ChangeList) {
  claim json.try_decode<ChangeList>(json.encode(list)) == list
}

pub type ServiceList = distinct List<Service>
pub ServiceList is Json { is_saved = true }

// The list is stored as JSON, and is read back as it was.
pub proof fn services_read_back(list: ServiceList) {
  claim json.try_decode<ServiceList>(json.encode(list)) == list
}

// One version of the list of services. Version 0 is empty, and has no author.
pub data Listing is Row {
  services_version: Int = 0,
  services_author_id: Text? = none,
  services: AsText<ServiceList> = AsText(ServiceList([])),
}

// A proposal keeps the whole set that it was drafted on, and the set that it would leave. Its
// preview compares those two, so it reads the same before and after the approval.
pub data Proposal is Row {
  title: Text,
  author_id: Text,
  changes: AsText<ChangeList>,
  base_version: Int,
  before: AsText<CandidateSet>,
  after: AsText<CandidateSet>,
  services_version_at_draft: Int,
  revision: Int = 1,
  approver_id: Text? = none,
  approved_at: Moment? = none,

  // Any revision and version that the approver gave. The desk never reads these back. They're
  // stored for Postgres's own checks, `approval_is_of_revision` and `approval_is_of_reviewed_list`,
  // which hold an older copy of the server to the same rules.
  reviewed_revision: Int? = none,
  reviewed_services_version: Int? = none,

  // These are empty until the approval. They're the list as it was then, and the names of its
  // services that lost an RP.
  listing: Listing = Listing {},
  accepted_outage: AsText<List<Text>> = AsText([]),
}

spec fn Proposal.is_against(self, set: Current) -> Bool {
  @base_version == set.version and @before == set.candidate_set
}

// A stale proposal is one that can no longer be approved, because another was approved first or
// its author is disabled.
pub type Status = open | approved | stale
pub Status is Json

// The facts that a proposal's status goes by.
pub data Standing is Row {
  approver_id: Text?,
  base_version: Int,
  current_version: Int,
  author_is_disabled: Bool,
}

// Its moves never happened, and never can.
pub spec fn Standing.is_stale(self) -> Bool {
  @approver_id is none and (@base_version != @current_version or @author_is_disabled)
}

// What's shown, approved and downloaded goes by this. Comparing versions means that a proposal
// stays stale if the set changes and then changes back.
pub fn Standing.status(self) -> Status {
  // Nobody is told that a change was applied when it wasn't, or that it wasn't when it was.
  claim (result is :approved) == (@approver_id is not none)

  // Nothing of a disabled engineer's is shown as open.
  claim if @author_is_disabled { result is not :open }

  claim (result is :stale) == @is_stale()

  if @approver_id is not none { return :approved }
  if @base_version == @current_version and not @author_is_disabled { :open } else { :stale }
}

pub fn Standing.refuse_if_stale(self) {
  if @status() is :stale { fail refusals.stale() }
}

// ## Reading
// Every engineer sees everything.

Current is tables.Shared { name = "current_set" }
Listing is tables.Shared { name = "current_services" }
Proposal is tables.Shared { name = "proposal" }

pub fn current(_: SignedIn<Text>) -> sql.Rows<Current> { Current.rows().read_only() }

pub fn listing(_: SignedIn<Text>) -> sql.Rows<Listing> { Listing.rows().read_only() }

pub fn proposals(_: SignedIn<Text>) -> sql.Rows<Proposal> { Proposal.rows().read_only() }

// Fails with 404 if there's no such proposal.
pub fn find_proposal(edit tx: Tx, engineer: SignedIn<Text>, id: Int) -> Proposal {
  error.found(tx.one<Proposal>("select * from {proposals(engineer)} where id = {id}"))
}

data FoundStanding is Row { id: Int, standing: Standing }

// Returns the standing of each of these proposals that exists, by its id. The statement is
// unchecked because no other kind can read whether an account is disabled.
pub fn standings(edit tx: Tx, _: SignedIn<Text>, ids: [Int]) -> Map<Int, Standing> {
  found = tx.all<FoundStanding>(db.unchecked("""
    select proposal.id, approver_id, base_version,
      (select version from current_set) as current_version, author.disabled as author_is_disabled
    from proposal join st_member author on author.id = proposal.author_id
    where proposal.id = any({ids})
    """))
  Map.of(found, proposal => (proposal.id, proposal.standing))
}

// Fails with 404 if there's no such proposal.
pub fn standing_of(edit tx: Tx, engineer: SignedIn<Text>, id: Int) -> Standing {
  error.found(standings(edit tx, engineer, [id]).get(id))
}

// ## Writing

// The current set and the list of services, locked together with one proposal or none.
// `author_is_disabled` is about that proposal's author, and is only read.
pub data Desk { current: Current, listing: Listing, proposal: Proposal?, author_is_disabled: Bool }

// A write goes by the rows that it has locked, and not by a query.
fn Proposal.standing(self, current_set: Current, author_is_disabled: Bool) -> Standing {
  Standing {
    approver_id: @approver_id,
    base_version: @base_version,
    current_version: current_set.version,
    author_is_disabled,
  }
}

// Everything that can be done to the desk.
type Write =
  | replace_services(version: Int, wanted: [Service])
  | draft(title: Str, wanted: [Change])
  | correct(title: Str, wanted: [Change])
  | approve(terms: read Terms, now: Moment)

// Locks and loads the current set, the list of services and any proposal `id`, and saves what
// `write` does to them.
fn update(edit tx: Tx, caller: SignedIn<Text>, id: Int?, write: Write) -> Desk {
  author_is_disabled = id is some(wanted)
    and standings(edit tx, caller, [wanted]).any((_, standing) => standing.author_is_disabled)
  (_, saved) = db_group.update_several(
    edit tx,
    Desk.without_rows(author_is_disabled),
    (desk, groups) => {
      groups.add(db_group.key([]), edit desk.current, current_table, is_always_valid)
      groups.add(db_group.key([]), edit desk.listing, listing_table, is_always_valid)
      if id is some(key) {
        groups.add(db_group.key(["{key}"]), edit desk.proposal, proposal_table, is_always_valid)
      }
    },
    desk => keep_rules(edit desk, caller.id, write),
  )
  saved
}

// db_group needs a value to load the rows into. It replaces this set and list or else fails, so no
// write sees them.
fn Desk.without_rows(author_is_disabled: Bool) -> Desk {
  Desk {
    current: Current { version: 0, candidate_set: AsText(CandidateSet.empty()) },
    listing: Listing {},
    proposal: none,
    author_is_disabled,
  }
}

// db_group asks for a test of each group by itself, to run before it's saved. The desk's rules span
// the groups, and are proved of `keep_rules`, so there's nothing to test.
fn is_always_valid<Group>(_: Group) -> Bool { true }

fn current_table(edit stored: Current, edit group: db_group.Tables) {
  group.required_row("current_set", edit stored)
}

fn listing_table(edit stored: Listing, edit group: db_group.Tables) {
  group.required_row("current_services", edit stored)
}

fn proposal_table(edit stored: Proposal?, edit group: db_group.Tables) {
  group.row("proposal (id)", edit stored)
}
