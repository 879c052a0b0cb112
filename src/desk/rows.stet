// The stored rows, and how other modules read them.
part of desk

// `version` counts the proposals that have been applied.
pub data Current is Json, Row { version: Int, candidate_set: AsText<CandidateSet> }

pub type ChangeList = distinct List<Change>
pub ChangeList is Json { is_saved = true }

// The changes are stored as JSON, and are read back as they were.
pub proof fn changes_read_back(list: ChangeList) {
  claim json.try_decode<ChangeList>(json.encode(list)) == list
}

pub type ServiceList = distinct List<Service>
pub ServiceList is Json { is_saved = true }

// The list is stored as JSON, and is read back as it was.
pub proof fn services_read_back(list: ServiceList) {
  claim json.try_decode<ServiceList>(json.encode(list)) == list
}

// One version of the list of services. Version 0 is empty, and has no author.
pub data Listing is Row {
  services_version: Int = 0,
  services_author_id: Text? = none,
  services: AsText<ServiceList> = AsText(ServiceList([])),
}

// A proposal keeps the whole set that it was drafted on, and the set that it would leave. Its
// preview compares those two, so it reads the same before and after the approval.
pub data Proposal is Row {
  title: Text,
  author_id: Text,
  changes: AsText<ChangeList>,
  base_version: Int,
  before: AsText<CandidateSet>,
  after: AsText<CandidateSet>,
  services_version_at_draft: Int,
  revision: Int = 1,
  approver_id: Text? = none,
  approved_at: Moment? = none,

  // Any revision and version that the approver gave. The desk never reads these back. They're
  // stored for Postgres's own checks, `approval_is_of_revision` and `approval_is_of_reviewed_list`,
  // which hold an older copy of the server to the same rules.
  reviewed_revision: Int? = none,
  reviewed_services_version: Int? = none,

  // These are empty until the approval. They're the list as it was then, and the names of its
  // services that lost an RP.
  listing: Listing = Listing {},
  accepted_outage: AsText<List<Text>> = AsText([]),
}

spec fn Proposal.is_against(self, set: Current) -> Bool {
  @base_version == set.version and @before == set.candidate_set
}

// ## Reading
// Every engineer sees everything.

Current is tables.Shared { name = "current_set" }
Listing is tables.Shared { name = "current_services" }
Proposal is tables.Shared { name = "proposal" }

pub fn current(_: SignedIn<Text>) -> sql.Rows<Current> { Current.rows().read_only() }

pub fn listing(_: SignedIn<Text>) -> sql.Rows<Listing> { Listing.rows().read_only() }

pub fn proposals(_: SignedIn<Text>) -> sql.Rows<Proposal> { Proposal.rows().read_only() }

// Fails with 404 if there's no such proposal.
pub fn find_proposal(edit tx: Tx, engineer: SignedIn<Text>, id: Int) -> Proposal {
  error.found(tx.one<Proposal>("select * from {proposals(engineer)} where id = {id}"))
}
