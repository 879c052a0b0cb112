// Drafting a proposal, and correcting it.
part of desk

// Returns the new proposal's id.
pub fn draft(edit tx: Tx, author: SignedIn<Text>, title: Str, wanted: [Change]) -> Int {
  id = db_group.next_id(edit tx, "proposal (id)")
  _ = update(edit tx, author, id, :draft(title, wanted))
  id
}

fn Desk.draft(edit self, author_id: Str, title: Str, wanted: [Change]) {
  // Any changes that can be made are accepted, and are kept as they were sent.
  claim succeeds == changes.can_all_be_made((old @current).candidate_set.value, wanted)
  claim if succeeds {
    @proposal is some(drafted) and drafted.title == title and drafted.changes.value.value == wanted
  }

  if @proposal is not none { panic("a new id already has a proposal") }

  before = @current.candidate_set.value
  after = outcome_of(before, wanted)
  @proposal = Proposal {
    title,
    author_id,
    changes: AsText(ChangeList(copy wanted)),
    base_version: @current.version,
    before: AsText(before),
    after: AsText(after),
    services_version_at_draft: @listing.services_version,
  }
}

fn outcome_of(before: CandidateSet, wanted: [Change]) -> CandidateSet {
  changes.applied_to(before, wanted) catch refusal {
    fail error.with_field(
      error.bad_request(refusal.problem.message),
      "changes[{refusal.index}].address",
    )
  }
}

// Replaces the proposal's title and changes, and returns its new revision.
pub fn correct(edit tx: Tx, author: SignedIn<Text>, id: Int, title: Str, wanted: [Change]) -> Int {
  saved = update(edit tx, author, id, :correct(title, wanted))
  saved.proposal?.revision else panic("it was just corrected")
}

fn Desk.correct(edit self, author_id: Str, title: Str, wanted: [Change]) {
  // It's refused for the first of these reasons that applies, and for no other.
  claim if old @proposal is some(was) {
    if was.approver_id is not none {
      fails error.Error { status: 409, code: "already_approved", .. }
    } else if was.author_id != author_id {
      fails error.Error { status: 403, code: "not_author", .. }
    } else if was.base_version != (old @current).version or old @author_is_disabled {
      fails error.Error { status: 409, code: "stale", .. }
    } else {
      succeeds == changes.can_all_be_made(was.before.value, wanted)
    }
  }

  // It's kept as it was sent, and counts even if nothing differs.
  claim if succeeds {
    old @proposal is some(was)
      and @proposal is some(now)
      and now.title == title
      and now.changes.value.value == wanted
      and now.revision == was.revision + 1
      and now.approver_id is none
  }

  claim @current == old @current and @listing == old @listing

  edit proposal = @proposal else fail error.not_found()
  standing = proposal.standing(@current, @author_is_disabled)
  if standing.status() is :approved { fail refusals.already_approved() }
  if proposal.author_id != author_id { fail refusals.not_author() }
  standing.refuse_if_stale()

  proposal.after = AsText(outcome_of(proposal.before.value, wanted))
  proposal.title = title
  proposal.changes = AsText(ChangeList(copy wanted))
  proposal.revision += 1
}
