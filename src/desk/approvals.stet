// Approving a proposal, and what an approver has to give.
part of desk

// A preview and an impact both begin with these fields, which say what was compared. `revision` is
// left out for the first, so it's shown just when an approval has to give it.
pub data Basis is Json { base_version: Int, revision: Int? }

pub spec fn Basis.is_of(self, base_version: Int, revision: Int) -> Bool {
  @base_version == base_version and @revision == if revision == 1 { none } else { some(revision) }
}

pub fn Basis.of(base_version: Int, revision: Int) -> Basis {
  claim result.is_of(base_version, revision)

  Basis { base_version, revision: if revision == 1 { none } else { revision } }
}

// What an approver may add. `revision` and `services_version` are those of the proposal and the
// list that they reviewed, and `accept_outage` names the services that may lose an RP.
pub data Terms is Json {
  revision: Int? = none,
  services_version: Int? = none,
  accept_outage: List<Text> = [],
}

// An approver who gives no revision can only be taken to have seen the first.
spec fn Terms.are_for(self, proposal: Proposal) -> Bool {
  @revision == proposal.revision or (@revision is none and proposal.revision == 1)
}

// One who gives no version can only be taken to have seen the list that it was drafted under.
spec fn Terms.fit(self, proposal: Proposal, listing: Listing) -> Bool {
  @services_version == listing.services_version
    or (@services_version is none
      and proposal.services_version_at_draft == listing.services_version)
}

// They name each service that the proposal takes a last RP from.
spec fn Terms.accept(self, proposal: Proposal, listing: Listing) -> Bool {
  every service in listing.services.value.value {
    if impact.loses_rp(service, proposal.before.value, proposal.after.value) {
      @accept_outage.has(service.name)
    }
  }
}

// Applies the proposal, and returns the new current set.
pub fn approve(edit tx: Tx, approver: SignedIn<Text>, id: Int, terms: Terms) -> Current {
  saved = update(edit tx, approver, id, :approve(terms, Clock.now()))
  lock_author(edit tx, id)
  saved.current
}

// Fails if the approval would be refused whatever its terms.
pub fn check_approver(edit tx: Tx, approver: SignedIn<Text>, id: Int) {
  proposal = find_proposal(edit tx, approver, id)
  current_set = row.required(tx.one<Current>("select * from {current(approver)}"))
  proposal.check_approver(approver.id, standing_of(edit tx, approver, id), current_set)
}

fn Desk.approve(edit self, approver_id: Str, terms: Terms, now: Moment) {
  // Nothing else stands in the way of an approval, and one that succeeds is recorded.
  claim succeeds
    == (old @proposal is some(waiting)
      and waiting.approver_id is none
      and waiting.author_id != approver_id
      and not old @author_is_disabled
      and waiting.is_against(old @current)
      and terms.fit(waiting, old @listing)
      and terms.accept(waiting, old @listing)
      and terms.are_for(waiting))
  claim if succeeds {
    @proposal is some(approved) and approved.approver_id is not none
  }

  // It records just the services that lost an RP, whatever else the approver named.
  claim if succeeds and @proposal is some(approved) {
    every name in approved.accepted_outage.value {
      any service in @listing.services.value.value {
        service.name == name
          and impact.loses_rp(service, approved.before.value, approved.after.value)
      }
    }
  }

  // A proposal's status says how a second engineer's approval ends. The database sees to it that
  // the set never changes without its version.
  claim if old @proposal is some(waiting) and waiting.author_id != approver_id {
    match waiting.standing(old @current, old @author_is_disabled).status() {
      :open => waiting.before != (old @current).candidate_set
        or if not terms.fit(waiting, old @listing) {
          fails error.Error { code: "services_changed", .. }
        } else if not terms.accept(waiting, old @listing) {
          fails error.Error { code: "outage", .. }
        } else if not terms.are_for(waiting) {
          fails error.Error { code: "proposal_changed", .. }
        } else {
          succeeds
        }
      :approved => fails error.Error { code: "already_approved", .. }
      :stale => fails error.Error { code: "stale", .. }
    }
  }

  edit proposal = @proposal else fail error.not_found()
  proposal.check_approver(approver_id, proposal.standing(@current, @author_is_disabled), @current)

  reviewed_version = terms.services_version else proposal.services_version_at_draft
  if reviewed_version != @listing.services_version { fail refusals.unreviewed_list() }

  outage = impact.outage(proposal.before.value, proposal.after.value, @listing.services.value.value)
  accepted = Set.of(terms.accept_outage)
  if outage.first_where(name => not accepted.has(name)) is some(missing) {
    fail refusals.outage(missing)
  }

  if (terms.revision else 1) != proposal.revision { fail refusals.proposal_changed() }

  proposal.approver_id = approver_id
  proposal.approved_at = now
  proposal.reviewed_revision = terms.revision
  proposal.reviewed_services_version = terms.services_version
  proposal.listing = @listing
  proposal.accepted_outage = AsText(outage)
  @current = Current { version: @current.version + 1, candidate_set: proposal.after }
}

fn Proposal.check_approver(self, approver_id: Str, standing: Standing, current_set: Current) {
  if standing.status() is :approved { fail refusals.already_approved() }
  if @author_id == approver_id { fail refusals.own_proposal() }
  standing.refuse_if_stale()
  if @before != current_set.candidate_set { fail refusals.stale() }
}
