// The rules that every write keeps.
part of desk

// Makes a write. These claims hold for every kind, including any that's added later.
fn keep_rules(edit desk: Desk, who: Str, write: Write) {
  // ### A proposal, from its draft to its end

  // A new proposal is by whoever drafts it, is against the current set and list, and isn't yet
  // approved.
  claim if succeeds and (old desk).proposal is none and desk.proposal is some(drafted) {
    drafted.author_id == who
      and drafted.is_against(desk.current)
      and drafted.services_version_at_draft == (old desk).listing.services_version
      and drafted.revision == 1
      and drafted.approver_id is none
  }

  // The changes that an approver reads are all that a proposal does, in any revision.
  claim if succeeds and desk.proposal is some(now) {
    if (old desk).proposal is none or is_correction(old desk, desk) {
      changes.is_outcome(now.after.value, now.before.value, now.changes.value.value)
    }
  }

  // A proposal is never removed, and only edited under a new revision, so a revision's preview
  // stays true. An approval keeps the list of services as it is then.
  claim if succeeds and (old desk).proposal is some(was) {
    desk.proposal is some(now)
      and now
        == if is_approval(old desk, desk) {
          Proposal {
            ..was,
            approver_id: now.approver_id,
            approved_at: now.approved_at,
            reviewed_revision: now.reviewed_revision,
            reviewed_services_version: now.reviewed_services_version,
            listing: (old desk).listing,
            accepted_outage: now.accepted_outage,
          }
        } else if is_correction(old desk, desk) {
          Proposal {
            ..was,
            title: now.title,
            changes: now.changes,
            after: now.after,
            revision: was.revision + 1,
          }
        } else {
          was
        }
  }

  // Only its author corrects a proposal, and only while it's open.
  claim if succeeds and is_correction(old desk, desk) and (old desk).proposal is some(was) {
    was.author_id == who and was.approver_id is none and was.base_version == desk.current.version
  }

  // An approved proposal never changes.
  claim if succeeds and (old desk).proposal is some(was) and was.approver_id is not none {
    desk.proposal == was
  }

  // Once an engineer is disabled, no proposal of theirs is approved, or changed in any other way.
  claim if succeeds and (old desk).author_is_disabled and (old desk).proposal is some(was) {
    desk.proposal == was and desk.current == (old desk).current
  }

  // ### An approval, in the order that it's checked

  // The set changes only by an approval, and an approval applies just what was previewed.
  claim if succeeds {
    if is_approval(old desk, desk) {
      is_sound_approval(old desk, desk, who)
    } else {
      desk.current == (old desk).current
    }
  }

  // No approval goes by a list that was put after the draft, unless the approver gave its version.
  claim if succeeds and is_approval(old desk, desk) and desk.proposal is some(approved) {
    write is :approve(terms, _)
      and desk.listing == (old desk).listing
      and terms.fit(approved, desk.listing)
  }

  // No approval takes the last RP from a group in use unless the approver named each of its
  // services, going by the list that's locked with it.
  claim if succeeds and is_approval(old desk, desk) and desk.proposal is some(approved) {
    write is :approve(terms, _) and every service in desk.listing.services.value.value {
      if impact.loses_rp(
        service,
        (old desk).current.candidate_set.value,
        desk.current.candidate_set.value,
      ) {
        terms.accept_outage.has(service.name) and approved.accepted_outage.value.has(service.name)
      }
    }
  }

  // Nobody approves a revision other than the one that they reviewed.
  claim if succeeds and is_approval(old desk, desk) and (old desk).proposal is some(was) {
    write is :approve(terms, _) and terms.are_for(was)
  }

  // An approval records the revision and the version just as the approver gave them.
  claim if succeeds and is_approval(old desk, desk) and desk.proposal is some(approved) {
    write is :approve(terms, _)
      and approved.reviewed_revision == terms.revision
      and approved.reviewed_services_version == terms.services_version
  }

  // ### The list of services

  // The list never changes without a new version, which says who made it.
  claim if succeeds and desk.listing != (old desk).listing {
    desk.listing.services_version == (old desk).listing.services_version + 1
      and desk.listing.services_author_id == who
  }

  // No new list can put a formula in a spreadsheet that splits its cells on semicolons.
  claim if succeeds and desk.listing != (old desk).listing {
    every service in desk.listing.services.value.value {
      not services.hides_formula(service.name) and not services.hides_formula(service.owner)
    }
  }

  match write {
    :replace_services(version, wanted) => desk.replace_services(who, version, wanted)
    :draft(title, wanted) => desk.draft(who, title, wanted)
    :correct(title, wanted) => desk.correct(who, title, wanted)
    :approve(terms, now) => desk.approve(who, terms, now)
  }
}

spec fn is_correction(was: Desk, now: Desk) -> Bool {
  was.proposal is some(earlier)
    and now.proposal is some(later)
    and later.revision != earlier.revision
}

spec fn is_approval(was: Desk, now: Desk) -> Bool {
  was.proposal is some(waiting)
    and waiting.approver_id is none
    and now.proposal is some(approved)
    and approved.approver_id is not none
}

spec fn is_sound_approval(was: Desk, now: Desk, who: Str) -> Bool {
  proposal = now.proposal else return false
  by_second_engineer = proposal.approver_id is some(id) and id == who and proposal.author_id != who
  set_was_as_previewed =
    was.current.candidate_set == proposal.before and was.current.version == proposal.base_version
  set_is_as_proposed =
    now.current.candidate_set == proposal.after and now.current.version == was.current.version + 1
  by_second_engineer and set_was_as_previewed and set_is_as_proposed
}
