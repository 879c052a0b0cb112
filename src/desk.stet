// The current candidate set, the list of services and the proposals. Other modules can read them,
// but every write goes through `update`, which locks the rows and has `keep_rules` change them.
import error
import json { AsText, Json }
import sql { Row }
import server/db { Tx }
import server/db_group
import server/http { SignedIn }
import server/members { NewMember }
import server/row
import server/tables
import ./changes { Change }
import ./impact
import ./refusals
import ./selection { CandidateSet }
import ./services { Service }

part desk/rows, desk/status, desk/accounts
part desk/lists, desk/drafts, desk/approvals
part desk/rules

// The current set and the list of services, locked together with one proposal or none.
// `author_is_disabled` is about that proposal's author, and is only read.
pub data Desk { current: Current, listing: Listing, proposal: Proposal?, author_is_disabled: Bool }

// Everything that can be done to the desk.
type Write =
  | replace_services(version: Int, wanted: [Service])
  | draft(title: Str, wanted: [Change])
  | correct(title: Str, wanted: [Change])
  | approve(terms: read Terms, now: Moment)

// Locks and loads the current set, the list of services and any proposal `id`, and saves what
// `write` does to them.
fn update(edit tx: Tx, caller: SignedIn<Text>, id: Int?, write: Write) -> Desk {
  author_is_disabled = id is some(wanted)
    and standings(edit tx, caller, [wanted]).any((_, standing) => standing.author_is_disabled)
  (_, saved) = db_group.update_several(
    edit tx,
    Desk.without_rows(author_is_disabled),
    (desk, groups) => {
      groups.add(db_group.key([]), edit desk.current, current_table, is_always_valid)
      groups.add(db_group.key([]), edit desk.listing, listing_table, is_always_valid)
      if id is some(key) {
        groups.add(db_group.key(["{key}"]), edit desk.proposal, proposal_table, is_always_valid)
      }
    },
    desk => keep_rules(edit desk, caller.id, write),
  )
  saved
}

// db_group needs a value to load the rows into. It replaces this set and list or else fails, so no
// write sees them.
fn Desk.without_rows(author_is_disabled: Bool) -> Desk {
  Desk {
    current: Current { version: 0, candidate_set: AsText(CandidateSet.empty()) },
    listing: Listing {},
    proposal: none,
    author_is_disabled,
  }
}

// db_group asks for a test of each group by itself, to run before it's saved. The desk's rules span
// the groups, and are proved of `keep_rules`, so there's nothing to test.
fn is_always_valid<Group>(_: Group) -> Bool { true }

fn current_table(edit stored: Current, edit group: db_group.Tables) {
  group.required_row("current_set", edit stored)
}

fn listing_table(edit stored: Listing, edit group: db_group.Tables) {
  group.required_row("current_services", edit stored)
}

fn proposal_table(edit stored: Proposal?, edit group: db_group.Tables) {
  group.row("proposal (id)", edit stored)
}
