// The current candidate set and the proposals, as they're stored. Other modules can read them, but
// every write goes through `update`, where the rules are proved.
import error
import json { AsText, Json }
import sql { Row }
import server/db { Tx }
import server/db_group
import server/http { SignedIn }
import server/tables
import ./changes { Change }
import ./selection { CandidateSet }

// `version` counts the proposals that have been applied.
pub data Current is Json, Row { version: Int, candidate_set: AsText<CandidateSet> }

pub type ChangeList = distinct List<Change>
pub ChangeList is Json { is_saved = true }

// A proposal keeps the whole set that it was drafted on, and the set that it would leave. Its
// preview compares those two, so it reads the same before and after the approval.
pub data Proposal is Row {
  title: Text,
  author_id: Text,
  changes: AsText<ChangeList>,
  base_version: Int,
  before: AsText<CandidateSet>,
  after: AsText<CandidateSet>,
}

// ## Reading
// Every engineer sees everything.

Current is tables.Shared { name = "current_set" }
Proposal is tables.Shared { name = "proposal" }

pub fn current(_: SignedIn<Text>) -> sql.Rows<Current> { Current.rows().read_only() }

pub fn proposals(_: SignedIn<Text>) -> sql.Rows<Proposal> { Proposal.rows().read_only() }

// ## Writing

// One proposal, locked together with the current set.
pub data Desk { current: Current, proposal: Proposal? }

// Returns the new proposal's id.
pub fn draft(edit tx: Tx, author: SignedIn<Text>, title: Str, wanted: [Change]) -> Int {
  id = db_group.next_id(edit tx, "proposal (id)")
  _ = update(edit tx, author, id, (desk, who) => desk.draft(who, title, wanted))
  id
}

fn Desk.draft(edit self, author_id: Str, title: Str, wanted: [Change]) {
  if @proposal is not none { panic("a new id already has a proposal") }

  before = @current.candidate_set.value
  after = changes.applied_to(before, wanted) catch refusal {
    fail error.with_field(
      error.bad_request(refusal.problem.message),
      "changes[{refusal.index}].address",
    )
  }

  @proposal = Proposal {
    title,
    author_id,
    changes: AsText(ChangeList(copy wanted)),
    base_version: @current.version,
    before: AsText(before),
    after: AsText(after),
  }
}

// Locks and loads proposal `id` and the current set, and saves what `change` does to them.
fn update(
  edit tx: Tx,
  caller: SignedIn<Text>,
  id: Int,
  change: pure fn(edit Desk, Str) fails error.Error,
) -> Desk {
  unloaded = Desk {
    current: Current { version: 0, candidate_set: AsText(CandidateSet {}) },
    proposal: none,
  }

  (_, saved) = db_group.update_several(
    edit tx,
    unloaded,
    (desk, groups) => {
      groups.add(db_group.key([]), edit desk.current, current_table, _ => true)
      groups.add(db_group.key(["{id}"]), edit desk.proposal, proposal_table, _ => true)
    },
    desk => keep_rules(edit desk, caller.id, change),
  )
  saved
}

fn current_table(edit stored: Current, edit group: db_group.Tables) {
  group.required_row("current_set", edit stored)
}

fn proposal_table(edit stored: Proposal?, edit group: db_group.Tables) {
  group.row("proposal (id)", edit stored)
}

// These claims are proved for every `change` that the program passes.
fn keep_rules(edit desk: Desk, who: Str, change: pure fn(edit Desk, Str) fails error.Error) {
  // A new proposal is by whoever drafts it, and is against the current set, which it leaves alone.
  claim if succeeds and (old desk).proposal is none and desk.proposal is some(drafted) {
    drafted.author_id == who
      and drafted.base_version == desk.current.version
      and drafted.before == desk.current.candidate_set
      and desk.current == (old desk).current
  }

  change(edit desk, who)
}
