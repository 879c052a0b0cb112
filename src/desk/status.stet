// Whether a proposal is open, approved or stale, and the facts that decide it.
part of desk

// A stale proposal is one that can no longer be approved, because another was approved first or
// its author is disabled.
pub type Status = open | approved | stale
pub Status is Json

// The facts that a proposal's status goes by.
pub data Standing is Row {
  approver_id: Text?,
  base_version: Int,
  current_version: Int,
  author_is_disabled: Bool,
}

// Its moves never happened, and never can.
pub spec fn Standing.is_stale(self) -> Bool {
  @approver_id is none and (@base_version != @current_version or @author_is_disabled)
}

// What's shown, approved and downloaded goes by this. Comparing versions means that a proposal
// stays stale if the set changes and then changes back.
pub fn Standing.status(self) -> Status {
  // Nobody is told that a change was applied when it wasn't, or that it wasn't when it was.
  claim (result is :approved) == (@approver_id is not none)

  // Nothing of a disabled engineer's is shown as open.
  claim if @author_is_disabled { result is not :open }

  claim (result is :stale) == @is_stale()

  if @approver_id is not none { return :approved }
  if @base_version == @current_version and not @author_is_disabled { :open } else { :stale }
}

pub fn Standing.refuse_if_stale(self) {
  if @status() is :stale { fail refusals.stale() }
}

data FoundStanding is Row { id: Int, standing: Standing }

// Returns the standing of each of these proposals that exists, by its id. The statement is
// unchecked because no other kind can read whether an account is disabled.
pub fn standings(edit tx: Tx, _: SignedIn<Text>, ids: [Int]) -> Map<Int, Standing> {
  found = tx.all<FoundStanding>(db.unchecked("""
    select proposal.id, approver_id, base_version,
      (select version from current_set) as current_version, author.disabled as author_is_disabled
    from proposal join st_member author on author.id = proposal.author_id
    where proposal.id = any({ids})
    """))
  Map.of(found, proposal => (proposal.id, proposal.standing))
}

// Fails with 404 if there's no such proposal.
pub fn standing_of(edit tx: Tx, engineer: SignedIn<Text>, id: Int) -> Standing {
  error.found(standings(edit tx, engineer, [id]).get(id))
}

// A write goes by the rows that it has locked, and not by a query.
fn Proposal.standing(self, current_set: Current, author_is_disabled: Bool) -> Standing {
  Standing {
    approver_id: @approver_id,
    base_version: @base_version,
    current_version: current_set.version,
    author_is_disabled,
  }
}
