// Finds the groups whose RP differs between two candidate sets.
//
// Where candidates tie on priority, the hash shares their groups out in small blocks, so one change
// can make tens of millions of moves. They're therefore found a page at a time.
import ./ipv4 { Address, Group }
import ./selection { CandidateSet, MaskLength, winner }

// The groups from `first` to `last`, which all have the same old RP and the same new one.
pub data Move { first: Group, last: Group, old_rp: Address?, new_rp: Address? }

// `next` is the first group that hasn't been looked at, or none if they all have.
pub data Page { moves: List<Move>, next: Group? }

type Positive = Int where it >= 1

// A unit of work is about one hash, or one look at a candidate's range. A page that runs out of
// work ends early, and may even be empty.
pub data Limits { moves: Positive, work: Positive = 10_000_000 }

// ## What a page has to say

spec fn is_accurate(move: Move, before: CandidateSet, after: CandidateSet) -> Bool {
  move.first <= move.last and every group: Group {
    if move.first <= group <= move.last {
      before.select(group) == move.old_rp and after.select(group) == move.new_rp
    }
  }
}

spec fn is_listed(group: Group, moves: [Move]) -> Bool {
  any move in moves { move.first <= group <= move.last }
}

// Every group in `from..upto` that moves is listed once, in order, with its true old and new RP.
// No other group is listed.
spec fn lists_exactly(
  moves: [Move],
  before: CandidateSet,
  after: CandidateSet,
  from: Int,
  upto: Int,
) -> Bool {
  every move in moves {
    from <= move.first
      and move.last < upto
      and move.old_rp != move.new_rp
      and is_accurate(move, before, after)
  }
    and every at in 1..moves.size { moves[at - 1].last < moves[at].first }
    and every group: Group {
      if from <= group < upto and before.select(group) != after.select(group) {
        is_listed(group, moves)
      }
    }
}

// The page is exact for the groups from `first` up to its `next`, which is further on, or else for
// all of them up to `last`.
pub spec fn Page.is_exact(
  self,
  before: CandidateSet,
  after: CandidateSet,
  first: Int,
  last: Int,
) -> Bool {
  if @next is some(next) {
    first < next <= last and lists_exactly(@moves, before, after, first, next)
  } else {
    lists_exactly(@moves, before, after, first, last + 1)
  }
}

// A page that starts at the `next` of the one before makes one exact page with it. So however many
// are joined in that way, no group is lost or repeated at a seam.
pub proof fn pages_join(
  earlier: Page,
  later: Page,
  joined: Page,
  before: CandidateSet,
  after: CandidateSet,
  first: Group,
  last: Group,
) {
  require earlier.is_exact(before, after, first, last)
  require earlier.next is some(seam) and later.is_exact(before, after, seam, last)
  require joined.moves == earlier.moves + later.moves and joined.next == later.next
  claim joined.is_exact(before, after, first, last)
}

// ## Finding them

// Returns the first page of moves among the groups from `first` to `last`. Neighbors that make the
// same move are joined.
pub fn find(
  before: CandidateSet,
  after: CandidateSet,
  first: Group,
  last: Group,
  limits: Limits,
) -> Page {
  require first <= last
  claim result.is_exact(before, after, first, last)

  range_count = count_ranges(before) + count_ranges(after)
  var moves = List<Move>(), at: u32 = first, work = 0
  var span = Span.starting_at(before, after, first, last)
  while at <= last {
    invariant span.first <= at <= span.last + 1 and first <= span.first and span.last <= last
    invariant span.is_of(before, after)
    invariant lists_exactly(moves, before, after, first, at)

    if work >= limits.work { return Page { moves, next: at } }
    if at > span.last {
      span = Span.starting_at(before, after, at, last)
      work += range_count
    }

    if span.is_unchanged {
      at = span.last + 1
      continue
    }

    block = span.block_at(at)
    work += span.was.contenders.size + span.now.contenders.size
    if block.old_rp != block.new_rp {
      if moves.last() is some(previous) and previous.is_continued_by(block) {
        moves[moves.size - 1].last = block.last
      } else if moves.size < limits.moves {
        moves.push(block)
      } else {
        return Page { moves, next: at }
      }
    }

    at = block.last + 1
  }

  Page { moves, next: none }
}

fn count_ranges(set: CandidateSet) -> Int { set.candidates.sum(candidate => candidate.ranges.size) }

pub fn Move.is_continued_by(self, next: Move) -> Bool {
  @last + 1 == next.first and @old_rp == next.old_rp and @new_rp == next.new_rp
}

// The candidates that the hash chooses among.
data Contest { contenders: List<Address>, mask_length: MaskLength }

fn Contest.winner(self, group: Group) -> Address? { winner(@contenders, group, @mask_length) }

// Returns a group up to which the winner is sure to be the same as `group`'s.
fn Contest.same_winner_until(self, group: Group) -> u32 {
  claim result >= group
  claim every other: Group {
    if group <= other <= result { @winner(other) == @winner(group) }
  }

  if @contenders.size <= 1 { u32.max_value() } else { selection.end_of_block(group, @mask_length) }
}

// Whether the two are sure to have the same winners. The contenders' order plays no part.
fn Contest.is_same_as(self, other: Contest) -> Bool {
  claim every group: Group {
    if result { @winner(group) == other.winner(group) }
  }

  @contenders.all(address => other.contenders.has(address))
    and other.contenders.all(address => @contenders.has(address))
    and (@mask_length == other.mask_length or @contenders.size <= 1)
}

// A run of groups in which no candidate's range begins or ends.
data Span { first: Group, last: Group, was: Contest, now: Contest, is_unchanged: Bool }

spec fn Span.is_of(self, before: CandidateSet, after: CandidateSet) -> Bool {
  every group: Group {
    if @first <= group <= @last {
      before.select(group) == @was.winner(group)
        and after.select(group) == @now.winner(group)
        and if @is_unchanged { before.select(group) == after.select(group) }
    }
  }
}

fn Span.starting_at(before: CandidateSet, after: CandidateSet, first: Group, limit: Group) -> Span {
  require first <= limit
  claim result.first == first and first <= result.last <= limit and result.is_of(before, after)

  last = min(limit, min(before.same_contenders_until(first), after.same_contenders_until(first)))
  was = Contest { contenders: before.contenders(first), mask_length: before.hash_mask_length }
  now = Contest { contenders: after.contenders(first), mask_length: after.hash_mask_length }
  Span { first, last, was, now, is_unchanged: was.is_same_as(now) }
}

// Returns a run of groups, starting at `first`, whose old RPs are the same, as are their new ones.
fn Span.block_at(self, first: Group) -> Move {
  require first <= @last
  claim result.first == first and first <= result.last <= @last
  claim every group: Group {
    if first <= group <= result.last {
      @was.winner(group) == result.old_rp and @now.winner(group) == result.new_rp
    }
  }

  last = min(@last, min(@was.same_winner_until(first), @now.same_winner_until(first)))
  Move { first, last, old_rp: @was.winner(first), new_rp: @now.winner(first) }
}
