// The changes that a proposal can make to a candidate set.
import error
import json { Json }
import ./ipv4 { Address, Range }
import ./selection { Candidate, CandidateSet, MaskLength }

const max_candidates = 100

type RpAddress = Address where it.is_unicast(), "must be a unicast address"
pub type Ranges = List<Range> where 1 <= it.size <= 100, "must have 1 to 100 ranges"

pub type Change = add(Addition) | update(Update) | remove(Removal) | set_hash_mask(HashMask)
pub Change is Json { tag = :member("action") }

pub data Addition { address: RpAddress, priority: u8, ranges: Ranges }

// A field that's left out keeps its value. `ranges` replaces the candidate's whole list.
pub data Update { address: Address, priority: u8? = none, ranges: Ranges? = none }
  where priority is not none or ranges is not none, "must have a priority or ranges"

pub data Removal { address: Address }
pub data HashMask { length: MaskLength }

pub table Problem   | message: error.Sentence {
  already_candidate | "is already a candidate"
  not_a_candidate   | "isn't a candidate"
  set_is_full       | "can't be added, because the set is full"
}

// `index` is the position of the change that couldn't be made.
pub data Refusal { index: Int, problem: Problem }

// ## What a list of changes means

// The candidate at `address` once the changes have been made, or none if there's none there then.
spec fn candidate_after(before: CandidateSet, changes: [Change], address: Address) -> Candidate? {
  last = changes.last() else return before.find(address)
  changed(candidate_after(before, changes[..changes.size - 1], address), last, address)
}

spec fn changed(was: Candidate?, change: Change, address: Address) -> Candidate? {
  if not names(change, address) { return was }
  match change {
    :add(new) => Candidate { address, priority: new.priority, ranges: new.ranges }
    :update(update) => {
      kept = was else return none
      Candidate {
        address,
        priority: update.priority else kept.priority,
        ranges: update.ranges else kept.ranges,
      }
    }
    :remove(_) => none
    :set_hash_mask(_) => was
  }
}

spec fn names(change: Change, address: Address) -> Bool {
  match change {
    :add(new) => new.address == address
    :update(update) => update.address == address
    :remove(removal) => removal.address == address
    :set_hash_mask(_) => false
  }
}

spec fn mask_after(before: CandidateSet, changes: [Change]) -> Int {
  last = changes.last() else return before.hash_mask_length
  if last is :set_hash_mask(mask) { return mask.length }
  mask_after(before, changes[..changes.size - 1])
}

spec fn size_after(before: CandidateSet, changes: [Change]) -> Int {
  before.candidates.size
    + changes.count(change => change is :add(_))
    - changes.count(change => change is :remove(_))
}

// `after` is `before` with just these changes made.
pub spec fn is_outcome(after: CandidateSet, before: CandidateSet, changes: [Change]) -> Bool {
  after.hash_mask_length == mask_after(before, changes) and every address: Address {
    after.find(address) == candidate_after(before, changes, address)
  }
}

// Whether the change at `index` can be made, once those before it have been.
spec fn can_be_made(before: CandidateSet, changes: [Change], index: Int) -> Bool {
  change = changes.get(index) else return false
  earlier = changes[..index]
  match change {
    :add(new) =>
      candidate_after(before, earlier, new.address) is none and size_after(before, earlier) < 100
    :update(update) => candidate_after(before, earlier, update.address) is not none
    :remove(removal) => candidate_after(before, earlier, removal.address) is not none
    :set_hash_mask(_) => true
  }
}

pub spec fn can_all_be_made(before: CandidateSet, changes: [Change]) -> Bool {
  every index in 0..changes.size { can_be_made(before, changes, index) }
}

// ## Making them

// Returns the set as it would be after each of the changes, in order.
pub fn applied_to(before: CandidateSet, changes: [Change]) -> CandidateSet {
  claim succeeds == can_all_be_made(before, changes)
  claim if succeeds { is_outcome(result, before, changes) }

  // Nothing happens to a candidate that the approver isn't told about.
  claim every address: Address {
    if succeeds and not any change in changes { names(change, address) } {
      result.find(address) == before.find(address)
    }
  }

  var after = copy before
  for index, change in changes {
    invariant is_outcome(after, before, changes[..index])
    invariant after.candidates.size == size_after(before, changes[..index])
    invariant every earlier in 0..index { can_be_made(before, changes, earlier) }

    apply(edit after, change) catch problem { fail Refusal { index, problem } }
  }

  after
}

fn apply(edit set: CandidateSet, change: Change) {
  claim every address: Address {
    if succeeds {
      set.find(address) == changed((old set).find(address), change, address)
    }
  }

  match change {
    :add(Addition { address, priority, ranges }) => {
      if set.find(address) is not none { fail Problem.already_candidate }
      if set.candidates.size >= max_candidates { fail Problem.set_is_full }
      set.put(Candidate { address, priority, ranges })
    }
    :update(update) => {
      was = set.find(update.address) else fail Problem.not_a_candidate
      set.put(Candidate {
        address: was.address,
        priority: update.priority else was.priority,
        ranges: update.ranges else was.ranges,
      })
    }
    :remove(removal) => {
      if set.find(removal.address) is none { fail Problem.not_a_candidate }
      set.remove(removal.address)
    }
    :set_hash_mask(mask) => set.hash_mask_length = mask.length
  }
}
