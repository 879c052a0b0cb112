// The changes that a proposal can make to a candidate set.
import error
import json { Json }
import ./ipv4 { Address, Range }
import ./selection { Candidate, CandidateSet, MaskLength }

const max_candidates = 100

type RpAddress = Address where it.is_unicast(), "must be a unicast address"
type Ranges = List<Range> where 1 <= it.size <= 100, "must have 1 to 100 ranges"

pub type Change = add(Addition) | update(Update) | remove(Removal) | set_hash_mask(HashMask)
pub Change is Json { tag = :member("action") }

pub data Addition { address: RpAddress, priority: u8, ranges: Ranges }

// A field that's left out keeps its value. `ranges` replaces the candidate's whole list.
pub data Update { address: Address, priority: u8? = none, ranges: Ranges? = none }
  where priority is not none or ranges is not none, "must have a priority or ranges"

pub data Removal { address: Address }
pub data HashMask { length: MaskLength }

pub table Problem   | message: error.Sentence {
  already_candidate | "is already a candidate"
  not_a_candidate   | "isn't a candidate"
  set_is_full       | "can't be added, because the set is full"
}

// `index` is the position of the change that couldn't be made.
pub data Refusal { index: Int, problem: Problem }

// Returns the set as it would be after each of the changes, in order.
pub fn applied_to(before: CandidateSet, changes: [Change]) -> CandidateSet {
  var after = copy before
  for index, change in changes {
    apply(edit after, change) catch problem { fail Refusal { index, problem } }
  }

  after
}

fn apply(edit set: CandidateSet, change: Change) {
  match change {
    :add(Addition { address, priority, ranges }) => {
      if set.find(address) is not none { fail Problem.already_candidate }
      if set.candidates.size >= max_candidates { fail Problem.set_is_full }
      set.put(Candidate { address, priority, ranges })
    }
    :update(update) => {
      was = set.find(update.address) else fail Problem.not_a_candidate
      set.put(Candidate {
        address: was.address,
        priority: update.priority else was.priority,
        ranges: update.ranges else was.ranges,
      })
    }
    :remove(removal) => {
      if set.find(removal.address) is none { fail Problem.not_a_candidate }
      set.remove(removal.address)
    }
    :set_hash_mask(mask) => set.hash_mask_length = mask.length
  }
}
