// Chooses a group's rendezvous point (RP) from the candidates.
must not panic

import json { Json }
import ./ipv4 { Address, Group, Range }
import ./runs

// A lower priority is preferred.
pub data Candidate { address: Address, priority: u8, ranges: List<Range> }

pub type MaskLength = Int where 0 <= it <= 32

pub type CandidateSet {
  pub hash_mask_length: MaskLength = 30,
  pub readonly candidates: List<Candidate> = [],
}
  // No address is listed twice. If one were, a change to it would leave its other entry in force.
  // allow(slow-guard): a set has up to 100 candidates, and is only read from the database.
  claim every at, candidate in @candidates {
    every earlier in 0..at { @candidates[earlier].address != candidate.address }
  }

pub CandidateSet is Equal
pub CandidateSet is Json

// A set is stored as JSON, and is read back as it was.
pub proof fn set_reads_back(set: CandidateSet) {
  claim json.try_decode<CandidateSet>(json.encode(set)) == set
}

// ## Editing a set

pub fn CandidateSet.empty() -> CandidateSet { CandidateSet {} }

pub fn CandidateSet.find(self, address: Address) -> read Candidate? {
  claim if result is some(found) { found.address == address and @candidates.has(found) }
  claim every candidate in @candidates {
    if candidate.address == address { result == candidate }
  }

  @candidates.first_where(candidate => candidate.address == address)
}

// Replaces the candidate that has this one's address, or else adds it at the end.
pub fn CandidateSet.put(edit self, take candidate: Candidate) {
  claim every address: Address {
    @find(address)
      == if address == candidate.address { some(candidate) } else { (old self).find(address) }
  }

  match @candidates.find_where(other => other.address == candidate.address) {
    some(at) => @candidates[at] = candidate
    none => @candidates.push(candidate)
  }
}

pub fn CandidateSet.remove(edit self, address: Address) {
  claim every other: Address {
    @find(other) == if other == address { none } else { (old self).find(other) }
  }

  if @candidates.find_where(candidate => candidate.address == address) is some(at) {
    _ = @candidates.remove(at)
  }
}

// ## The rule, in the words of the spec

// Value(G, M, C) = (1103515245 * ((1103515245 * (G & M) + 12345) XOR C) + 12345) mod 2^31
spec fn bootstrap_value(group: u32, mask_length: MaskLength, address: u32) -> Int {
  mask = u32((1 << 32) - (1 << (32 - mask_length)))
  inner = u32((1_103_515_245 * Int(group & mask) + 12_345) % (1 << 32))
  (1_103_515_245 * Int(inner ^ address) + 12_345) % (1 << 32) % (1 << 31)
}

pub spec fn covers(candidate: Candidate, group: Group) -> Bool {
  any range in candidate.ranges { range.first <= group <= range.last }
}

spec fn outranks(a: Candidate, b: Candidate, group: Group, mask_length: MaskLength) -> Bool {
  hash_a = hash(group, mask_length, a.address)
  hash_b = hash(group, mask_length, b.address)
  if a.priority != b.priority { return a.priority < b.priority }
  if hash_a != hash_b { return hash_a > hash_b }
  a.address.bits > b.address.bits
}

spec fn is_best(set: CandidateSet, best: Candidate, group: Group) -> Bool {
  covers(best, group) and every other in set.candidates {
    if covers(other, group) and other.address != best.address {
      outranks(best, other, group, set.hash_mask_length)
    }
  }
}

spec fn contends(set: CandidateSet, candidate: Candidate, group: Group) -> Bool {
  covers(candidate, group) and every other in set.candidates {
    if covers(other, group) { candidate.priority <= other.priority }
  }
}

// ## The code

// Returns the bits of a group that the hash ignores.
fn ignored_bits(mask_length: MaskLength) -> u32 { u32((1 << (32 - mask_length)) - 1) }

pub fn hash(group: Group, mask_length: MaskLength, address: Address) -> u32 {
  claim result == bootstrap_value(group, mask_length, address.bits)

  inner = 1_103_515_245 *% (group & ~ignored_bits(mask_length)) +% 12_345
  (1_103_515_245 *% (inner ^ address.bits) +% 12_345) & 0x7fff_ffff
}

fn Candidate.serves(self, group: Group) -> Bool {
  claim result == covers(self, group)

  @ranges.any(range => range.has(group))
}

// Returns the addresses that cover the group at the lowest priority. The hash decides among them.
pub fn CandidateSet.contenders(self, group: Group) -> List<Address> {
  claim every address in result {
    any candidate in @candidates {
      candidate.address == address and contends(self, candidate, group)
    }
  }

  claim every candidate in @candidates {
    if contends(self, candidate, group) { result.has(candidate.address) }
  }

  claim result.is_empty() == every candidate in @candidates { not covers(candidate, group) }

  covering = @candidates.filter(candidate => candidate.serves(group))
  lowest = covering.map(candidate => candidate.priority).min() else return []
  covering.filter(candidate => candidate.priority == lowest).map(candidate => candidate.address)
}

pub fn winner(contenders: [Address], group: Group, mask_length: MaskLength) -> Address? {
  claim (result is none) == contenders.is_empty()
  claim if result is some(rp) { contenders.has(rp) }
  claim if result is some(rp) {
    every other in contenders {
      hash(group, mask_length, other) < hash(group, mask_length, rp)
        or (hash(group, mask_length, other) == hash(group, mask_length, rp)
          and other.bits <= rp.bits)
    }
  }

  contenders.max_by(address => (hash(group, mask_length, address), address.bits))
}

// Returns the group's RP, or none if no candidate covers it.
pub fn CandidateSet.select(self, group: Group) -> Address? {
  claim (result is not none) == any candidate in @candidates { covers(candidate, group) }
  claim if result is some(rp) {
    any candidate in @candidates { candidate.address == rp and is_best(self, candidate, group) }
  }

  winner(@contenders(group), group, @hash_mask_length)
}

pub proof fn order_never_matters(a: CandidateSet, b: CandidateSet, group: Group) {
  require a.hash_mask_length == b.hash_mask_length, is_permutation(a.candidates, b.candidates)
  claim a.select(group) == b.select(group)
}

// ## How far a choice holds

// Returns the last group that hashes as `group` does. With a mask of under 4 bits, that's past the
// end of the multicast addresses.
pub fn end_of_block(group: Group, mask_length: MaskLength) -> u32 {
  claim result >= group
  claim every other: Group, address: Address {
    if group <= other <= result {
      hash(other, mask_length, address) == hash(group, mask_length, address)
    }
  } by {
    prove (other & ~ignored_bits(mask_length)) == (group & ~ignored_bits(mask_length)) by bits
  }

  group | ignored_bits(mask_length)
}

// Returns the last group before any candidate's range next begins or ends.
pub fn CandidateSet.same_contenders_until(self, group: Group) -> Group {
  claim result >= group
  claim every other: Group {
    if group <= other <= result { @contenders(other) == @contenders(group) }
  } by {
    prove every candidate in @candidates { covers(candidate, other) == covers(candidate, group) }
    prove @candidates.filter(candidate => candidate.serves(other))
      == @candidates.filter(candidate => candidate.serves(group))
  }

  var last: Group = ipv4.all_groups.last
  for done, candidate in @candidates {
    invariant last >= group
    invariant every earlier in @candidates[..done] { has_no_edge(earlier.ranges, group, last) }

    last = min(last, end_before_edge(candidate.ranges, group))
  }

  last
}

// Each range has all of the groups from `first` to `last`, or none of them.
spec fn has_no_edge(ranges: [Range], first: Group, last: Group) -> Bool {
  every range in ranges {
    range.last < first or last < range.first or (range.first <= first and last <= range.last)
  }
}

fn end_before_edge(ranges: [Range], group: Group) -> Group {
  claim result >= group and has_no_edge(ranges, group, result)

  var last: Group = ipv4.all_groups.last
  for range in ranges {
    if group < range.first {
      last = min(last, range.first - 1)
    } else if group <= range.last {
      last = min(last, range.last)
    }
  }

  last
}

// ## Many groups at once

// A candidate's standing for one group.
data Bid { priority: u8, hash: u32, address: Address }

fn Bid.beats(self, other: Bid) -> Bool {
  (other.priority, @hash, @address.bits) > (@priority, other.hash, other.address.bits)
}

spec fn bid_of(candidate: Candidate, group: Group, mask_length: MaskLength) -> Bid {
  Bid {
    priority: candidate.priority,
    hash: hash(group, mask_length, candidate.address),
    address: candidate.address,
  }
}

spec fn better_of(leader: Bid?, bid: Bid) -> Bid? {
  if leader is some(best) and not bid.beats(best) { best } else { bid }
}

spec fn best_bid(candidates: [Candidate], group: Group, mask_length: MaskLength) -> Bid? {
  claim if result is some(best) {
    any candidate in candidates {
      covers(candidate, group) and best == bid_of(candidate, group, mask_length)
    }
  }

  claim every candidate in candidates {
    if covers(candidate, group) {
      result is some(best) and not bid_of(candidate, group, mask_length).beats(best)
    }
  }

  last = candidates.last() else return none
  leader = best_bid(candidates[..candidates.size - 1], group, mask_length)
  if covers(last, group) { better_of(leader, bid_of(last, group, mask_length)) } else { leader }
}

proof fn best_bid_is_selected(set: CandidateSet, group: Group) {
  claim best_bid(set.candidates, group, set.hash_mask_length)?.address == set.select(group)
}

// Returns each group's RP, for groups that are in order. `select` looks at every range for each
// group, which takes too long for many scattered groups. This looks at each range once.
pub fn CandidateSet.select_each(self, groups: [Group]) -> List<Address?> {
  require groups.is_sorted()
  claim result.size == groups.size
  claim every at, group in groups { result[at] == @select(group) }

  var best = List<Bid?>.filled(groups.size, none)
  for done, candidate in @candidates {
    invariant every at, group in groups {
      best[at] == best_bid(@candidates[..done], group, @hash_mask_length)
    }

    candidate.bid(groups, @hash_mask_length, edit best)
  }

  prove every group in groups {
    best_bid(@candidates, group, @hash_mask_length)?.address == @select(group)
  } by {
    best_bid_is_selected(self, group)
  }

  best.map(bid => bid?.address)
}

// Makes the candidate's bid the best one for each group that it covers, if it beats the best so
// far.
fn Candidate.bid(self, groups: [Group], mask_length: MaskLength, edit best: [Bid?]) {
  require groups.is_sorted(), best.size == groups.size
  claim every at, group in groups {
    best[at]
      == if covers(self, group) {
        better_of((old best)[at], bid_of(self, group, mask_length))
      } else {
        (old best)[at]
      }
  }

  covered = runs.merged(@ranges)
  for done, run in covered {
    invariant every at, group in groups {
      best[at]
        == if runs.is_in_run(group, covered[..done]) {
          better_of((old best)[at], bid_of(self, group, mask_length))
        } else {
          (old best)[at]
        }
    }

    from = groups.partition_point(group => group < run.first)
    upto = groups.partition_point(group => group <= run.last)
    prove every at, group in groups { (from <= at < upto) == (run.first <= group <= run.last) }
    for at in from..upto {
      bid = Bid {
        priority: @priority,
        hash: hash(groups[at], mask_length, @address),
        address: @address,
      }

      if best[at] is some(leader) and not bid.beats(leader) { continue }
      best[at] = bid
    }
  }
}
