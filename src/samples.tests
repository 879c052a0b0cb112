// Builds values for the tests from the way that they're written.
import ./ipv4 { Address, Group, Range }
import ./selection { Candidate, CandidateSet, MaskLength }
import ./services { Label, Service }

pub fn address(text: Str) -> Address { Address.read(text) else panic("not an address") }

pub fn group(text: Str) -> Group { Group.of(address(text).bits) else panic("not a group") }

pub fn range(text: Str) -> Range { Range.read(text) else panic("not a range") }

pub fn candidate(at: Str, priority: u8, ranges: [Str] = ["224.0.0.0/4"]) -> Candidate {
  Candidate { address: address(at), priority, ranges: ranges.map(text => range(text)) }
}

pub fn set_of(candidates: [Candidate], hash_mask_length: MaskLength = 30) -> CandidateSet {
  var set = CandidateSet.empty()
  set.hash_mask_length = hash_mask_length
  for each_candidate in candidates { set.put(each_candidate) }
  set
}

pub fn service(name: Str, ranges: [Str], owner: Str = "NOC") -> Service {
  Service {
    name: Label.of(copy name) else panic("not a name"),
    owner: Label.of(copy owner) else panic("not an owner"),
    ranges: ranges.map(text => range(text)),
  }
}

// Sets that are drawn from few values, so that ranges overlap and priorities tie. Their ranges are
// in the last 64 groups.
pub type Few = u8 where it <= 2
pub data DrawnRange { offset: u8 where it < 64, free_bits: u8 where it <= 6 }
pub data DrawnCandidate { is_listed: Bool, priority: Few, ranges: [DrawnRange; 2] }
pub data DrawnSet { ignored_bits: u8 where it <= 7, candidates: [DrawnCandidate; 4] }

pub const window: Group = 0xefff_ffc0

pub fn DrawnRange.build(self) -> Range {
  offset = @offset >> @free_bits << @free_bits
  range("{Address { bits: window + offset }}/{32 - @free_bits}")
}

pub fn DrawnSet.build(self) -> CandidateSet {
  addresses = ["10.0.0.1", "10.0.0.2", "138.0.0.1", "192.0.2.77"]
  var candidates = List<Candidate>()
  for at, drawn in @candidates {
    ranges = drawn.ranges.map(each_range => each_range.build())
    if drawn.is_listed {
      candidates.push(Candidate {
        address: address(addresses[at]),
        priority: drawn.priority,
        ranges,
      })
    }
  }

  set_of(candidates, hash_mask_length: 32 - @ignored_bits)
}
