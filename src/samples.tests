// Builds values for the tests from the way that they're written.
import ./ipv4 { Address, Group, Range }
import ./selection { Candidate, CandidateSet, MaskLength }
import ./services { Label, Service }

pub fn address(text: Str) -> Address { Address.read(text) else panic("not an address") }

pub fn group(text: Str) -> Group { Group.of(address(text).bits) else panic("not a group") }

pub fn range(text: Str) -> Range { Range.read(text) else panic("not a range") }

pub fn candidate(at: Str, priority: u8, ranges: [Str] = ["224.0.0.0/4"]) -> Candidate {
  Candidate { address: address(at), priority, ranges: ranges.map(text => range(text)) }
}

pub fn set_of(candidates: [Candidate], hash_mask_length: MaskLength = 30) -> CandidateSet {
  var set = CandidateSet.empty()
  set.hash_mask_length = hash_mask_length
  for each_candidate in candidates { set.put(each_candidate) }
  set
}

pub fn service(name: Str, ranges: [Str], owner: Str = "NOC") -> Service {
  Service {
    name: Label.of(copy name) else panic("not a name"),
    owner: Label.of(copy owner) else panic("not an owner"),
    ranges: ranges.map(text => range(text)),
  }
}
