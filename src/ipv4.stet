// IPv4 addresses and ranges of multicast groups, and how they're written.
import addr

pub data Address { bits: u32 }

pub spec fn dotted(bits: u32) -> List<u8> { addr.text_of(:v4(bits)) }

pub Address is Shown, FromText {
  misfit = "must be an IPv4 address, such as 10.0.0.1"

  spec fn printed(self) -> List<u8> {
    claim is_utf8(result)

    dotted(@bits)
  }

  fn text(self) -> Text {
    claim result == dotted(@bits)

    "{addr.Addr.v4(@bits)}"
  }

  fn read(text: Str) -> Address? {
    // What's written is read back.
    claim every address: Address {
      if text == dotted(address.bits) { result == address }
    } by {
      addr.text_round_trip(:v4(address.bits))
    }

    :v4(bits) = try addr.parse(text) else return none
    Address { bits }
  }
}

// Leaves out 0.0.0.0/8, loopback, and everything from the first multicast group up.
pub fn Address.is_unicast(self) -> Bool { @bits >> 24 is 1..=126 | 128..=223 }

// A multicast group, as the bits of its address. These are 224.0.0.0/4.
pub type Group = u32 where 0xe000_0000 <= it <= 0xefff_ffff

// The groups under one prefix, such as 239.1.0.0/16.
pub type Range { pub readonly first: Group, pub readonly last: Group } where first <= last
  // Only a prefix can be written, so any other run of groups would change when it was stored.
  claim is_prefix(@first, @last)

// `first` and `last` differ only in some final bits, which are all 0 in one and all 1 in the other.
fn is_prefix(first: u32, last: u32) -> Bool {
  free_bits = first ^ last
  (free_bits & (free_bits +% 1)) == 0 and (first & free_bits) == 0
}

pub const all_groups: Range = Range { first: 0xe000_0000, last: 0xefff_ffff }

pub fn Range.has(self, group: Group) -> Bool { @first <= group <= @last }

pub fn Range.prefix_length(self) -> Int { (@first ^ @last).leading_zeros() }

spec fn cidr(range: Range) -> List<u8> {
  dotted(range.first) + "/" + signed_decimal(range.prefix_length())
}

pub Range is Shown, FromText {
  misfit =
    "must be a prefix inside 224.0.0.0/4 with no bits set after its length, such as 239.1.0.0/16"

  spec fn printed(self) -> List<u8> {
    claim is_utf8(result)

    cidr(self)
  }

  fn text(self) -> Text {
    claim result == cidr(self)

    "{Address { bits: @first }}/{@prefix_length()}"
  }

  fn read(text: Str) -> Range? {
    // It has just the groups under the prefix that the text names.
    claim if result is some(range) {
      addr.parsed_cidr(text) is some((start, length))
        and start == :v4(range.first)
        and 0 <= length <= 32
        and range.last == range.first + (1 << (32 - length)) - 1
    }

    // What's written is read back.
    claim every range: Range {
      if text == cidr(range) { result == range }
    } by {
      cidr_names_range(range)
    }

    net = try addr.parse_net(text)
    (:v4(first), :v4(last)) = (net.first, net.last()) else return none
    Range { first: try Group.of(first), last: try Group.of(last) }
  }
}

proof fn cidr_names_range(range: Range) {
  claim addr.parsed_cidr(cidr(range)) == some((:v4(range.first), range.prefix_length()))
  claim addr.is_network_start(:v4(range.first), range.prefix_length())
  claim 4 <= range.prefix_length() <= 32
  claim range.last == range.first + (1 << (32 - range.prefix_length())) - 1

  prove 4 <= range.prefix_length() <= 32 by bits
  prove (range.first ^ range.last) == (1 << (32 - range.prefix_length())) - 1 by bits

  addr.text_round_trip(:v4(range.first))
}
