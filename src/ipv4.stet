// IPv4 addresses and ranges of multicast groups, and how they're written.
import addr

pub data Address { bits: u32 }

pub Address is Shown, FromText {
  misfit = "must be an IPv4 address, such as 10.0.0.1"

  fn text(self) -> Text { "{addr.Addr.v4(@bits)}" }

  fn read(text: Str) -> Address? {
    :v4(bits) = try addr.parse(text) else return none
    Address { bits }
  }
}

// Leaves out 0.0.0.0/8, loopback, and everything from the first multicast group up.
pub fn Address.is_unicast(self) -> Bool { @bits >> 24 is 1..=126 | 128..=223 }

// A multicast group, as the bits of its address. These are 224.0.0.0/4.
pub type Group = u32 where 0xe000_0000 <= it <= 0xefff_ffff

// The groups under one prefix, such as 239.1.0.0/16.
pub type Range { pub readonly first: Group, pub readonly last: Group } where first <= last

pub const all_groups: Range = Range { first: 0xe000_0000, last: 0xefff_ffff }

pub fn Range.has(self, group: Group) -> Bool { @first <= group <= @last }

pub Range is Shown, FromText {
  misfit =
    "must be a prefix inside 224.0.0.0/4 with no bits set after its length, such as 239.1.0.0/16"

  fn text(self) -> Text {
    "{Address { bits: @first }}/{(@first ^ @last).leading_zeros()}"
  }

  fn read(text: Str) -> Range? {
    net = try addr.parse_net(text)
    (:v4(first), :v4(last)) = (net.first, net.last()) else return none
    Range { first: try Group.of(first), last: try Group.of(last) }
  }
}
