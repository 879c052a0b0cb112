expect Address.read("10.0.0.1") == Address { bits: 0x0a00_0001 }
expect Address.read(each("", "10.0.0", "10.0.0.256", "010.0.0.1", "::1", "::ffff:10.0.0.1")) is none

test "an address reads back" (address: Address) { expect Address.read("{address}") == address }

test "only an address that a router can have is unicast" {
  expect Address.read(each("1.0.0.0", "126.255.255.255", "128.0.0.0", "223.255.255.255"))
      ?.is_unicast()
    == true
  expect Address.read(each("0.0.0.0", "127.0.0.1", "224.0.0.0", "255.255.255.255"))?.is_unicast()
    == false
}

expect Range.read("224.0.0.0/4") == all_groups
expect Range.read("239.1.0.0/16") == Range { first: 0xef01_0000, last: 0xef01_ffff }
expect Range.read("239.1.2.3") == Range.read("239.1.2.3/32")

test "a range is a prefix of multicast groups" {
  expect Range.read(each("224.0.0.0/3", "10.0.0.0/8", "240.0.0.0/4", "ff0e::/16")) is none
  expect Range.read(each("239.1.2.3/16", "239.0.0.0/33", "")) is none
}

test "a range of any length is written as it was read" {
  text = "224.0.0.0/{each(4..=32)}"
  expect Range.read(text).map(range => "{range}") == text
}

test "a run of groups that no prefix names isn't a range" {
  expect not is_prefix(0xe000_0000, 0xe000_0002)
  expect not is_prefix(0xe000_0001, 0xe000_0002)
  expect not is_prefix(0xe000_0004, 0xe000_000b)
}
