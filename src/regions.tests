fn regions_of(block: Str, prefixes: Str) -> List<Text> {
  regions = split(addr.parse_nets(block)[0], addr.parse_nets(prefixes))
  regions.map(region => "{region.start} {region.prefixes}")
}

test "a block is split wherever a prefix starts or ends inside it" {
  expect regions_of("10.0.0.0/22", "") == ["10.0.0.0 []"]
  expect regions_of("10.0.0.0/22", "10.0.1.0/24 11.0.0.0/8 10.0.0.0/8 10.0.1.0/25")
    == ["10.0.0.0 [2]", "10.0.1.0 [0, 2, 3]", "10.0.1.128 [0, 2]", "10.0.2.0 [2]"]
}

test "a prefix may end at the highest address, or carry into the upper half of an IPv6 one" {
  expect regions_of("0.0.0.0/0", "255.255.255.255/32") == ["0.0.0.0 []", "255.255.255.255 [0]"]
  expect regions_of("::/0", "ffff::/16 ::/64") == [":: [1]", "0:0:0:1:: []", "ffff:: [0]"]
}

test "IPv4 and IPv6 never meet, even at a mapped address" {
  prefixes = "0.0.0.0/0 ::/0 ::ffff:10.0.0.0/104"
  expect regions_of("10.0.0.0/8", prefixes) == ["10.0.0.0 [0]"]
  expect regions_of("::ffff:10.0.0.0/104", prefixes) == ["::ffff:10.0.0.0 [1, 2]"]
}
