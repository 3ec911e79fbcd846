import ./helpers { ip }

expect network_of(ip("192.0.2.255")) == "192.0.2.0/24"
expect network_of(ip("::ffff:192.0.2.7")) == "192.0.2.0/24"
expect network_of(ip("2001:db8:1:ffff::9")) == "2001:db8:1::/48"
expect caller_at(ip("::ffff:192.0.2.7")) == "192.0.2.7/32"
expect caller_at(ip("2001:db8:1:2:3::9")) == "2001:db8:1:2::/64"

test "IPv4 addresses share a network exactly when only their last byte differs" (a: u32, bit: u8) {
  flipped = a ^ (u32(1) << (bit % 32))
  expect (network_of(:v4(a)) == network_of(:v4(flipped))) == (bit % 32 < 8)
}
