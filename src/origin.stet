// Where a call comes from.
import addr { Addr }

// A large mail system retries from whichever of its machines is free, so greylisting goes by the
// network. It's written as 192.0.2.0/24 or 2001:db8:1::/48.
pub type Network = distinct Text

// Conduct is scored for one machine, which under IPv6 has a whole /64 of addresses to choose from.
// It's written as 192.0.2.7/32 or 2001:db8:1:2::/64.
pub type Caller = distinct Text

pub fn caller_at(address: Addr) -> Caller {
  plain = address.unmapped()
  Caller(prefix(plain, if plain is :v4(_) { 32 } else { 64 }))
}

pub fn network_of(address: Addr) -> Network {
  plain = address.unmapped()
  Network(prefix(plain, if plain is :v4(_) { 24 } else { 48 }))
}

fn prefix(address: Addr, bits: Int) -> Text {
  "{addr.Net.new(address, bits) else panic("the prefix fits the address")}"
}

// The IPv4 address that this is, or that it spells in IPv6 as ::ffff:192.0.2.7.
spec fn ipv4_number(address: Addr) -> Int? {
  match address {
    :v4(number) => Int(number)
    :v6(high, low) => if high == 0 and low / (1 << 32) == 0xffff { low % (1 << 32) } else { none }
  }
}

// Whether two addresses agree in all but the last byte of IPv4, or in the first 48 bits of IPv6.
pub spec fn are_neighbours(a: Addr, b: Addr) -> Bool {
  match (ipv4_number(a), ipv4_number(b)) {
    (some(x), some(y)) => x / 256 == y / 256
    (none, none) => a is :v6(x, _) and b is :v6(y, _) and x / (1 << 16) == y / (1 << 16)
    else => false
  }
}

// Whether two addresses are the same in IPv4, or agree in the first 64 bits of IPv6.
pub spec fn are_one_caller(a: Addr, b: Addr) -> Bool {
  match (ipv4_number(a), ipv4_number(b)) {
    (some(x), some(y)) => x == y
    (none, none) => a is :v6(x, _) and b is :v6(y, _) and x == y
    else => false
  }
}

// The text of a prefix gives away its first address.
proof fn text_tells_apart(a: addr.Net, b: addr.Net) {
  claim if "{a}" == "{b}" { a.first == b.first }

  addr.text_round_trip(a.first)  // Each text reads back as its own address,
  addr.text_round_trip(b.first)  // so equal texts come from equal addresses.
}

pub proof fn neighbours_share_a_network(a: Addr, b: Addr) {
  claim (network_of(a) == network_of(b)) == are_neighbours(a, b)

  x = addr.Net.new(a.unmapped(), if a.unmapped() is :v4(_) { 24 } else { 48 }) else return
  y = addr.Net.new(b.unmapped(), if b.unmapped() is :v4(_) { 24 } else { 48 }) else return
  text_tells_apart(x, y)
}

pub proof fn callers_are_told_apart(a: Addr, b: Addr) {
  claim (caller_at(a) == caller_at(b)) == are_one_caller(a, b)

  x = addr.Net.new(a.unmapped(), if a.unmapped() is :v4(_) { 32 } else { 64 }) else return
  y = addr.Net.new(b.unmapped(), if b.unmapped() is :v4(_) { 32 } else { 64 }) else return
  text_tells_apart(x, y)
}
