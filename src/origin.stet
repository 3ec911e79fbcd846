// Where a call comes from.
import addr { Addr }

// A large mail system retries from whichever of its machines is free, so greylisting goes by the
// network. It's written as 192.0.2.0/24 or 2001:db8:1::/48.
pub type Network = distinct Text

// Conduct is scored for one machine, which under IPv6 has a whole /64 of addresses to choose from.
// It's written as 192.0.2.7/32 or 2001:db8:1:2::/64.
pub type Caller = distinct Text

pub fn caller_at(address: Addr) -> Caller {
  plain = address.unmapped()
  Caller(prefix(plain, if plain is :v4(_) { 32 } else { 64 }))
}

pub fn network_of(address: Addr) -> Network {
  plain = address.unmapped()
  Network(prefix(plain, if plain is :v4(_) { 24 } else { 48 }))
}

fn prefix(address: Addr, bits: Int) -> Text {
  "{addr.Net.new(address, bits) else panic("the prefix fits the address")}"
}
