// Where a call comes from.
import addr { Addr }

// A large mail system retries from whichever of its machines is free, so greylisting goes by the
// network. It's written as 192.0.2.0/24 or 2001:db8:1::/48.
pub type Network = distinct Text

pub fn network_of(address: Addr) -> Network {
  plain = address.unmapped()
  Network(prefix(plain, if plain is :v4(_) { 24 } else { 48 }))
}

fn prefix(address: Addr, bits: Int) -> Text {
  "{addr.Net.new(address, bits) else panic("the prefix fits the address")}"
}
