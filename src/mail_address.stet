// What the gate's decisions ask of a mail address. The claims spell these out for themselves, so
// that a slip here can't change them too.

// What follows the last `@`. A bounce's sender has no domain, and nor does a name on its own.
pub fn domain_of(address: Str) -> Str? { address.cut_last('@').1 }

// `recipient` is in lower case.
pub fn is_postmaster(recipient: Str) -> Bool { recipient.cut_last('@').0 == "postmaster" }
