// A rule by which the operator allows or blocks mail.
import addr { Addr, Net }
import json { Json }
import ./mail_address { domain_of }

pub type Effect = allow | block
pub Effect is Json

// An IPv4 range is never kept in its IPv6 spelling, so that each range has just one.
pub type Range = Net where Net.new(it.first.unmapped(), it.prefix_length) == it

// The sender's domain and the mailbox are in lower case.
pub data Conditions { range: Range? = none, domain: Text? = none, mailbox: Text? = none }

pub data Terms { effect: Effect, conditions: Conditions, until: Moment? = none, note: Text? = none }

pub data Rule { number: Int, terms: Terms }

// All that a rule can ask about an attempt. The names are in lower case.
pub data Call { address: Addr, domain: Text?, recipient: Text }

pub fn Call.new(address: Addr, sender: Str, recipient: Str) -> Call {
  Call { address, domain: domain_of(sender.lower_ascii()), recipient: recipient.lower_ascii() }
}

// The terms that claims use. They share nothing with the code below, which they judge.

pub spec fn Terms.has_lapsed(self, now: Moment) -> Bool { @until is some(until) and until <= now }

pub spec fn Terms.is_like(self, effect: Effect, conditions: Conditions, now: Moment) -> Bool {
  @effect == effect and @conditions == conditions and not @has_lapsed(now)
}

pub spec fn Conditions.hold_for(self, call: Call) -> Bool {
  (if @range is some(range) { range.contains(call.address) })
    and (if @domain is some(domain) { call.domain == domain })
    and (if @mailbox is some(mailbox) { call.recipient == mailbox })
}

pub spec fn Conditions.refine(self, other: Conditions) -> Bool {
  has_each = (if other.range is some(outer) { @range is some(inner) and outer.contains_net(inner) })
    and (if other.domain is some(domain) { @domain == domain })
    and (if other.mailbox is some(mailbox) { @mailbox == mailbox })
  has_smaller_range = @range is some(inner) and other.range is some(outer) and inner != outer
  has_further_condition = (@range is not none and other.range is none)
    or (@domain is not none and other.domain is none)
    or (@mailbox is not none and other.mailbox is none)
  has_each and (has_smaller_range or has_further_condition)
}

// The range with this prefix length that holds the caller, or none if its address isn't that long.
pub fn Call.range(self, prefix_length: Int) -> Range? {
  claim every range: Range {
    (result == range) == (range.prefix_length == prefix_length and range.contains(@address))
  }

  Range.of(try Net.new(@address.unmapped(), prefix_length))
}

pub fn range_of(net: Net) -> Range {
  first = net.first.unmapped()
  if first == net.first { return net }
  Net.new(first, net.prefix_length - 96) else panic("an IPv4 address is the last 32 bits")
}

pub fn Terms.is_in_force(self, now: Moment) -> Bool {
  claim result == not @has_lapsed(now)

  now < (@until else return true)
}

// These have each of the other's conditions, and either a smaller range or a further condition.
pub fn Conditions.are_narrower_than(self, other: Conditions) -> Bool {
  claim result == @refine(other)

  self != other
    and (if other.range is some(outer) {
      @range is some(inner) and outer.contains_net(inner)
    } else {
      true
    })
    and (other.domain is none or other.domain == @domain)
    and (other.mailbox is none or other.mailbox == @mailbox)
}

// The part of a rule's line that says what it does, such as `block from=junk.test`.
pub fn wording(effect: Effect, conditions: Conditions) -> Text {
  var text = "{effect.name}"
  if conditions.range is some(range) {
    text.add(if range.first == range.last() { " ip={range.first}" } else { " ip={range}" })
  }

  if conditions.domain is some(domain) { text.add(" from={domain}") }
  if conditions.mailbox is some(mailbox) { text.add(" to={mailbox}") }
  text
}

pub fn Rule.line(self) -> Text {
  var text = "{@number} {wording(@terms.effect, @terms.conditions)}"
  if @terms.until is some(until) { text.add(" until={until}") }
  if @terms.note is some(note) { text.add(" note={note}") }
  text
}

pub fn lines(rules: [Rule]) -> Text { rules.map(rule => rule.line()).join("\n") }
