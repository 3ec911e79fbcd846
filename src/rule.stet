// A rule by which the operator allows or blocks mail.
import addr { Addr, Net }
import json { Json }

pub type Effect = allow | block
pub Effect is Json

// An IPv4 range is never kept in its IPv6 spelling, so that each range has just one.
pub type Range = Net where it.first.unmapped() == it.first

// The sender's domain and the mailbox are in lower case.
pub data Conditions { range: Range? = none, domain: Text? = none, mailbox: Text? = none }

pub data Terms { effect: Effect, conditions: Conditions, until: Moment? = none, note: Text? = none }

pub data Rule { number: Int, terms: Terms }

pub fn range_of(net: Net) -> Range {
  first = net.first.unmapped()
  if first == net.first { return net }
  Net.new(first, net.prefix_length - 96) else panic("an IPv4 address is the last 32 bits")
}

pub fn is_postmaster(recipient: Str) -> Bool {
  recipient.lower_ascii().cut_last('@').0 == "postmaster"
}

pub fn Terms.is_in_force(self, now: Moment) -> Bool {
  claim result == not (@until is some(until) and until <= now)

  now < (@until else return true)
}

pub fn Rule.line(self) -> Text {
  conditions = @terms.conditions
  var text = "{@number} {@terms.effect.name}"
  if conditions.range is some(range) {
    text.add(if range.first == range.last() { " ip={range.first}" } else { " ip={range}" })
  }

  if conditions.domain is some(domain) { text.add(" from={domain}") }
  if conditions.mailbox is some(mailbox) { text.add(" to={mailbox}") }
  if @terms.until is some(until) { text.add(" until={until}") }
  if @terms.note is some(note) { text.add(" note={note}") }
  text
}

pub fn lines(rules: [Rule]) -> Text { rules.map(rule => rule.line()).join("\n") }
