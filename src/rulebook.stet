// Keeps the operator's rules.
import server/store
import ./rule { Call, Conditions, Effect, Range, Rule, Terms, wording }

pub const max_rules = 10_000

// What the rules say of one attempt.
pub type Verdict =
  | no_rule
  | blocked(Rule)  // the lowest-numbered block that holds
  // `by_range` is the lowest-numbered matching allow that has a range.
  | allowed(by_range: Rule?, lifts_a_block: Bool)

data RuleIndexes {
  wording: store.Index<Text>,
  prefix_length: store.Index<Int>,
  until: store.Index<Moment>,
}

RuleIndexes is store.Indexes<Int, Terms> {
  fn add_keys(edit self, _number: Int, terms: Terms) {
    @wording.add(wording(terms.effect, terms.conditions))
    if terms.conditions.range is some(range) { @prefix_length.add(range.prefix_length) }
    if terms.until is some(until) { @until.add(until) }
  }
}

pub type Rulebook {
  rules: store.Table<Int, Terms, store.InMemory, RuleIndexes> = store.Table(),
  pub readonly last_number: Int = 0,  // It outlives its rule, so that no number is used twice.
}

pub Rulebook is store.Tables

pub fn Rulebook.new() -> Rulebook { Rulebook {} }

// Returns none if there's no room for another rule.
pub fn Rulebook.add(edit self, take terms: Terms, now: Moment, room: Int = max_rules) -> Rule? {
  _ = @forget_expired(now, @rules.size())  // Only the rules in force count toward the limit.
  if @rules.size() >= room { return none }

  @last_number += 1
  @rules.insert(@last_number, terms)
  Rule { number: @last_number, terms }
}

// Returns false if no such rule is in force.
pub fn Rulebook.revoke(edit self, number: Int, now: Moment) -> Bool {
  terms = @rules.get(number) else return false
  if not terms.is_in_force(now) { return false }
  @rules.remove(number)
  true
}

// Returns the rules in force, by number.
pub fn Rulebook.in_force(self, now: Moment) -> List<Rule> {
  @rules.all().to_list().filter_map(((number, terms)) => {
    if terms.is_in_force(now) { Rule { number, terms } } else { none }
  })
}

pub fn Rulebook.verdict(self, call: Call, now: Moment) -> Verdict {
  allows = @matching(:allow, call, now)
  blocks = if rule.is_postmaster(call.recipient) {
    List<Rule>()
  } else {
    @matching(:block, call, now)
  }

  holding = blocks.filter(block => {
    not allows.any(allow => allow.terms.conditions.are_narrower_than(block.terms.conditions))
  })

  if holding.min_by(block => block.number) is some(block) { return :blocked(block) }
  if allows.is_empty() { return :no_rule }

  with_range = allows.filter(allow => allow.terms.conditions.range is not none)
  :allowed(with_range.min_by(allow => allow.number), not blocks.is_empty())
}

// Returns the lowest-numbered rule in force for each set of conditions that the call meets. A later
// copy decides nothing, and there are at most 520 such sets, however many rules there are.
fn Rulebook.matching(self, effect: Effect, call: Call, now: Moment) -> List<Rule> {
  var found = @matching_with(none, effect, call, now)
  for length in 0..129 {
    if @rules.count_by(it => it.prefix_length, length) == 0 { continue }
    range = call.range(length) else continue
    found.append(@matching_with(range, effect, call, now))
  }

  found
}

// The same, of the rules that have just this range.
fn Rulebook.matching_with(
  self,
  range: Range?,
  effect: Effect,
  call: Call,
  now: Moment,
) -> List<Rule> {
  var found = List<Rule>()
  for conditions in [
    Conditions { range },
    Conditions { range, domain: call.domain },
    Conditions { range, mailbox: call.recipient },
    Conditions { range, domain: call.domain, mailbox: call.recipient },
  ] {
    if @first_in_force(effect, conditions, now) is some(rule) { found.push(rule) }
  }

  found
}

fn Rulebook.first_in_force(self, effect: Effect, conditions: Conditions, now: Moment) -> Rule? {
  for row in @rules.all_with_key(it => it.wording, wording(effect, conditions)) {
    terms = row.value()
    if terms.is_in_force(now) { return Rule { number: row.key(), terms } }
  }

  none
}

// Removes up to `limit` rules that have lapsed, and returns how many it removed.
pub fn Rulebook.forget_expired(edit self, now: Moment, limit: Size) -> Int {
  lapsed = @rules.all_by(it => it.until).through(now).limit(limit).keys()
  for number in lapsed { @rules.remove(number) }
  lapsed.size
}
