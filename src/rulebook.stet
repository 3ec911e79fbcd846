// Keeps the operator's rules.
import server/store
import ./mail_address { is_postmaster }
import ./rule { Call, Conditions, Effect, Range, Rule, Terms, wording }

pub const max_rules = 10_000

// What the rules say of one attempt.
pub type Directive =
  | no_rule
  | blocked(Rule)  // the lowest-numbered block that holds
  // `by_range` is the lowest-numbered matching allow that has a range.
  | allowed(by_range: Rule?, lifts_a_block: Bool)

data RuleIndexes {
  wording: store.Index<Text>,
  prefix_length: store.Index<Int>,
  until: store.Index<Moment>,
}

RuleIndexes is store.Indexes<Int, Terms> {
  fn add_keys(edit self, _number: Int, terms: Terms) {
    @wording.add(wording(terms.effect, terms.conditions))
    if terms.conditions.range is some(range) { @prefix_length.add(range.prefix_length) }
    if terms.until is some(until) { @until.add(until) }
  }
}

pub type Rulebook {
  rules: store.Table<Int, Terms, store.InMemory, RuleIndexes> = store.Table(),
  pub readonly last_number: Int = 0,  // It outlives its rule, so that no number is used twice.
}

pub Rulebook is store.Tables

pub fn Rulebook.new() -> Rulebook { Rulebook {} }

// The terms that claims use. Whether a block holds doesn't depend on any rule's number, so the
// order in which the rules were given can't matter.

pub spec fn Rulebook.terms_of(self, number: Int) -> Terms? { @rules.row(number) }

spec fn Rulebook.applies(self, number: Int, effect: Effect, call: Call, now: Moment) -> Bool {
  @terms_of(number) is some(terms)
    and terms.effect == effect
    and not terms.has_lapsed(now)
    and terms.conditions.hold_for(call)
}

pub spec fn Rulebook.is_matching_allow(self, number: Int, call: Call, now: Moment) -> Bool {
  @applies(number, :allow, call, now)
}

pub spec fn Rulebook.is_matching_block(self, number: Int, call: Call, now: Moment) -> Bool {
  @applies(number, :block, call, now) and call.recipient.cut_last('@').0 != "postmaster"
}

pub spec fn Rulebook.is_holding_block(self, number: Int, call: Call, now: Moment) -> Bool {
  @is_matching_block(number, call, now) and @terms_of(number) is some(block) and every other: Int {
    if @is_matching_allow(other, call, now) and @terms_of(other) is some(allow) {
      not allow.conditions.refine(block.conditions)
    }
  }
}

pub spec fn Rulebook.is_excusing_allow(self, number: Int, call: Call, now: Moment) -> Bool {
  @is_matching_allow(number, call, now) and @terms_of(number)?.conditions.range is not none
}

pub spec fn Rulebook.allows(self, call: Call, now: Moment) -> Bool {
  any number: Int { @is_matching_allow(number, call, now) }
}

pub spec fn Rulebook.has_matching_block(self, call: Call, now: Moment) -> Bool {
  any number: Int { @is_matching_block(number, call, now) }
}

pub spec fn Rulebook.blocks(self, call: Call, now: Moment) -> Bool {
  any number: Int { @is_holding_block(number, call, now) }
}

pub spec fn Rulebook.excuses(self, call: Call, now: Moment) -> Bool {
  any number: Int { @is_excusing_allow(number, call, now) }
}

pub spec fn Rulebook.is_first_to_block(self, rule: Rule, call: Call, now: Moment) -> Bool {
  @terms_of(rule.number) == rule.terms
    and @is_holding_block(rule.number, call, now)
    and every other: Int {
      if @is_holding_block(other, call, now) { rule.number <= other }
    }
}

pub spec fn Rulebook.is_first_to_excuse(self, rule: Rule, call: Call, now: Moment) -> Bool {
  @terms_of(rule.number) == rule.terms
    and @is_excusing_allow(rule.number, call, now)
    and every other: Int {
      if @is_excusing_allow(other, call, now) { rule.number <= other }
    }
}

// Every other rule is as it was, unless it had lapsed and has been removed.
pub spec fn Rulebook.keeps_all_but(self, was: Rulebook, changed: Int?, now: Moment) -> Bool {
  every number: Int {
    number == changed
      or @terms_of(number) == was.terms_of(number)
      or (@terms_of(number) is none
        and was.terms_of(number) is some(terms)
        and terms.has_lapsed(now))
  }
}

// The rule is the one with this number, or is an earlier copy of it.
spec fn Rulebook.stands_for(self, rule: Rule, number: Int) -> Bool {
  rule.number <= number and @terms_of(number)?.conditions == rule.terms.conditions
}

// Returns none if there's no room for another rule.
pub fn Rulebook.add(edit self, take terms: Terms, now: Moment, room: Int = max_rules) -> Rule? {
  claim @keeps_all_but(old self, result?.number, now)
  claim match result {
    some(added) => added.terms == old terms
      and @terms_of(added.number) == added.terms
      and added.number == old @last_number + 1
      and @last_number == added.number
      and @rules.count_in(:all) <= room
    none => @last_number == old @last_number and @rules.count_in(:all) >= room
  }

  _ = @forget_expired(now, @rules.size())  // Only the rules in force count toward the limit.
  if @rules.size() >= room { return none }

  @last_number += 1
  @rules.insert(@last_number, terms)
  Rule { number: @last_number, terms }
}

// Returns false if no such rule is in force.
pub fn Rulebook.revoke(edit self, number: Int, now: Moment) -> Bool {
  claim result == ((old self).terms_of(number) is some(terms) and not terms.has_lapsed(now))
  claim if result { @terms_of(number) is none } else { identical(self, old self) }
  claim @keeps_all_but(old self, number, now) and @last_number == old @last_number

  terms = @rules.get(number) else return false
  if not terms.is_in_force(now) { return false }
  @rules.remove(number)
  true
}

// Returns the rules in force, by number.
pub fn Rulebook.in_force(self, now: Moment) -> List<Rule> {
  @rules.all().to_list().filter_map(((number, terms)) => {
    if terms.is_in_force(now) { Rule { number, terms } } else { none }
  })
}

pub fn Rulebook.directive_for(self, call: Call, now: Moment) -> Directive {
  claim match result {
    :blocked(block) => @is_first_to_block(block, call, now)
    :no_rule => not @has_matching_block(call, now) and not @allows(call, now)
    :allowed(by_range, lifts_a_block) => not @blocks(call, now)
      and @allows(call, now)
      and lifts_a_block == @has_matching_block(call, now)
      and match by_range {
        some(allow) => @is_first_to_excuse(allow, call, now)
        none => not @excuses(call, now)
      }
  }

  allows = @matching(:allow, call, now)
  blocks = if is_postmaster(call.recipient) { List<Rule>() } else { @matching(:block, call, now) }

  holding = blocks.filter(block => {
    not allows.any(allow => allow.terms.conditions.are_narrower_than(block.terms.conditions))
  })

  if holding.min_by(block => block.number) is some(block) { return :blocked(block) }
  if allows.is_empty() { return :no_rule }

  with_range = allows.filter(allow => allow.terms.conditions.range is not none)
  :allowed(with_range.min_by(allow => allow.number), not blocks.is_empty())
}

// Returns the lowest-numbered rule in force for each set of conditions that the call meets. A later
// copy decides nothing, and there are at most 520 such sets, however many rules there are.
fn Rulebook.matching(self, effect: Effect, call: Call, now: Moment) -> List<Rule> {
  claim every rule in result {
    @terms_of(rule.number) == rule.terms and @applies(rule.number, effect, call, now)
  }

  claim every number: Int {
    if @applies(number, effect, call, now) {
      any rule in result { @stands_for(rule, number) }
    }
  }

  var found = @matching_with(none, effect, call, now)
  for length in 0..129 {
    invariant every number: Int {
      if @applies(number, effect, call, now)
          and (@terms_of(number)?.conditions.range?.prefix_length else -1) < length {
        any rule in found { @stands_for(rule, number) }
      }
    }

    if @rules.count_by(it => it.prefix_length, length) == 0 { continue }
    range = call.range(length) else continue
    found.append(@matching_with(range, effect, call, now))
  }

  found
}

// The same, of the rules that have just this range.
fn Rulebook.matching_with(
  self,
  range: Range?,
  effect: Effect,
  call: Call,
  now: Moment,
) -> List<Rule> {
  spec holds_caller = if range is some(net) { net.contains(call.address) }
  claim every rule in result {
    @terms_of(rule.number) == rule.terms
      and if holds_caller { @applies(rule.number, effect, call, now) }
  }

  claim every number: Int {
    if @applies(number, effect, call, now)
        and @terms_of(number) is some(terms)
        and terms.conditions.range == range {
      any rule in result { @stands_for(rule, number) }
    }
  }

  var found = List<Rule>()
  for conditions in [
    Conditions { range },
    Conditions { range, domain: call.domain },
    Conditions { range, mailbox: call.recipient },
    Conditions { range, domain: call.domain, mailbox: call.recipient },
  ] {
    if @first_in_force(effect, conditions, now) is some(rule) { found.push(rule) }
  }

  found
}

fn Rulebook.first_in_force(self, effect: Effect, conditions: Conditions, now: Moment) -> Rule? {
  claim if result is some(rule) {
    @terms_of(rule.number) == rule.terms and rule.terms.is_like(effect, conditions, now)
  }

  claim every number: Int {
    if @terms_of(number) is some(terms) and terms.is_like(effect, conditions, now) {
      result is some(rule) and rule.number <= number
    }
  }

  for row in @rules.all_with_key(it => it.wording, wording(effect, conditions)) {
    terms = row.value()
    if terms.effect == effect and terms.conditions == conditions and terms.is_in_force(now) {
      return Rule { number: row.key(), terms }
    }
  }

  none
}

// Removes up to `limit` rules that have lapsed, and returns how many it removed.
pub fn Rulebook.forget_expired(edit self, now: Moment, limit: Size) -> Int {
  claim @keeps_all_but(old self, none, now) and @last_number == old @last_number

  lapsed = @rules.all_by(it => it.until).through(now).limit(limit).keys()
  for number in lapsed { @rules.remove(number) }
  lapsed.size
}
