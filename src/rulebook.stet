// Keeps the operator's rules.
import server/store
import ./rule { Call, Effect, Rule, Terms }

pub const max_rules = 10_000

// What the rules say of one attempt.
pub type Verdict =
  | no_rule
  | blocked(Rule)  // the lowest-numbered block that holds
  // `by_range` is the lowest-numbered matching allow that has a range.
  | allowed(by_range: Rule?, lifts_a_block: Bool)

data RuleIndexes { until: store.Index<Moment> }

RuleIndexes is store.Indexes<Int, Terms> {
  fn add_keys(edit self, _number: Int, terms: Terms) {
    if terms.until is some(until) { @until.add(until) }
  }
}

pub type Rulebook {
  rules: store.Table<Int, Terms, store.InMemory, RuleIndexes> = store.Table(),
  pub readonly last_number: Int = 0,  // It outlives its rule, so that no number is used twice.
}

pub Rulebook is store.Tables

pub fn Rulebook.new() -> Rulebook { Rulebook {} }

// Returns none if there's no room for another rule.
pub fn Rulebook.add(edit self, take terms: Terms, now: Moment, room: Int = max_rules) -> Rule? {
  _ = @forget_expired(now, @rules.size())  // Only the rules in force count toward the limit.
  if @rules.size() >= room { return none }

  @last_number += 1
  @rules.insert(@last_number, terms)
  Rule { number: @last_number, terms }
}

// Returns false if no such rule is in force.
pub fn Rulebook.revoke(edit self, number: Int, now: Moment) -> Bool {
  terms = @rules.get(number) else return false
  if not terms.is_in_force(now) { return false }
  @rules.remove(number)
  true
}

// Returns the rules in force, by number.
pub fn Rulebook.in_force(self, now: Moment) -> List<Rule> {
  @rules.all().to_list().filter_map(((number, terms)) => {
    if terms.is_in_force(now) { Rule { number, terms } } else { none }
  })
}

pub fn Rulebook.verdict(self, call: Call, now: Moment) -> Verdict {
  allows = @matching(:allow, call, now)
  blocks = if rule.is_postmaster(call.recipient) {
    List<Rule>()
  } else {
    @matching(:block, call, now)
  }

  holding = blocks.filter(block => {
    not allows.any(allow => allow.terms.conditions.are_narrower_than(block.terms.conditions))
  })

  if holding.min_by(block => block.number) is some(block) { return :blocked(block) }
  if allows.is_empty() { return :no_rule }

  with_range = allows.filter(allow => allow.terms.conditions.range is not none)
  :allowed(with_range.min_by(allow => allow.number), not blocks.is_empty())
}

fn Rulebook.matching(self, effect: Effect, call: Call, now: Moment) -> List<Rule> {
  @in_force(now)
    .filter(rule => rule.terms.effect == effect and rule.terms.conditions.are_met_by(call))
}

// Removes up to `limit` rules that have lapsed, and returns how many it removed.
pub fn Rulebook.forget_expired(edit self, now: Moment, limit: Size) -> Int {
  lapsed = @rules.all_by(it => it.until).through(now).limit(limit).keys()
  for number in lapsed { @rules.remove(number) }
  lapsed.size
}
