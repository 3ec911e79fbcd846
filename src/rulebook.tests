import ./helpers { at, ip, terms }

fn lasting(lifetime: Duration?) -> Terms {
  Terms { effect: :block, conditions: Conditions { domain: "junk.test" }, until: lifetime.map(at) }
}

fn Rulebook.numbers(self, elapsed: Duration) -> List<Int> {
  @in_force(at(elapsed)).map(rule => rule.number)
}

test "a rule is in force until the moment that it lapses, and can be revoked only till then" {
  (elapsed, is_in_force) = each((1m - 1us, true), (1m, false))
  var book = Rulebook.new()
  _ = book.add(lasting(1m), at(0s))
  expect book.numbers(elapsed) == if is_in_force { [1] } else { [] }
  expect book.revoke(1, at(elapsed)) == is_in_force
  expect not book.revoke(each(0, 1, 2), at(elapsed))
}

test "only the rules in force take up room, and no number is used twice" {
  var book = Rulebook.new()
  expect book.add(lasting(none), at(0s), room: 2)?.number == 1
  expect book.add(lasting(1m), at(0s), room: 2)?.number == 2
  expect book.add(lasting(none), at(1m - 1us), room: 2) is none
  expect book.add(lasting(none), at(1m), room: 2)?.number == 3
  expect book.revoke(3, at(1m))
  expect book.add(lasting(none), at(1m), room: 2)?.number == 4
  expect book.numbers(1m) == [1, 4]
}

// A plain model of what README.md says of allows and blocks, on a few addresses whose ranges are
// listed by hand.

table Source | address: Str {
  first      | "192.0.2.1"
  mapped     | "::ffff:192.0.2.1"
  neighbour  | "192.0.2.200"
  far        | "10.0.0.1"
  six        | "2001:db8::1"
}

// The ranges that share an address are nested, and a smaller one has a greater depth.
table Span | text: Str              | depth: Int {
  all_four | "0.0.0.0/0"            | 0
  network  | "192.0.2.0/24"         | 1
  respelt  | "::ffff:192.0.2.0/120" | 1
  host     | "192.0.2.1"            | 2
  all_six  | "::/0"                 | 0
  host_six | "2001:db8::1"          | 1
}

table holds(span: Span, source: Source) -> Bool {
  :all_six or :host_six | :six                            => true
  :all_six or :host_six | _                               => false
  _                     | :six                            => false
  :all_four             | _                               => true
  :network or :respelt  | :first or :mapped or :neighbour => true
  :host                 | :first or :mapped               => true
  _                     | _                               => false
}

data Given { effect: Effect, span: Span?, has_from: Bool, has_to: Bool, has_lapsed: Bool }

fn Given.terms(self) -> Terms {
  var line = "{@effect}"
  if @span is some(span) { line.add(" ip={span.text}") }
  if @has_from { line.add(" from=far.test") }
  if @has_to { line.add(" to=ann@example.org") }
  Terms { ..terms(line), until: at(if @has_lapsed { 1m } else { 1h }) }
}

fn Given.is_narrower_than(self, block: Given) -> Bool {
  ours = [@span?.depth else -1, Int(@has_from), Int(@has_to)]
  theirs = [block.span?.depth else -1, Int(block.has_from), Int(block.has_to)]
  ours != theirs and [0, 1, 2].all(i => ours[i] >= theirs[i])
}

fn model(given: [Given], source: Source, sender: Str, recipient: Str) -> Directive {
  var allows = List<(Given, Rule)>(), blocks = List<(Given, Rule)>()
  for index, one in given {
    if one.has_lapsed or (one.span is some(span) and not holds(span, source)) { continue }
    if one.has_from and sender != "Bo@FAR.test" { continue }
    if one.has_to and recipient != "Ann@example.org" { continue }
    listed = (one, Rule { number: index + 1, terms: one.terms() })
    if one.effect is :allow {
      allows.push(listed)
    } else if recipient != "Postmaster" {
      blocks.push(listed)
    }
  }

  for (block, rule) in blocks {
    if not allows.any(((allow, _)) => allow.is_narrower_than(block)) { return :blocked(rule) }
  }

  if allows.is_empty() { return :no_rule }
  :allowed(allows.first_where(((allow, _)) => allow.span is not none)?.1, blocks.size > 0)
}

type Drawn = List<Given> where it.size <= 12

test "the directive is the model's, and reversing the rules blocks the same calls" (drawn: Drawn) {
  given = drawn.filter(one => one.span is not none or one.has_from or one.has_to)
  var book = Rulebook.new(), reversed = Rulebook.new()
  for one in given { _ = book.add(one.terms(), at(0s)) }
  for one in given.reversed() { _ = reversed.add(one.terms(), at(0s)) }
  for source in Source.all {
    for sender in ["Bo@FAR.test", "bo@mail.far.test", ""] {
      for recipient in ["Ann@example.org", "cy@example.org", "Postmaster"] {
        call = Call(ip(source.address), sender, recipient)
        directive = book.directive_for(call, at(1m))
        expect directive == model(given, source, sender, recipient)
        expect (reversed.directive_for(call, at(1m)) is :blocked(_)) == (directive is :blocked(_))
      }
    }
  }
}
