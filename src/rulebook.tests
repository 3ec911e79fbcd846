import ./helpers { at }
import ./rule { Conditions }

fn lasting(lifetime: Duration?) -> Terms {
  Terms { effect: :block, conditions: Conditions { domain: "junk.test" }, until: lifetime.map(at) }
}

fn Rulebook.numbers(self, elapsed: Duration) -> List<Int> {
  @in_force(at(elapsed)).map(rule => rule.number)
}

test "a rule is in force until the moment that it lapses, and can be revoked only till then" {
  (elapsed, is_in_force) = each((1m - 1us, true), (1m, false))
  var book = Rulebook.new()
  _ = book.add(lasting(1m), at(0s))
  expect book.numbers(elapsed) == if is_in_force { [1] } else { [] }
  expect book.revoke(1, at(elapsed)) == is_in_force
  expect not book.revoke(each(0, 1, 2), at(elapsed))
}

test "only the rules in force take up room, and no number is used twice" {
  var book = Rulebook.new()
  expect book.add(lasting(none), at(0s), room: 2)?.number == 1
  expect book.add(lasting(1m), at(0s), room: 2)?.number == 2
  expect book.add(lasting(none), at(1m - 1us), room: 2) is none
  expect book.add(lasting(none), at(1m), room: 2)?.number == 3
  expect book.revoke(3, at(1m))
  expect book.add(lasting(none), at(1m), room: 2)?.number == 4
  expect book.numbers(1m) == [1, 4]
}
