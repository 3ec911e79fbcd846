// A claim with conditions could hold because nothing meets them. These are histories that do.
import ./helpers { at, ip, terms, usual }

fn bo(from: Str, recipient: Str = "ann@example.org") -> Attempt {
  Attempt { address: ip(from), sender: "bo@far.test", recipient }
}

// Bo retries early, a neighbour earns itself a shut-out, and the gate tidies up.
fn first_five_minutes() -> List<Event> {
  [
    Event { at: at(0s), action: :attempt(bo("192.0.2.1")) },
    Event { at: at(1m), action: :attempt(bo("192.0.2.9", "zed@example.org")) },
    Event { at: at(2m), action: :offence(ip("192.0.2.9"), :talked_early) },
    Event { at: at(3m), action: :offence(ip("192.0.2.9"), :talked_early) },
    Event { at: at(4m), action: :sweep(9) },
    Event { at: at(5m - 1us), action: :attempt(bo("192.0.2.2")) },
  ]
}

test "a retry gets through at either end of the window" {
  var state = State {}
  retry = bo("192.0.2.3", "ANN@example.org")
  when = at(each(5m, 48h))
  story =
    wait_and_retry(edit state, usual, bo("192.0.2.1"), at(0s), first_five_minutes(), retry, when)
  expect story is some(Story { retry: :accepted(_), admitted_meanwhile: [], .. })
}

test "a stranger gets in once the delay has passed, and no sooner" {
  var state = State {}
  events = first_five_minutes() + [Event { at: at(5m), action: :attempt(bo("192.0.2.3")) }]
  expect try_to_skip_the_wait(edit state, usual, bo("192.0.2.1"), at(0s), events)
    == [bo("192.0.2.3")]
}

test "a list still gets through after its stale addresses, if they're at its own domain" {
  (sender, is_accepted) = each(("b-1@FAR.test", true), ("b-1@other.test", false))
  stale = List.filled_by(30, n => Attempt { ..bo("192.0.2.1", "gone{n}@example.org"), sender })
  var state = State {}
  _ = judge(edit state, usual, bo("192.0.2.1"), at(0s))
  ruling = write_to_those_who_left(edit state, usual, bo("192.0.2.1"), at(5m), stale, at(1h))
  expect (ruling is some(:accepted(_))) == is_accepted
}

test "only the caller who misbehaved is shut out" {
  (address, is_shut_out) = each(("192.0.2.1", false), ("192.0.2.9", true))
  var state = State {}
  expect (behave(edit state, usual, ip(address), first_five_minutes(), at(5m)) is not none)
    == is_shut_out
}

test "a stranger who has come in by an allow for a day has to wait once it's revoked" {
  is_revoked = each(false, true)
  var events =
    [Event { at: at(0s), action: :new_rule(terms("allow from=far.test")) }] + first_five_minutes()
  events.push(Event { at: at(24h), action: :attempt(bo("192.0.2.1")) })
  if is_revoked { events.push(Event { at: at(24h), action: :revocation(1) }) }

  var state = State {}
  ruling = outlast_the_allows(edit state, usual, events, bo("192.0.2.1"), at(25h))
  expect if is_revoked {
    ruling is some(:refused(:greylisted(_)))
  } else {
    ruling is some(:accepted(_))
  }
}

test "a block outlasts retries, a pardon and any allow but a narrower one" {
  (allow, gets_in) = each(("allow ip=192.0.2.1", false), ("allow ip=192.0.2.1 from=far.test", true))
  var state = State {}
  block = gate.add_rule(edit state, terms("block from=far.test"), at(0s)) else panic("no room")
  events = first_five_minutes() + [
    Event { at: at(5m), action: :pardon(ip("192.0.2.1")) },
    Event { at: at(5m), action: :new_rule(terms(allow)) },
  ]

  ruling = try_to_outlast_a_block(edit state, usual, block, events, bo("192.0.2.1"), at(6m))
  expect (ruling is :accepted(_)) == gets_in
}
