// A claim with conditions could hold because nothing meets them. These are histories that do.
import ./helpers { at, ip, usual }

fn bo(from: Str, recipient: Str = "ann@example.org") -> Attempt {
  Attempt { address: ip(from), sender: "bo@far.test", recipient }
}

// Bo retries early, a neighbour earns itself a shut-out, and the gate tidies up.
fn first_five_minutes() -> List<Event> {
  [
    Event { at: at(0s), action: :attempt(bo("192.0.2.1")) },
    Event { at: at(1m), action: :attempt(bo("192.0.2.9", "zed@example.org")) },
    Event { at: at(2m), action: :offence(ip("192.0.2.9"), :talked_early) },
    Event { at: at(3m), action: :offence(ip("192.0.2.9"), :talked_early) },
    Event { at: at(4m), action: :sweep(9) },
    Event { at: at(5m - 1us), action: :attempt(bo("192.0.2.2")) },
  ]
}

test "a retry gets through at either end of the window" {
  var state = State {}
  retry = bo("192.0.2.3", "ANN@example.org")
  when = at(each(5m, 48h))
  story =
    wait_and_retry(edit state, usual, bo("192.0.2.1"), at(0s), first_five_minutes(), retry, when)
  expect story is some(Story { retry: :accepted(_), admitted_meanwhile: [], .. })
}

test "a stranger gets in once the delay has passed, and no sooner" {
  var state = State {}
  events = first_five_minutes() + [Event { at: at(5m), action: :attempt(bo("192.0.2.3")) }]
  expect try_to_skip_the_wait(edit state, usual, bo("192.0.2.1"), at(0s), events)
    == [bo("192.0.2.3")]
}

test "a list still gets through after its stale addresses, if they're at its own domain" {
  (sender, is_accepted) = each(("b-1@FAR.test", true), ("b-1@other.test", false))
  stale = List.filled_by(30, n => Attempt { ..bo("192.0.2.1", "gone{n}@example.org"), sender })
  var state = State {}
  _ = judge(edit state, usual, bo("192.0.2.1"), at(0s))
  ruling = write_to_those_who_left(edit state, usual, bo("192.0.2.1"), at(5m), stale, at(1h))
  expect (ruling is some(:accepted(_))) == is_accepted
}

test "only the caller who misbehaved is shut out" {
  (address, is_shut_out) = each(("192.0.2.1", false), ("192.0.2.9", true))
  var state = State {}
  expect (behave(edit state, usual, ip(address), first_five_minutes(), at(5m)) is not none)
    == is_shut_out
}
