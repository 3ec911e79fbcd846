import ./helpers { at, ip, usual }

// Returns the code of the reply to a recipient.
fn State.call(edit self, from: Str, elapsed: Duration, to: Str = "ann@example.org") -> Text {
  match judge_recipient(edit self, usual, ip(from), "bo@far.test", to, at(elapsed)) {
    :accepted(_) => "250"
    :refused(cause) => cause.reply().first_bytes(3)
  }
}

fn State.total(self, from: Str) -> Int {
  @conduct.score(origin.caller_at(ip(from)), usual.fade, at(0s)).total
}

test "a retry gets through from a neighbour, even when the first caller has been shut out" {
  (first, neighbour, outsider) = each(
    ("192.0.2.1", "192.0.2.254", "192.0.3.1"),
    ("::ffff:192.0.2.1", "192.0.2.2", "::ffff:192.0.3.1"),
    ("2001:db8:1:1::1", "2001:db8:1:2::1", "2001:db8:2:1::1"),
  )
  var state = State {}
  expect state.call(first, 0s) == "451"
  expect charge(edit state, usual, ip(first), :talked_early, at(0s)) is none
  expect charge(edit state, usual, ip(first), :talked_early, at(0s)) is some(:bad_conduct(_, 100))
  expect state.call(first, 5m) == "421"
  expect state.call(outsider, 5m) == "451"
  expect state.call(neighbour, 5m) == "250"
}

test "ten guesses shut a caller out, and it then learns nothing until its score has faded" {
  var state = State {}
  for n in 0..10 {
    expect state.call("192.0.2.1", 0s, "guess{n}@example.org") == "550"
  }

  expect state.call("192.0.2.1", 0s, each("ann@example.org", "zed@example.org")) == "421"
  expect charge(edit state, usual, ip("192.0.2.1"), :garbled_command, at(0s)) is not none
  expect state.total("192.0.2.1") == 100

  expect state.call("192.0.2.1", 144m - 1ms) == "421"
  expect state.call("192.0.2.1", 144m) == "451"
}

test "the same wrong address counts once, until it has faded" {
  var state = State {}
  _ = state.call("192.0.2.1", -24h, "zed@example.org")
  for to in ["zed@example.org", "ZED@example.org", "ann@far.test", "ann@far.test"] {
    expect state.call("192.0.2.1", 0s, to) == "550"
  }

  expect state.total("192.0.2.1") == 35
}

// Makes first attempts with different senders, and returns how many of them began a wait.
fn State.flood(edit self, from: Str, attempts: Int) -> Int {
  var begun = 0
  for n in 0..attempts {
    ruling = judge_recipient(edit self, usual, ip(from), "{n}@{from}", "ann@example.org", at(0s))
    if ruling is :refused(:greylisted(_)) { begun += 1 }
  }

  begun
}

test "a polite stranger gets through, though every other address in its network floods the gate" {
  var state = State {}
  expect state.flood("192.0.2.0", 2_001) == 2_000
  for host in 1..255 { expect state.flood("192.0.2.{host}", 11) == 10 }
  expect state.call("192.0.2.255", 0s) == "451"
  expect state.call("192.0.2.255", 5m) == "250"
}
