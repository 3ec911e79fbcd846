import ./helpers { at, ip, terms, usual }

// Returns the code of the reply to a recipient.
fn State.call(
  edit self,
  from: Str,
  elapsed: Duration,
  to: Str = "ann@example.org",
  sender: Str = "bo@far.test",
) -> Text {
  match judge_recipient(edit self, usual, ip(from), sender, to, at(elapsed)) {
    :accepted(_) => "250"
    :refused(cause) => cause.reply().first_bytes(3)
  }
}

fn State.total(self, from: Str) -> Int {
  @conduct.score(origin.caller_at(ip(from)), usual.fade, at(0s)).total
}

test "a retry gets through from a neighbour, even when the first caller has been shut out" {
  (first, neighbour, outsider) = each(
    ("192.0.2.1", "192.0.2.254", "192.0.3.1"),
    ("::ffff:192.0.2.1", "192.0.2.2", "::ffff:192.0.3.1"),
    ("2001:db8:1:1::1", "2001:db8:1:2::1", "2001:db8:2:1::1"),
  )
  var state = State {}
  expect state.call(first, 0s) == "451"
  expect charge(edit state, usual, ip(first), :talked_early, at(0s)) is none
  expect charge(edit state, usual, ip(first), :talked_early, at(0s)) is some(:bad_conduct(_, 100))
  expect state.call(first, 5m) == "421"
  expect state.call(outsider, 5m) == "451"
  expect state.call(neighbour, 5m) == "250"
}

test "ten guesses shut a caller out, and it then learns nothing until its score has faded" {
  var state = State {}
  for n in 0..10 {
    expect state.call("192.0.2.1", 0s, "guess{n}@example.org") == "550"
  }

  expect state.call("192.0.2.1", 0s, each("ann@example.org", "zed@example.org")) == "421"
  expect charge(edit state, usual, ip("192.0.2.1"), :garbled_command, at(0s)) is not none
  expect state.total("192.0.2.1") == 100

  expect state.call("192.0.2.1", 144m - 1ms) == "421"
  expect state.call("192.0.2.1", 144m) == "451"
}

test "the same wrong address counts once, until it has faded" {
  var state = State {}
  _ = state.call("192.0.2.1", -24h, "zed@example.org")
  for to in ["zed@example.org", "ZED@example.org", "ann@far.test", "ann@far.test"] {
    expect state.call("192.0.2.1", 0s, to) == "550"
  }

  expect state.total("192.0.2.1") == 35
}

// A gate where the sender got through to the recipient from 192.0.2.1, at 0s.
fn knowing(sender: Str, recipient: Str = "ann@example.org") -> State {
  var state = State {}
  expect state.call("192.0.2.1", -5m, recipient, sender) == "451"
  expect state.call("192.0.2.1", 0s, recipient, sender) == "250"
  state
}

test "a wrong address is excused only in our domains, for the domain and network that are known" {
  (from, sender, to, points) = each(
    ("192.0.2.9", "B-1@LIST.test", "Gone@EXAMPLE.org", 0),
    ("::ffff:192.0.2.9", `"b@spam.test"@list.test`, "gone@example.org", 0),
    ("192.0.2.9", `"b@list.test"@spam.test`, "gone@example.org", 10),
    ("192.0.3.1", "news@list.test", "gone@example.org", 10),
    ("192.0.2.1", "news@mail.list.test", "gone@example.org", 10),
    ("192.0.2.1", "news@list.tes", "gone@example.org", 10),
    ("192.0.2.1", "list.test", "gone@example.org", 10),
    ("192.0.2.1", "", "gone@example.org", 10),
    ("192.0.2.1", "news@list.test", "gone", 10),
    ("192.0.2.1", "news@list.test", "cy@else.test", 25),
  )
  var state = knowing(each("News@List.test", `"news@home"@list.test`))
  expect state.call(from, 0s, to, sender) == "550"
  expect state.total(from) == points
}

test "postmaster makes no domain known, and nor does a sender who has none" {
  (sender, recipient) = each(
    ("x@spam.test", "postmaster"),
    ("x@spam.test", "POSTMASTER@Example.org"),
    ("x@spam.test", "postmaster+a@example.org"),
    ("", "ann@example.org"),
    ("root", "ann@example.org"),
  )
  var state = knowing(sender, recipient)
  expect state.call("192.0.2.1", 0s, "gone@example.org", sender) == "550"
  expect state.total("192.0.2.1") == 10
}

test "a domain is known until the last of its senders is forgotten, however often it's excused" {
  var state = knowing("news@list.test")
  for time in [1h, 2h] {
    _ = state.call("192.0.2.1", time, sender: "alerts@list.test")
  }

  rulings = [841h, 842h, 842h + 1us].map(time => {
    judge_recipient(edit state, usual, ip("192.0.2.1"), "b@list.test", "gone@example.org", at(time))
  })

  excused = Ruling.refused(:stale_address("list.test"))
  expect rulings == [excused, excused, :refused(:no_such_mailbox)]
}

test "a known sender's other offences still count, and shut it out" {
  var state = knowing("bo@far.test")
  for _ in 0..2 {
    _ = charge(edit state, usual, ip("192.0.2.1"), :talked_early, at(0s))
  }

  expect state.call("192.0.2.1", 0s, "gone@example.org") == "421"
  expect state.total("192.0.2.1") == 120
}

// Makes first attempts with different senders, and returns how many of them began a wait.
fn State.flood(edit self, from: Str, attempts: Int) -> Int {
  var begun = 0
  for n in 0..attempts {
    ruling = judge_recipient(edit self, usual, ip(from), "{n}@{from}", "ann@example.org", at(0s))
    if ruling is :refused(:greylisted(_)) { begun += 1 }
  }

  begun
}

test "a polite stranger gets through, though every other address in its network floods the gate" {
  var state = State {}
  expect state.flood("192.0.2.0", 2_001) == 2_000
  for host in 1..255 { expect state.flood("192.0.2.{host}", 11) == 10 }
  expect state.call("192.0.2.255", 0s) == "451"
  expect state.call("192.0.2.255", 5m) == "250"
}

test "a pardon clears one IPv6 /64, and a wrong address then counts again" {
  var state = State {}
  for from in ["2001:db8:1:1::1", "2001:db8:1:2::1"] { _ = state.call(from, 0s, "zed@example.org") }
  expect pardon(edit state, usual, ip("2001:db8:1:1::9"), at(12h)) == 5
  expect state.total("2001:db8:1:1::1") == 0 and state.total("2001:db8:1:2::1") == 10
  _ = state.call("2001:db8:1:1::1", 0s, "zed@example.org")
  expect state.total("2001:db8:1:1::1") == 10
}

// ## Rules

fn State.give(edit self, lines: [Str]) {
  for line in lines { _ = add_rule(edit self, terms(line), at(0s)) }
}

// Makes an attempt, and returns why it was told to wait, or none if it got through.
fn State.why_it_waits(
  edit self,
  elapsed: Duration,
  sender: Str = "bo@far.test",
) -> greylist.WaitReason? {
  match judge_recipient(edit self, usual, ip("192.0.2.1"), sender, "ann@example.org", at(elapsed)) {
    :accepted(_) => none
    :refused(:greylisted(deferral)) => deferral.reason
    :refused(cause) => panic("refused with {cause.reply()}")
  }
}

test "a block holds against everything but a narrower allow, in either order" {
  (block, allow, expected) = each(
    ("ip=192.0.2.0/24", "ip=192.0.2.0/25", "250"),
    ("ip=192.0.2.0/24", "ip=192.0.2.0/24 from=far.test", "250"),
    ("ip=::ffff:192.0.2.0/120", "ip=192.0.2.1", "250"),
    ("from=far.test", "ip=0.0.0.0/0 from=far.test", "250"),
    ("to=ann@example.org", "from=far.test to=ann@example.org", "250"),
    ("ip=192.0.2.0/24", "ip=192.0.2.0/24", "550"),
    ("ip=192.0.2.0/24", "ip=::ffff:192.0.2.0/120", "550"),
    ("ip=192.0.2.0/24", "ip=192.0.0.0/16 from=far.test to=ann@example.org", "550"),
    ("ip=192.0.2.0/24", "ip=192.0.2.2", "550"),
    ("ip=192.0.2.0/24", "from=far.test to=ann@example.org", "550"),
    ("from=far.test", "ip=192.0.2.1 to=ann@example.org", "550"),
    ("ip=192.0.2.0/24 to=ann@example.org", "ip=192.0.2.1 from=far.test", "550"),
  )
  var state = State {}
  lines = ["block {block}", "allow {allow}"]
  first = each(0, 1)
  state.give([lines[first], lines[1 - first]])
  expect state.call(each("192.0.2.1", "::ffff:192.0.2.1"), 0s) == expected
}

test "a block stops a known sender and a due retry, and changes nothing" {
  var state = knowing("bo@far.test")
  expect state.call("192.0.2.1", 0s, sender: "di@far.test") == "451"
  state.give(["block from=far.test"])
  (sender, to) = (each("BO@Far.test", "di@far.test"), each("ann@example.org", "gone@example.org"))
  expect judge_recipient(edit state, usual, ip("192.0.2.1"), sender, to, at(1h))
    is :refused(:blocked(_))
  expect state.conduct.score(origin.caller_at(ip("192.0.2.1")), usual.fade, at(1h)).total == 0
  expect revoke_rule(edit state, 1, at(1h))
  expect state.why_it_waits(2m, "di@far.test") == :too_early
  expect state.why_it_waits(840h + 1us) == :first_attempt
}

test "no rule covers relaying or a wrong name with no domain, and no block covers postmaster" {
  (line, to, expected, points) = each(
    ("block ip=192.0.2.1", "Postmaster", "451", 0),
    ("block ip=192.0.2.1", "postmaster@EXAMPLE.org", "451", 0),
    ("block ip=192.0.2.1", "postmaster@else.test", "550", 25),
    ("block ip=192.0.2.1", "zed", "550", 10),
    ("allow ip=192.0.2.1", "postmaster", "250", 0),
    ("allow ip=192.0.2.1", "ann@else.test", "550", 25),
    ("allow ip=192.0.2.1", "zed", "550", 10),
    ("allow ip=192.0.2.1", "zed@example.org", "550", 0),
    ("allow from=far.test", "zed@example.org", "550", 10),
    ("allow ip=192.0.2.1 to=ann@example.org", "zed@example.org", "550", 10),
    ("allow ip=::/0", "ann@example.org", "451", 0),
  )
  var state = State {}
  state.give([line])
  expect state.call("192.0.2.1", 0s, to) == expected and state.total("192.0.2.1") == points
}

test "an allow counts a retry only inside its window, and only if no block would have stopped it" {
  (elapsed, is_due) = each((-1s, false), (5m - 1us, false), (5m, true), (48h, true), (49h, false))
  is_blocked = each(false, true)
  var state = State {}
  expect state.call("192.0.2.1", 0s) == "451"
  state.give(["allow ip=192.0.2.1"])
  if is_blocked { state.give(["block ip=192.0.2.0/24"]) }
  expect state.call("192.0.2.1", elapsed) == "250"
  for number in 1..=2 { _ = revoke_rule(edit state, number, at(elapsed)) }

  // By now the first wait has closed, but one that had been moved to 49h would be open.
  expect state.why_it_waits(50h) == if is_due and not is_blocked { none } else { :too_late }
}

test "a known sender stays known while it's allowed, and its stale addresses stay excused" {
  var state = knowing("bo@far.test")
  state.give(["allow from=far.test"])
  expect state.call("192.0.2.1", 0s, "gone@example.org") == "550" and state.total("192.0.2.1") == 0
  expect state.call("192.0.2.1", 800h) == "250"
  expect revoke_rule(edit state, 1, at(800h))
  expect state.call("192.0.2.1", 1_600h) == "250"
}

test "an allow needs no room for a wait, and doesn't help a caller who is shut out" {
  var state = State {}
  expect state.flood("192.0.2.1", 2_001) == 2_000
  state.give(["allow ip=192.0.2.1"])
  expect state.call("192.0.2.1", 0s) == "250"
  for _ in 0..2 {
    _ = charge(edit state, usual, ip("192.0.2.1"), :talked_early, at(0s))
  }

  expect state.call("192.0.2.1", 0s) == "421"
}

// ## Tags

test "changing the tag neither restarts a wait nor shortens it" {
  spellings = ["ann@example.org", "ann+a@example.org", "ANN+b@example.org"]
  var state = State {}
  expect state.call("192.0.2.1", 0s, each(spellings)) == "451"
  expect state.call("192.0.2.1", 5m - 1us, each(spellings)) == "451"
  expect state.call("192.0.2.2", 5m, each(spellings)) == "250"
  expect state.call("192.0.2.1", 800h, each(spellings)) == "250"
  expect state.total("192.0.2.1") == 0
}

test "a mailbox is one of a sender's three recipients, however many tags it has" {
  var state = knowing("bo@far.test")
  for n in 0..3 {
    expect state.call("192.0.2.1", 0s, "ann+{n}@example.org") == "250"
  }

  expect state.call("192.0.2.1", 0s, "postmaster@example.org") == "451"
}

test "rules match a tagged address as they do its mailbox" {
  (line, to, expected, points) = each(
    ("block to=ann@example.org", "ann+a@example.org", "550", 0),
    ("allow to=ann@example.org", "ann+a@example.org", "250", 0),
    ("block ip=192.0.2.1", "postmaster+a@example.org", "451", 0),
    ("block ip=192.0.2.1", "postmaster+a/b@example.org", "550", 0),
    ("block to=ann@example.org", "ann+a/b@example.org", "550", 10),
    ("allow ip=192.0.2.1 to=ann@example.org", "ann+a/b@example.org", "550", 10),
    ("allow ip=192.0.2.1", "postmaster+a", "550", 10),
  )
  var state = State {}
  state.give([line])
  expect state.call("192.0.2.1", 0s, to) == expected and state.total("192.0.2.1") == points
}
