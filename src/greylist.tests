import ./helpers { at }

const timing = Timing { delay: 5m, window: 48h, remember: 840h }

fn to(recipient: Str) -> Triplet { (Network("192.0.2.0/24"), "bo@far.test", recipient) }

// Describes the outcome of an attempt, with the time at which a retry will get through.
fn Greylist.outcome(edit self, triplet: Triplet, elapsed: Duration) -> Text {
  match @attempt(triplet, Caller("192.0.2.1/32"), timing, at(elapsed)) {
    :admitted => "admitted"
    :no_room => "no room"
    :deferred(deferral) => "{deferral.reason.name} until {deferral.opens - at(0s)}"
  }
}

test "a retry gets through anywhere in the window, however many early ones came before" {
  var list = Greylist.new()
  expect list.outcome(to("ann"), 0s) == "first_attempt until 300s"
  for early in [0s, 1m, 5m - 1ms] {
    expect list.outcome(to("ann"), early) == "too_early until 300s"
  }

  expect list.outcome(to("ann"), each(5m, 1h, 48h)) == "admitted"
}

test "a retry after the window starts a new wait" {
  var list = Greylist.new()
  _ = list.outcome(to("ann"), 0s)
  expect list.outcome(to("ann"), 48h + 1s) == "too_late until 173101s"
  expect list.outcome(to("ann"), 48h + 301s) == "admitted"
}

test "another network, sender or recipient has a wait of its own" {
  var list = Greylist.new()
  _ = list.outcome(to("ann"), 0s)
  (network, sender, _) = to("ann")
  other: Triplet = match each(0..3) {
    0 => (Network("192.0.3.0/24"), sender, "ann")
    1 => (network, "", "ann")
    else => to("cy")
  }

  expect list.outcome(other, 5m) == "first_attempt until 600s"
}

test "a wait that began while the clock was years ahead still takes only the delay" {
  var list = Greylist.new()
  _ = list.outcome(to("ann"), 90_000h)
  expect list.outcome(to("ann"), 0s) == "first_attempt until 300s"
  expect list.outcome(to("ann"), 5m) == "admitted"
}

// Takes a triplet through its wait, which ends after 5 minutes.
fn Greylist.introduce(edit self, triplet: Triplet) {
  expect @outcome(triplet, 0s) == "first_attempt until 300s"
  expect @outcome(triplet, 5m) == "admitted"
}

test "a known triplet comes straight in, for as long as it keeps calling" {
  var list = Greylist.new()
  list.introduce(to("ann"))
  expect list.outcome(to("ann"), 5m + 840h) == "admitted"
  expect list.outcome(to("ann"), 5m + 1_680h) == "admitted"
  expect list.outcome(to("ann"), 5m + 2_520h + 1ms).starts_with("first_attempt")
}

test "a sender who is known to three recipients comes straight in for the rest" {
  var list = Greylist.new()
  for name in ["ann", "cy", "di"] { list.introduce(to(name)) }
  (network, sender, _) = to("ed")
  expect list.outcome((Network("192.0.3.0/24"), sender, "ed"), 1h) != "admitted"
  expect list.outcome((network, "bo@far.tes", "ed"), 1h) != "admitted"
  expect (copy list).outcome(to("ed"), 841h) != "admitted"
  expect list.outcome(to("ed"), 1h) == "admitted"
}

test "bounces never become regular" {
  var list = Greylist.new()
  for name in ["ann", "cy", "di", "ed"] { list.introduce((Network("192.0.2.0/24"), "", name)) }
}

// If each question read the network's rows, or the domain's, this would run out of time.
test "asking about a domain is quick when its network has all of its known combinations" {
  var list = Greylist.new()
  network = Network("192.0.2.0/24")
  for n in 0..20_000 {
    triplet: Triplet = (network, "b-{n}@list.test", if n % 2 == 0 { "ann" } else { "postmaster" })
    _ = list.admit(triplet, at(0s), quota_of_known)
  }

  for _ in 0..20_000 {
    expect list.is_domain_known(network, "list.test", timing, at(840h))
    expect not list.is_domain_known(network, "list.test", timing, at(841h))
    expect not list.is_domain_known(network, "spam.test", timing, at(0s))
  }
}

test "only what has expired is forgotten" {
  var list = Greylist.new()
  list.introduce(to("ann"))
  _ = list.outcome(to("cy"), 0s)
  times: List<Duration> = [48h, 48h + 1ms, 5m + 840h, 5m + 840h + 1ms]
  expect times.map(time => list.forget_expired(timing, at(time), 9)) == [0, 1, 0, 1]
}

const small = Quota { per_network: 2, in_all: 3 }

fn Greylist.try_from(edit self, network: Str, recipient: Str, elapsed: Duration) -> Outcome {
  triplet: Triplet = (Network(network), "", recipient)
  room = Room { quota: small, share: 1, ceiling: small }
  @attempt(triplet, Caller(network), timing, at(elapsed), room, known: small)
}

test "a flood of strangers is turned away, and those who are waiting keep their place" {
  var list = Greylist.new()
  for name in ["ann", "cy"] { expect list.try_from("a", name, 0s) is :deferred(_) }
  expect list.try_from("a", "di", 0s) is :no_room
  expect list.try_from("b", "ann", 0s) is :deferred(_)
  expect list.try_from("c", "ann", 0s) is :no_room
  expect list.try_from("a", "ann", 5m) is :admitted
  expect list.try_from("a", "di", 5m) is :deferred(_)
}

// Makes four first attempts, and returns how many of them began a wait. A caller's network is the
// first letter of its name.
fn Greylist.flood(edit self, caller: Str) -> Int {
  room = Room { quota: small, share: 1, ceiling: Quota { per_network: 4, in_all: 6 } }
  var begun = 0
  for n in 0..4 {
    triplet: Triplet = (Network(caller.first_bytes(1)), caller, "user{n}")
    if @attempt(triplet, Caller(caller), timing, at(0s), room) is :deferred(_) { begun += 1 }
  }

  begun
}

test "once a quota is used up, each caller still gets its share, as far as the ceiling" {
  var list = Greylist.new()
  expect ["a1", "a2", "a3", "a4"].map(caller => list.flood(caller)) == [2, 1, 1, 0]
  expect ["b1", "c1", "d1"].map(caller => list.flood(caller)) == [1, 1, 0]
}

test "a wait that begins again stays in the share of the caller who first began it" {
  var list = Greylist.new()
  _ = list.attempt(to("ann"), Caller("first"), timing, at(0s))
  _ = list.attempt(to("ann"), Caller("second"), timing, at(each(-1h, 49h)))
  expect list.waiting.get(to("ann"))?.holder == Caller("first")
}

test "when too many are known, a full network forgets its own oldest before anyone else's" {
  var list = Greylist.new()
  for hour, (network, name) in [("b", "ann"), ("a", "di"), ("a", "cy"), ("a", "ann")] {
    _ = list.try_from(network, name, 1h * hour)
    expect list.try_from(network, name, 1h * hour + 5m) is :admitted
  }

  expect list.known.all().keys().map(key => "{key.0} {key.2}") == ["a ann", "a cy", "b ann"]
  _ = list.try_from("c", "ann", 5h)
  expect list.try_from("c", "ann", 6h) is :admitted
  expect list.known.all().keys().map(key => "{key.0} {key.2}") == ["a ann", "a cy", "c ann"]
}
