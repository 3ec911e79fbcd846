import ./helpers { at }

fn Conduct.barge_in(edit self, caller: Str, elapsed: Duration) {
  @record(Caller(caller), Incident { offence: :talked_early, at: at(elapsed) }, 24h, room: 2)
}

test "a caller is forgotten once its latest incident has faded" {
  var conduct = Conduct.new()
  conduct.barge_in("eve", 0s)
  conduct.barge_in("eve", 12h)
  expect conduct.forget_expired(24h, at(35h), 9) == 0
  expect conduct.forget_expired(24h, at(37h), 9) == 1
}

test "when there's no room, the caller who has behaved for longest is forgiven" {
  var conduct = Conduct.new()
  for hour, caller in ["eve", "mal", "eve", "zed"] { conduct.barge_in(caller, 1h * hour) }
  expect conduct.histories.all().keys() == [Caller("eve"), Caller("zed")]
}
