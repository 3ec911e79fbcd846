import ./helpers { at }

test "an offence fades in a straight line, and counts until it's gone" {
  incident = Incident { offence: :talked_early, at: at(0s) }
  times: List<Duration> = [-1s, 0s, 1s, 6h, 12h, 24h - 1ms, 24h, 90_000h]
  expect times.map(time => incident.points(24h, at(time))) == [0, 60, 60, 45, 30, 1, 0, 0]
}

test "incidents of one kind share a reason, and faded ones aren't listed" {
  incidents = [
    Incident { offence: :tried_to_relay, at: at(-30h) },
    Incident { offence: :guessed_address, at: at(-13h) },
    Incident { offence: :talked_early, at: at(-12h) },
    Incident { offence: :guessed_address, at: at(-1h) },
  ]
  score = of(incidents, 24h, at(0s))
  expect score.total == 45
  expect score.reasons == [
    Reason { offence: :guessed_address, count: 2, points: 15 },
    Reason { offence: :talked_early, count: 1, points: 30 },
  ]
}

test "an offence counts to the last microsecond of any fade time" {
  incident = Incident { offence: :talked_early, at: at(0s) }
  expect incident.points(1s + 1us, at(1s)) == 1
  expect incident.points(forever, at(1s)) == 60
}
