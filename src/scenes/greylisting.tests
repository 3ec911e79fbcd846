// Strangers wait, and then get through.
import tasks
import server/scenarios { move_clock, power_loss, start }
import ./helpers { attempt, begin_mail, code, say, wait_until_due, with_server }

with scenarios

test "a stranger gets through after the delay, despite an early retry and a power failure" {
  with_server(() => {
    expect attempt("ann@example.org").starts_with("451 4.7.1 Greylisted")
    move_clock(4m)
    expect code(attempt("ann@example.org")) == "451"
    power_loss()
    start([])
    move_clock(1m)
    expect attempt("Ann@Example.org", "BO@far.test") == "250 2.1.5 OK"
    expect code(attempt("ann@example.org", "eve@far.test")) == "451"
  })
}

test "a stranger whose address is unusual gets through like any other" {
  with_server(() => {
    sender = each("list-ann%example.org@far.test", "host!bo@far.test", `"bo@home"@far.test`)
    expect code(attempt("ann@example.org", sender)) == "451"
    move_clock(5m)
    expect code(attempt("ann@example.org", sender)) == "250"
  })
}

test "whatever fails, a stranger who was told to wait gets through afterward" {
  with_server(() => {
    begin_mail("first")
    reply = simulate(() => say("first", "RCPT TO:<ann@example.org>"))
    expect code(reply) != "250"
    power_loss()
    start([])
    move_clock(5m)
    if reply.contains("Greylisted") { expect code(attempt("ann@example.org")) == "250" }
  })
}

test "a caller who got through is remembered for 35 days, across restarts" {
  with_server(() => {
    wait_until_due()
    expect code(attempt("ann@example.org")) == "250"
    power_loss()
    start([])
    move_clock(34 * 24h)
    expect code(attempt("ann@example.org")) == "250"
    move_clock(36 * 24h)
    expect code(attempt("ann@example.org")) == "451"
  })
}

test "callers who race share one wait" {
  with_server(() => {
    for i in 0..3 { begin_mail("bo-{i}") }
    first = simulate(only: [], () => {
      tasks.map_index(3, i => say("bo-{i}", "RCPT TO:<ann@example.org>"))
    })

    (promise, _) = first[0].cut_text(" (ref ")
    expect promise.contains("Greylisted") and first.all(reply => reply.starts_with(promise))
    move_clock(5m)
    expect tasks.map_index(3, i => code(say("bo-{i}", "RCPT TO:<ann@example.org>")))
      == ["250", "250", "250"]
  })
}
