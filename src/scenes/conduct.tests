// Offences add to a caller's score, until it fades or is pardoned.
import tasks
import server/scenarios { close, move_clock, power_loss, start, write_bytes }
import ./helpers {
  attempt, barge_in, begin_mail, code, explain, operate, reference_in, say, score_now, send,
  with_server,
}

with scenarios

test "talking before the greeting twice shuts a caller out, until its score has faded" {
  with_server(() => {
    expect code(barge_in()) == "220"
    expect code(barge_in()) == "421"

    power_loss()
    start([])
    turned_away = write_bytes("polite", "", 10s)
    expect turned_away.bytes().starts_with("421 4.7.0") and turned_away.is_closed()
    move_clock(5h)
    expect code(attempt("ann@example.org")) == "451"
  })
}

test "--fade sets how long a caller stays shut out" {
  with_server("--fade 1h --score-limit 30", () => {
    expect code(barge_in()) == "421"
    move_clock(29m)
    expect code(send("too soon", "")) == "421"
    move_clock(3m)
    expect code(send("later", "")) == "220"
  })
}

test "each lapse of manners costs its points" {
  with_server("--score-limit 60", () => {
    _ = send("eve", "")
    (line, usual_code, allowed) =
      each(("HELO MX.example.org", "250", 1), ("MAIL FROM:<>", "503", 2), ("BUY NOW", "500", 5))
    for _ in 0..allowed { expect code(say("eve", line)) == usual_code }
    expect code(say("eve", line)) == "421"
  })
}

test "the gate's own name is still its own with a final dot" {
  with_server("--score-limit 30", () => {
    _ = send("eve", "")
    expect code(say("eve", "HELO mx.example.org.uk")) == "250"
    expect code(say("eve", "HELO mx.example.org.")) == "421"
  })
}

test "what a proper mail system does costs nothing" {
  with_server("--score-limit 1", () => {
    _ = write_bytes("health check", "", 100ms)
    close("health check")
    for _ in 0..3 { expect code(attempt("ann@example.org")) == "451" }

    begin_mail("bo")
    replies = say("bo", "RCPT TO:<ann@example.org>\r\nDATA\r\nSTARTTLS\r\nRSET\r\nDATA\r\nVRFY ann")
    expect replies.lines().map(line => code(line)) == ["451", "554", "502", "250", "503", "252"]
    close("bo")
    move_clock(5m)
    expect code(attempt("ann@example.org")) == "250"
  })
}

test "a caller gets only ten guesses, even on many connections at once" {
  with_server(() => {
    for i in 0..12 { begin_mail("eve-{i}") }
    replies = simulate(only: [], () => {
      tasks.map_index(12, i => code(say("eve-{i}", "RCPT TO:<guess{i}@example.org>")))
    })

    expect replies.sorted() == List<Text>.filled(2, "421") + List<Text>.filled(10, "550")
  })
}

test "a pardon lets a caller back in, survives a power failure and leaves its refusals" {
  with_server(() => {
    begin_mail("open")
    _ = barge_in()
    reference = reference_in(barge_in())
    record = explain(reference)
    expect operate("pardon 127.0.0.2") == "Cleared 0 points.\n"
    expect operate("pardon {each("127.0.0.1", "::ffff:127.0.0.1")}") == "Cleared 120 points.\n"
    expect code(say("open", "RCPT TO:<ann@example.org>")) == "451"
    power_loss()
    start([])
    expect score_now() == 0 and explain(reference) == record
    expect code(attempt("ann@example.org")) == "451"
  })
}
