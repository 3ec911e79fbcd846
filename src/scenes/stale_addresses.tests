// A mailing list that's known may name people who have left, at no cost.
import tasks
import server/scenarios { move_clock, power_loss, start }
import ./helpers {
  attempt, begin_mail, code, deliver, explain, get_through, mailbox_list, reference_in, say,
  score_now, spooled_for, with_server,
}

with scenarios

test "a known list's message is delivered, and only its stale addresses bounce" {
  with_server(() => {
    get_through("news@list.test", "ann@example.org")
    begin_mail("list", "news@list.test")
    expect code(say("list", "RCPT TO:<ann@example.org>")) == "250"
    for n in 1..=30 {
      expect say("list", "RCPT TO:<gone{n}@example.org>").starts_with("550 5.1.1 No such mailbox (")
    }

    deliver("list")
    expect spooled_for() == ["ann@example.org"]
    expect score_now() == 0
    expect code(attempt("cy@example.org", "colleague@list.test")) == "451"
  })
}

test "a known list with a sender for each recipient isn't shut out, and each sender still waits" {
  with_server(() => {
    get_through("news@list.test", "ann@example.org")
    power_loss()
    start([])
    for n in 1..=30 {
      expect code(attempt("gone{n}@example.org", "b-{n}@LIST.test")) == "550"
    }

    expect score_now() == 0
    expect code(attempt("cy@example.org", "b-1@LIST.test")) == "451"
  })
}

test "a list is excused from its first accepted recipient on, and keeps its earlier points" {
  with_server(() => {
    expect code(attempt("ann@example.org", "pat@new.test")) == "451"
    expect code(attempt("gone1@example.org", "pat@new.test")) == "550"
    move_clock(5m)
    begin_mail("pat", "pat@new.test")
    expect code(say("pat", "RCPT TO:<ann@example.org>")) == "250"
    expect code(say("pat", "RCPT TO:<gone2@example.org>")) == "550"
    expect explain("127.0.0.1").contains("\n  10  guessed at an address (1 time)\n  10  in all")
  })
}

test "being excused doesn't keep a list known" {
  with_server("--delay 1s --window 4s --remember 4s --pause 50ms", () => {
    expect code(attempt("ann@example.org", "news@list.test")) == "451"
    move_clock(1s)
    begin_mail("list", "news@list.test")
    expect code(say("list", "RCPT TO:<ann@example.org>")) == "250"
    move_clock(2s)
    expect code(say("list", "RCPT TO:<gone1@example.org>")) == "550" and score_now() == 0
    move_clock(3s)
    expect code(say("list", "RCPT TO:<gone2@example.org>")) == "550" and score_now() == 10
  })
}

test "postmaster makes no domain known in any spelling, even if it's in the list" {
  with_server(list: "{mailbox_list}PostMaster@example.org", () => {
    get_through(
      "x@spam.test",
      each("Postmaster", "postmaster@example.org", `"postmaster"@example.org`),
    )
    expect code(attempt("gone1@example.org", "x@spam.test")) == "550"
    expect score_now() == 10
  })
}

test "a known list and a guesser who race from one address are each judged by their own domain" {
  with_server(() => {
    get_through("news@list.test", "ann@example.org")
    for i in 0..12 {
      begin_mail("caller-{i}", if i % 4 == 0 { "x@spam.test" } else { "b-{i}@list.test" })
    }

    replies = simulate(only: [], () => {
      tasks.map_index(12, i => code(say("caller-{i}", "RCPT TO:<gone{i}@example.org>")))
    })

    expect replies == List<Text>.filled(12, "550") and score_now() == 30
  })
}

test "an excused address is explained by the facts at the time, after a restart too" {
  with_server("--remember 48h", () => {
    get_through("news@list.test", "ann@example.org")
    excused = reference_in(attempt("gone1@example.org", "b-1@LIST.test"))
    move_clock(49h)
    scored = reference_in(attempt("gone2@example.org", "b-2@LIST.test"))
    power_loss()
    start([])
    expect explain(excused).contains("cost no points, since list.test is known from 127.0.0.0/24.")
    expect explain("b-1@list.test").contains(excused)
    expect not explain(scored).contains("no points") and score_now() == 10
  })
}
