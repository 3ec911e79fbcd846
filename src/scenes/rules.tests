// What allows and blocks do to callers.
import tasks
import server/scenarios { move_clock, power_loss, start, stored_rows }
import ./helpers {
  attempt, begin_mail, code, deliver, explain, get_through, operate, reference_in,
  restart_with_list, say, score_now, spooled_for, with_server,
}

with scenarios

test "a block applies from the next RCPT, and those already accepted still get the message" {
  with_server(() => {
    get_through("bo@far.test", "ann@example.org")
    begin_mail("bo")
    expect code(say("bo", "RCPT TO:<ann@example.org>")) == "250"
    line = operate("block --from far.test --note secret")
    for name in ["cy", "gone", "ann"] {
      reply = say("bo", "RCPT TO:<{name}@example.org>")
      expect reply == "550 5.7.1 Refused by local policy (ref {reference_in(reply)})"
      expect explain(reference_in(reply)).ends_with(line)
    }

    expect code(say("bo", `RCPT TO:<"PostMaster"@example.org>`)) == "451"
    deliver("bo")
    expect spooled_for() == ["ann@example.org"]
    expect score_now() == 0
  })
}

test "a refusal is explained by the lowest-numbered rule that decided it, after that has gone" {
  with_server(() => {
    get_through("bo@far.test", "ann@example.org")
    lines = [
      "allow --from far.test",
      "allow --ip 127.0.0.0/8 --note wide",
      "allow --ip 127.0.0.1",
      "block --ip 127.0.0.0/16",
      "block --from junk.test --note junk",
      "block --ip 127.0.0.1 --from junk.test",
    ].map(arguments => operate(arguments))
    excused = attempt("gone@example.org")
    blocked = attempt("gone@example.org", "x@junk.test")
    for number in 1..=6 { _ = operate("revoke {number}") }
    power_loss()
    start([])
    expect excused == "550 5.1.1 No such mailbox (ref {reference_in(excused)})"
    expect explain(reference_in(excused)).ends_with(lines[1])
    expect explain(reference_in(blocked)).ends_with(lines[4])
  })
}

test "a sender who got in by an allow is a stranger once it has lapsed" {
  with_server(() => {
    _ = operate("allow --to ann@example.org --for 15m")
    expect code(attempt("ann@example.org")) == "250" and code(attempt("cy@example.org")) == "451"
    move_clock(10m)
    expect code(attempt("ann@example.org")) == "250"
    move_clock(5m)
    expect explain(reference_in(attempt("ann@example.org"))).contains("so a wait began")
    expect code(attempt("gone@example.org")) == "550" and score_now() == 10
  })
}

test "a rule stays when its mailbox leaves the list, and lets no mail in for it" {
  with_server(() => {
    _ = operate("allow --to cy@example.org")
    restart_with_list("ann@example.org")
    expect attempt("cy@example.org").starts_with("550 5.1.1")
    expect operate("rules") == "1 allow to=cy@example.org\n"
  })
}

test "callers who race with a block are each accepted or blocked, and all are blocked after it" {
  with_server(() => {
    _ = operate("allow --ip 127.0.0.1")
    for i in 0..3 { begin_mail("bo-{i}") }
    name_ann = "RCPT TO:<ann@example.org>"
    (during, after) = simulate(
      only: [],
      () => tasks.all(
        () => tasks.map_index(2, i => say("bo-{i}", name_ann)),
        () => {
          _ = operate("block --from far.test")
          say("bo-2", name_ann)
        },
      ),
    )

    expect during.all(reply => code(reply) == "250" or reply.starts_with("550 5.7.1 Refused"))
    expect after.starts_with("550 5.7.1 Refused")
    expect stored_rows("greylist.waiting").is_empty() and stored_rows("greylist.known").is_empty()
  })
}
