// The gate agrees with itself when the clock is set back, or the store can't tell the time.
import runtime
import server/scenarios { close, kill, move_clock, run_command, set_disk_fault, start, wait }
import ./helpers {
  attempt, barge_in, begin_mail, code, explain, operate, reference_in, say, score_now, send,
  with_server,
}

with scenarios

test "just after the clock steps back, the greeting and the operator agree about a score" {
  with_server(() => {
    expect code(attempt("ann@example.org")) == "451"
    move_clock(-50s)
    expect code(barge_in()) == "220" and code(barge_in()) == "421"
    expect explain("127.0.0.1").starts_with("127.0.0.1/32 is shut out now.") and score_now() == 120
    expect code(send("polite", "")) == "421"
    expect operate("pardon 127.0.0.1") == "Cleared 120 points.\n"
  })
}

test "just after the clock steps back, a rule that has lapsed stays lapsed for everyone" {
  with_server(() => {
    _ = operate("block --from far.test --for 10s")
    wait(11s)
    expect code(attempt("ann@example.org")) == "451"
    move_clock(-50s)
    expect operate("rules") == ""
    expect code(attempt("ann@example.org")) == "451"
    expect run_command("revoke 1").exit_code == 1
  })
}

table Shift | seconds: Int {
  back      | -50
  just_back | -5
  far_back  | -70
  ahead     | 25
}

type Deed = offend | block_briefly | nothing | restart
type Happenings = List<(Shift, Deed)> where it.size <= 4

// The reply that `explain` and `rules` lead the operator to expect for Bo's mail.
fn reply_foretold() -> Text {
  if explain("127.0.0.1").contains(" is shut out now.") { return "421 at the greeting" }
  if operate("rules").is_empty() { "451" } else { "550" }
}

fn reply_given() -> Text {
  if code(send("bo", "")) == "421" {
    close("bo")
    return "421 at the greeting"
  }

  replies = say("bo", "HELO far.test\r\nMAIL FROM:<bo@far.test>\r\nRCPT TO:<ann@example.org>")
  close("bo")
  code(replies.lines()[2])
}

test "however the clock moves, the gate does what the operator is told" (happenings: Happenings) {
  with_server("--score-limit 60 --pause 50ms --delay 1h", () => {
    expect reply_given() == "451"
    for (shift, deed) in happenings {
      move_clock(1s * shift.seconds)
      match deed {
        :offend => _ = barge_in()
        :block_briefly => _ = operate("block --from far.test --for 20s")
        :nothing => {}
        :restart => {
          kill()
          start([])
        }
      }

      // A rule may lapse, or an offence come to count, while the call is made.
      before = reply_foretold()
      given = reply_given()
      expect given == before or given == reply_foretold()
    }

    points = score_now() else panic("no score")
    expect operate("pardon 127.0.0.1") == "Cleared {points} points.\n"
    for number in 1..=happenings.size {
      is_listed = operate("rules").lines().any(line => line.starts_with("{number} "))
      expect (run_command("revoke {number}").exit_code == 0) == is_listed
    }
  })
}

test "callers are greeted and the operator is answered while nothing can be saved" {
  with_server(() => {
    begin_mail("bo")
    _ = barge_in()
    line = operate("block --from junk.test")
    if each(false, true) {
      runtime.simulate_memory_shortage(true)
    } else {
      set_disk_fault(each(:full, :error))
    }

    expect not say("bo", "RCPT TO:<ann@example.org>").contains("Greylisted")
    expect code(send("di", "")) == "220"
    expect score_now() == 60 and operate("rules") == line
  })
}

test "a refusal is explained while the disk is stuck" {
  with_server(() => {
    reference = reference_in(attempt("ann@example.org"))
    set_disk_fault(:slow(1h))
    expect attempt("cy@example.org") == ""
    expect explain(each(reference, "ann@example.org")).contains("so a wait began")
  })
}
