// Each refusal is recorded, and the operator can have it explained.
import server/scenarios {
  count_writes_containing, kill, move_clock, power_loss, run_command, set_disk_fault, start,
  stored_rows,
}
import ./helpers {
  attempt, barge_in, explain, no_refusals, reference_in, say, send, wait_until_due, with_server,
}

with scenarios

test "a refusal is saved before its reference is given, without the line that the caller sent" {
  with_server(() => {
    _ = send("eve", "")
    reference = reference_in(say("eve", "Dear Ann, here is my secret"))
    power_loss()
    [row] = stored_rows("logbook.entries") else panic("not one entry")
    expect row.key.contains(reference)
    expect count_writes_containing("secret") == 0
  })
}

test "with a full disk, a stranger is told to come back and isn't let in" {
  with_server(() => {
    set_disk_fault(:full)
    expect attempt("ann@example.org") == "451 4.3.0 Local error, please try again later"
  })
}

test "the operator can explain each kind of refusal" {
  with_server("--score-limit 999 --max-size 5", () => {
    wait_until_due()
    _ = send("bo", "")
    for (lines, why) in [
      ("BUY NOW", "isn't an SMTP command"),
      ("NOOP {"x".repeat(3_000)}", "too long"),
      ("STARTTLS", "a command that the gate doesn't offer"),
      ("HELO", "malformed"),
      ("MAIL FROM:<> RET=FULL", "a parameter"),
      ("MAIL FROM:<>", "before HELO"),
      ("HELO far.test\r\nDATA", "before MAIL"),
      ("MAIL FROM:<bo@far.test>\r\nDATA", "none of its recipients"),
      ("RCPT TO:<zed@example.org>", "wasn't in the list"),
      ("RCPT TO:<zed@far.test>", "doesn't relay"),
      ("RCPT TO:<cy@example.org>", "weren't known from 127.0.0.0/24"),
      ("RCPT TO:<cy@example.org>", "too early"),
      ("RCPT TO:<ann@example.org>\r\nDATA\r\nhello\r\n.", "larger than --max-size"),
    ] {
      expect explain(reference_in(say("bo", lines))).contains(why)
    }

    expect explain("Ann@example.org --last 1").contains("larger than --max-size")
    expect explain("").count("Refusal ") == 10
    expect explain("nobody@far.test") == no_refusals
    expect run_command("explain 0123").exit_code == 1
  })
}

test "a retry after the window is explained" {
  with_server(() => {
    _ = attempt("ann@example.org")
    move_clock(49h)
    expect explain(reference_in(attempt("ann@example.org"))).contains("its window had closed")
  })
}

test "a refusal for conduct is explained by the score at the time, after a restart too" {
  with_server(() => {
    _ = barge_in()
    move_clock(6h)
    reference = reference_in(barge_in())
    kill()
    expect run_command("explain").stderr.contains("can't reach a running gate")
    start([])

    expect explain("127.0.0.1").starts_with("127.0.0.1/32 is shut out now.")
    move_clock(12h)
    expect explain(reference).contains(" 105  talked before the greeting (2 times)\n")
    expect explain("127.0.0.1").starts_with("""
      127.0.0.1/32 is not shut out now. The limit is 100.
        45  talked before the greeting (2 times)
        45  in all
      """)
  })
}
