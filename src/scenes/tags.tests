// Mail for a tagged address, such as ann+shoes@example.org.
import tasks
import server/scenarios { power_loss, stored_rows }
import ./helpers {
  attempt, begin_mail, code, deliver, explain, mailbox_list, no_refusals, operate, reference_in,
  restart_with_list, say, spooled_for, wait_until_due, with_server,
}

with scenarios

test "accepted mail is in the spool once for each address, with its tag" {
  with_server(() => {
    if each(false, true) { _ = operate("allow --to ann@example.org") } else { wait_until_due() }
    begin_mail("bo")
    for name in ["Ann+Hats", `"ann+hats"`, "ann+a+b", "ann+", "ann"] {
      expect code(say("bo", "RCPT TO:<{name}@example.org>")) == "250"
    }

    expect code(say("bo", "RCPT TO:<cy+hats@example.org>")) == "451"
    deliver("bo")
    power_loss()
    expect spooled_for() == ["ann+hats", "ann+a+b", "ann+", "ann"].map(name => "{name}@example.org")
  })
}

test "callers who race under different tags share one wait" {
  with_server(() => {
    for i in 0..3 { begin_mail("bo-{i}") }
    first = simulate(only: [], () => {
      tasks.map_index(3, i => say("bo-{i}", "RCPT TO:<ann+{i}@example.org>"))
    })

    (promise, _) = first[0].cut_text(" (ref ")
    expect promise.contains("Greylisted") and first.all(reply => reply.starts_with(promise))
    expect stored_rows("greylist.waiting").size == 1
  })
}

test "an address with a + has rules of its own only while it's in the list" {
  with_server(() => {
    restart_with_list("{mailbox_list}ann+work@example.org")
    _ = operate("block --to ann@example.org")
    expect operate("allow --to Ann+Work@example.org") == "2 allow to=ann+work@example.org\n"
    expect code(attempt("ann+work@example.org")) == "250"
    restart_with_list(mailbox_list)
    expect attempt("ann+work@example.org").starts_with("550 5.7.1 Refused")
  })
}

test "any refusal of tagged mail is found once by its tag and by its mailbox, and by no other tag" {
  with_server("--max-size 5 --score-limit 25", () => {
    _ = operate("allow --from bank.test")
    _ = operate("block --from junk.test")
    hats = "RCPT TO:<Ann+Hats@example.org>"
    (sender, lines, expected): (Str, Text, Str) = each(
      ("bo@far.test", hats, "451"),
      ("bo@junk.test", hats, "550"),
      ("bo@far.test", "{hats} NOTIFY=NEVER", "555"),
      ("bo@far.test", "RCPT TO:ann+hats@example.org", "501"),
      ("bo@far.test", "RSET\r\n{hats}", "503"),
      ("bo@far.test", "RCPT TO:<cy@else.test>\r\n{hats}", "421"),
      ("bo@bank.test", "{hats}\r\nRCPT TO:<ann+a@example.org>\r\nDATA\r\nhello\r\n.", "552"),
      ("bo@bank.test", "{hats}\r\nRCPT TO:<ann@example.org>\r\nDATA\r\nhello\r\n.", "552"),
    )
    begin_mail("bo", sender)
    reply = say("bo", lines).lines().last() else panic("no reply")
    record = explain(reference_in(reply))
    expect record.contains("Reply:     {expected}")
    expect record.lower_ascii().contains("recipient: <ann+hats@example.org>")
    expect explain("ann+hats@example.org") == record and explain("ANN@example.org") == record
    expect explain("ann+shoes@example.org") == no_refusals
  })
}

test "a refusal is found by the mailbox that it was for at the time, and by no other" {
  with_server(() => {
    restart_with_list("{mailbox_list}ann+work@example.org")
    for name in ["ann+work", "ann+a/b", "di+a"] {
      _ = attempt("{name}@example.org", "ann+sender@example.org")
    }

    record = explain(reference_in(attempt("cy+a@example.org")))
    restart_with_list("ann@example.org\ndi@example.org")
    expect explain("cy@example.org") == record
    for name in ["ann", "di"] { expect explain("{name}@example.org") == no_refusals }
  })
}
