// The operator's commands: who may give them, and what they keep.
import sockets { Sockets }
import tasks
import server/scenarios {
  move_clock, power_loss, run_command, set_disk_fault, start, stored_rows, wait,
}
import ./helpers { attempt, barge_in, operate, score_now, with_server }

with scenarios

test "another user of this machine gets no answer" {
  with_server(() => {
    _ = attempt("ann@example.org")
    stranger = sockets.Credentials { process: 7, user: 4_321, group: 4_321 }
    Sockets.peer_credentials.answer_next(each(:known(stranger), :unknown))
    outcome = run_command("explain")
    expect outcome.exit_code == 1 and outcome.stdout.is_empty()
    expect outcome.stderr.contains("only the gate's own user")
  })
}

test "another user of this machine can't give an order" {
  with_server(() => {
    _ = barge_in()
    stranger = sockets.Credentials { process: 7, user: 4_321, group: 4_321 }
    Sockets.peer_credentials.answer_next(:known(stranger))
    outcome = run_command("pardon 127.0.0.1")
    expect outcome.exit_code == 1 and outcome.stderr.contains("only the gate's own user")
    expect score_now() == 60
  })
}

test "an order that can't be saved fails" {
  with_server(() => {
    _ = barge_in()
    set_disk_fault(each(:full, :error))
    outcome = run_command("pardon 127.0.0.1")
    expect outcome.exit_code == 1 and outcome.stdout.is_empty()
    expect outcome.stderr.contains("couldn't save")
  })
}

test "a rule's line has just the parts that it was given, each in one spelling" {
  with_server(() => {
    for number, (arguments, line) in [
      ("block --ip 192.0.2.7", "block ip=192.0.2.7"),
      ("block --ip 192.0.2.7/32 --note=", "block ip=192.0.2.7"),
      ("block --ip ::ffff:192.0.2.0/120", "block ip=192.0.2.0/24"),
      ("block --ip 2001:DB8::/32", "block ip=2001:db8::/32"),
      ("block --ip ::1/128 --from JUNK.test", "block ip=::1 from=junk.test"),
      ("block --from [IPv6:::1]", "block from=[ipv6:::1]"),
      (`block --to '"Ann"@Example.org'`, "block to=ann@example.org"),
      (`allow --to Postmaster --note 'Zoë said "yes"'`, `allow to=postmaster note=Zoë said "yes"`),
    ] {
      expect operate(arguments) == "{number + 1} {line}\n"
    }

    line = operate("allow --note hi --for 15m --to cy@example.org --from bank.test --ip 10.0.0.0/8")
    expect line.starts_with("9 allow ip=10.0.0.0/8 from=bank.test to=cy@example.org until=")
    expect line.contains("until=2027-03-01T09:15:") and line.ends_with("Z note=hi\n")
  })
}

test "rules outlast a power failure, until they lapse or are revoked" {
  with_server(() => {
    expect operate("rules") == ""
    lines = ["1h", "300000000h", "500us", "2h"].map(time => operate("block --ip ::1 --for {time}"))
    expect operate("revoke 4") == ""
    power_loss()
    start([])
    expect operate("rules") == lines[0] + lines[1]
    move_clock(1h)
    expect operate("rules") == lines[1]
    wait(61s)
    expect stored_rows("rulebook.rules").size == 1
    expect operate("allow --ip ::1") == "5 allow ip=::1\n"
  })
}

test "a bad order fails with a message, and changes nothing" {
  with_server(() => {
    first = operate("block --from junk.test")
    for (arguments, message) in [
      ("allow", "needs --ip, --from or --to"),
      ("block --for 1h --note why", "needs --ip, --from or --to"),
      ("allow --ip 127.20.0.1/16", "--ip"),
      ("allow --ip 127.20.0.0/33", "--ip"),
      ("allow --ip mx.far.test", "--ip"),
      ("allow --ip ::1 --ip ::1", "twice"),
      ("allow --ip ::1 --note a --note b", "twice"),
      ("allow --from=", "has to be a domain"),
      ("allow --from bo@far.test", "has to be a domain"),
      ("allow --from *.far.test", "has to be a domain"),
      ("allow --to gone1@example.org", "one of the gate's mailboxes"),
      ("allow --to ann@far.test", "one of the gate's mailboxes"),
      ("allow --to ann+shoes@example.org", "one of the gate's mailboxes"),
      ("block --to ann+@example.org", "one of the gate's mailboxes"),
      ("allow --to=", "one of the gate's mailboxes"),
      ("block --to Postmaster@example.org", "postmaster can't be blocked"),
      ("block --ip ::1 --to postmaster", "postmaster can't be blocked"),
      (`block --to '"postmaster"@example.org'`, "postmaster can't be blocked"),
      ("block --from a.test --for 0s", "above zero"),
      ("block --from a.test --for=-1m", "--for"),
      ("block --from a.test --for soon", "--for"),
      ("block --from a.test --note {"é".repeat(100)}x", "200 bytes"),
      ("block --from a.test --note 'a\n2 allow ip=::1'", "one printable line"),
      ("block --from a.test --note a\u{202e}b", "one printable line"),
      ("revoke 2", "rule 2 isn't in force"),
      ("revoke 1 --socket frontdoor.sock --socket frontdoor.sock", "twice"),
      ("pardon 127.0.0.0/24", "IP"),
    ] {
      outcome = run_command(arguments)
      expect outcome.exit_code != 0 and outcome.stdout.is_empty()
      expect outcome.stderr.contains(message)
    }

    expect operate("rules") == first
    expect operate("allow --ip ::1").starts_with("2 ")
  })
}

test "operators who race get different numbers, and only one of them revokes a rule" {
  with_server(() => {
    lines = simulate(only: [], () => tasks.map_index(3, i => operate("block --from {i}.test")))
    expect operate("rules") == lines.sorted().join("")
    expect lines.map(line => line.first_bytes(1)).sorted() == ["1", "2", "3"]
    expect tasks.map_index(3, _ => run_command("revoke 2").exit_code).sorted() == [0, 1, 1]
  })
}

test "whatever fails, a rule is kept if its command succeeded" {
  with_server(() => {
    outcome = simulate(() => run_command("block --from junk.test"))
    power_loss()
    start([])
    if outcome.exit_code == 0 { expect operate("rules") == "1 block from=junk.test\n" }
    if outcome.stderr.contains("nothing has changed") { expect operate("rules") == "" }
  })
}
