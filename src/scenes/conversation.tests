// The order and the form of SMTP's commands.
import server/scenarios { move_clock, stored_rows, write_bytes }
import ./helpers {
  attempt, begin_mail, code, explain, reference_in, say, send, wait_until_due, with_server,
}

with scenarios

test "commands have to come in order" {
  with_server(() => {
    _ = send("bo", "")
    for (line, expected) in [
      ("MAIL FROM:<bo@far.test>", "503"),
      ("HELO far.test", "250"),
      ("RCPT TO:<ann@example.org>", "503"),
      ("MAIL FROM:<bo@far.test>", "250"),
      ("MAIL FROM:<bo@far.test>", "503"),
      ("RSET", "250"),
      ("DATA", "503"),
      ("RCPT TO:<ann@example.org>", "503"),
      ("NOOP", "250"),
    ] {
      expect code(say("bo", line)) == expected
    }

    goodbye = write_bytes("bo", "QUIT\r\n", 1s)
    expect goodbye.bytes() == "221 2.0.0 Goodbye\r\n" and goodbye.is_closed()
  })
}

test "mail for an address that isn't ours is refused for good, however often it's tried" {
  with_server(() => {
    for _ in 0..2 {
      expect attempt("zed@example.org").starts_with("550 5.1.1 No such mailbox")
      expect attempt("ann@far.test").starts_with("550 5.7.1 Relaying denied")
      move_clock(5m)
    }
  })
}

test "a real mailbox is found when its name is in quotes" {
  with_server("--score-limit 1", () => {
    expect code(attempt(`"ann"@example.org`)) == "451"
    move_clock(5m)
    expect code(attempt(each(`"ann"@example.org`, "ann@example.org"))) == "250"
  })
}

test "an address that isn't ASCII gets 501 and costs nothing, whatever its encoding" {
  with_server("--score-limit 1", () => {
    begin_mail("bo")
    letter: List<u8> = if each(false, true) { [0xf8] } else { concat(["ø"]) }
    line = concat([each("MAIL FROM:<b", "RCPT TO:<b"), letter, "@example.org>\r\n"])
    expect write_bytes("bo", line, 10s).bytes().starts_with("501")
  })
}

test "a whole delivery can be pipelined" {
  with_server("--max-size 100", () => {
    wait_until_due()
    _ = send("bo", "")
    expect say("bo", "EHLO far.test").ends_with("250-ENHANCEDSTATUSCODES\r\n250 SIZE 100")
    expect code(say("bo", "MAIL FROM:<bo@far.test> SIZE=101")) == "552"
    replies = say("bo", "MAIL FROM:<bo@far.test> SIZE=100\r\nRCPT TO:<ann@example.org>\r\nDATA")
    expect replies.lines().map(line => code(line)) == ["250", "250", "354"]
    expect say("bo", "hello\r\n.\r\nQUIT").lines().map(line => code(line)) == ["250", "221"]
  })
}

test "VRFY gives nothing away, and a line that's too long gets one refusal" {
  with_server(() => {
    _ = send("bo", "")
    expect say("bo", "VRFY ann@example.org") == say("bo", "VRFY zed@example.org")
    replies = say("bo", "NOOP {"x".repeat(5_000)}\r\nNOOP")
    expect replies.lines().map(line => code(line)) == ["500", "250"]
  })
}

const other_protocols: List<List<u8>> = [
  concat(["GET / HTTP/1.1\r\n"]),
  concat(["POST /", "x".repeat(5_000), " HTTP/1.1\r\n"]),
  [0x16, 3, 1, 2, 0, 1],                 // TLS
  [0, 1, 0, 0, 0x21, 0x12, 0xa4, 0x42],  // STUN
]

test "a caller who speaks another protocol is refused, scored and recorded, and nothing of it is run" {
  with_server(() => {
    is_early = each(false, true)
    if not is_early { _ = send("eve", "") }
    commands = each("", "\r\nHELO far.test\r\nMAIL FROM:<>\r\nRCPT TO:<ann@example.org>\r\n")
    reply = write_bytes("eve", concat([other_protocols[each(0..4)], commands]), 10s)
    lines = reply.bytes().utf8_lossy().lines().list()
    expect lines.map(line => code(line)) == if is_early { ["220", "421"] } else { ["421"] }
    expect reply.is_closed() and stored_rows("greylist.waiting").is_empty()
    expect explain(reference_in(lines[lines.size - 1])).contains("another protocol")
    expect explain("127.0.0.1").contains("  10  sent something that isn't a command (1 time)")
  })
}
