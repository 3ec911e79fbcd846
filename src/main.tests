// These tests run the real main on a simulated network, disk and clock.
import tasks
import server/scenarios { close, move_clock, power_loss, run_command, start, write_bytes }

with scenarios

const serve_command = "serve --listen 127.0.0.1:8090 --hostname mx.example.org --mailboxes list"
const mailbox_list = "ann@example.org\ncy@example.org\n"

fn with_server(scene: fn()) {
  scenarios.run(
    main,
    settings: serve_command.words().list(),
    files: [("list", mailbox_list)],
    scene,
  )
}

// Sends text on the named connection, which stays open, and returns the reply.
fn send(connection: Str, text: Str) -> Text {
  write_bytes(connection, text, 10s).bytes().utf8_lossy()
}

fn say(connection: Str, line: Str) -> Text { send(connection, "{line}\r\n").trim_end() }

fn code(reply: Str) -> Text { reply.first_bytes(3) }

// Opens a new connection, and goes as far as naming the sender.
fn begin_mail(connection: Str, sender: Str = "bo@far.test") {
  expect send(connection, "") == "220 mx.example.org ESMTP\r\n"
  expect code(say(connection, "EHLO far.test")) == "250"
  expect code(say(connection, "MAIL FROM:<{sender}>")) == "250"
}

// Makes a new call, and returns the reply to its recipient.
fn attempt(recipient: Str, sender: Str = "bo@far.test", connection: Str = "bo") -> Text {
  begin_mail(connection, sender)
  reply = say(connection, "RCPT TO:<{recipient}>")
  close(connection)
  reply
}

// ## Greylisting

test "a stranger gets through after the delay, despite an early retry and a power failure" {
  with_server(() => {
    expect attempt("ann@example.org").starts_with("451 4.7.1 Greylisted")
    move_clock(4m)
    expect code(attempt("ann@example.org")) == "451"
    power_loss()
    start([])
    move_clock(1m)
    expect attempt("Ann@Example.org", "BO@far.test") == "250 2.1.5 OK"
    expect code(attempt("ann@example.org", "eve@far.test")) == "451"
  })
}

// ## The conversation

test "commands have to come in order" {
  with_server(() => {
    _ = send("bo", "")
    for (line, expected) in [
      ("MAIL FROM:<bo@far.test>", "503"),
      ("HELO far.test", "250"),
      ("RCPT TO:<ann@example.org>", "503"),
      ("MAIL FROM:<bo@far.test>", "250"),
      ("MAIL FROM:<bo@far.test>", "503"),
      ("RSET", "250"),
      ("RCPT TO:<ann@example.org>", "503"),
      ("NOOP", "250"),
    ] {
      expect code(say("bo", line)) == expected
    }

    goodbye = write_bytes("bo", "QUIT\r\n", 1s)
    expect goodbye.bytes() == "221 2.0.0 Goodbye\r\n" and goodbye.is_closed()
  })
}

test "mail for an address that isn't ours is refused for good, however often it's tried" {
  with_server(() => {
    for _ in 0..2 {
      expect attempt("zed@example.org").starts_with("550 5.1.1 No such mailbox")
      expect attempt("ann@far.test").starts_with("550 5.7.1 Relaying denied")
      move_clock(5m)
    }
  })
}

// ## Starting

test "a bad setting stops the gate from starting" {
  scenarios.run(main, autostart: false, files: [("list", "ann@example.org\nann")], () => {
    bad_list = run_command(serve_command)
    expect bad_list.exit_code == 2 and bad_list.stderr.contains("line 2 isn't an address")

    no_window = run_command("{serve_command} --delay 2h --window 1h")
    expect no_window.exit_code == 2 and no_window.stderr.contains("shorter than --window")
  })
}
