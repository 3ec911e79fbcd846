// The tests in this folder run the real main on a simulated network, disk and clock. These are the
// helpers that they share.
import io
import server/scenarios {
  close, kill, main_host, move_clock, read_file, run_command, start, write_bytes,
}
import ../main

// ## The server

pub const serve_command = "serve --listen 127.0.0.1:8090 --hostname mx.example.org --mailboxes list"
pub const mailbox_list = "ann@example.org\ncy@example.org\n"

pub fn with_server(flags: Str = "", list: Str = mailbox_list, scene: fn()) {
  scenarios.run(
    main.main,
    settings: "{serve_command} {flags}".words().list(),
    files: [("list", list)],
    scene,
  )
}

pub fn restart_with_list(list: Str) {
  kill()
  main_host().run_function(() => io.save("list", list) catch _ { panic("not saved") })
  start([])
}

// ## Callers

// Sends text on the named connection, which stays open, and returns the reply.
pub fn send(connection: Str, text: Str) -> Text {
  write_bytes(connection, text, 10s).bytes().utf8_lossy()
}

pub fn say(connection: Str, line: Str) -> Text { send(connection, "{line}\r\n").trim_end() }

pub fn code(reply: Str) -> Text { reply.first_bytes(3) }

pub fn reference_in(reply: Str) -> Text {
  (reply.cut_text("(ref ").1 else panic("no reference")).trim_suffix(")")
}

// Opens a new connection, and goes as far as naming the sender.
pub fn begin_mail(connection: Str, sender: Str = "bo@far.test") {
  expect send(connection, "") == "220 mx.example.org ESMTP\r\n"
  expect code(say(connection, "EHLO far.test")) == "250"
  expect code(say(connection, "MAIL FROM:<{sender}>")) == "250"
}

// Makes a new call, and returns the reply to its recipient.
pub fn attempt(recipient: Str, sender: Str = "bo@far.test", connection: Str = "bo") -> Text {
  begin_mail(connection, sender)
  reply = say(connection, "RCPT TO:<{recipient}>")
  close(connection)
  reply
}

// Begins a stranger's wait and lets the delay pass. It isn't known until it has retried.
pub fn wait_until_due(sender: Str = "bo@far.test", recipient: Str = "ann@example.org") {
  expect code(attempt(recipient, sender)) == "451"
  move_clock(5m)
}

// Takes a sender through its wait, until it has been accepted for the recipient.
pub fn get_through(sender: Str, recipient: Str) {
  wait_until_due(sender, recipient)
  expect code(attempt(recipient, sender)) == "250"
}

// Makes a call that doesn't wait for the greeting, and returns the first reply.
pub fn barge_in() -> Text {
  reply = say("eve", "EHLO far.test").lines()[0]
  close("eve")
  reply
}

// ## Messages

// Goes as far as the start of a message from Bo to Ann.
pub fn begin_message(connection: Str) {
  begin_mail(connection)
  expect code(say(connection, "RCPT TO:<ann@example.org>")) == "250"
  expect code(say(connection, "DATA")) == "354"
}

// Sends a message for the recipients who have been named, which has to be accepted.
pub fn deliver(connection: Str) {
  expect code(say(connection, "DATA")) == "354"
  expect code(say(connection, "hello\r\n.")) == "250"
}

pub fn spool_files(folder: Str) -> List<Text> {
  names = main_host().edit_disk(disk => disk.files.keys())
  names.filter(name => name.starts_with("spool/{folder}/")).map(name => read_file(name) else "")
}

// The addresses that the spool's one message is for.
pub fn spooled_for() -> List<Text> {
  [file] = spool_files("new") else panic("not one message")
  file.lines().filter_map(line => line.strip_prefix("Envelope-To: <")?.strip_suffix(">"))
}

// ## The operator

pub const no_refusals = "No refusals are on record.\n"

// Runs one of the operator's commands, which has to succeed, and returns what it printed.
pub fn operate(arguments: Str) -> Text {
  outcome = run_command(arguments)
  expect (outcome.exit_code, outcome.stderr) == (0, "")
  outcome.stdout
}

pub fn explain(arguments: Str) -> Text { operate("explain {arguments}") }

// The score that `explain` gives for the address that every call here comes from.
pub fn score_now() -> Int? {
  total = try explain("127.0.0.1").lines().first_where(line => line.ends_with("  in all"))
  total.words().first()?.to_int()
}

// ## Spellings

pub table Route | text: Str {
  direct        | ""
  relayed       | "@relay.test:"
  odd           | "@a.test, @b.test:"
}

pub type Quoting = unquoted | quoted | escaped

// A spelling that the gate reads as the plain address.
pub data Synonym { route: Route, quoting: Quoting, is_upper: Bool, has_brackets: Bool }

pub fn Synonym.of(self, name: Str) -> Text {
  local_part: Text = match @quoting {
    :unquoted => name
    :quoted => "\"{name}\""
    :escaped => "\"\\{name}\""
  }

  path = "{@route.text}{local_part}@example.org"
  spelled = if @is_upper { path.upper_ascii() } else { path }
  if @has_brackets { "<{spelled}>" } else { spelled }
}
