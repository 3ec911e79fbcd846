// These tests run the real main on a simulated network, disk and clock.
import io
import runtime
import sockets { Sockets }
import tasks
import server/scenarios {
  close, count_writes_containing, kill, main_host, move_clock, power_loss, read_file, run_command,
  send_sigterm, set_disk_fault, start, stored_rows, wait, write_bytes,
}

with scenarios

const serve_command = "serve --listen 127.0.0.1:8090 --hostname mx.example.org --mailboxes list"
const mailbox_list = "ann@example.org\ncy@example.org\n"
const no_refusals = "No refusals are on record.\n"

fn with_server(flags: Str = "", list: Str = mailbox_list, scene: fn()) {
  scenarios.run(
    main,
    settings: "{serve_command} {flags}".words().list(),
    files: [("list", list)],
    scene,
  )
}

// Sends text on the named connection, which stays open, and returns the reply.
fn send(connection: Str, text: Str) -> Text {
  write_bytes(connection, text, 10s).bytes().utf8_lossy()
}

fn say(connection: Str, line: Str) -> Text { send(connection, "{line}\r\n").trim_end() }

fn code(reply: Str) -> Text { reply.first_bytes(3) }

// Opens a new connection, and goes as far as naming the sender.
fn begin_mail(connection: Str, sender: Str = "bo@far.test") {
  expect send(connection, "") == "220 mx.example.org ESMTP\r\n"
  expect code(say(connection, "EHLO far.test")) == "250"
  expect code(say(connection, "MAIL FROM:<{sender}>")) == "250"
}

// Makes a new call, and returns the reply to its recipient.
fn attempt(recipient: Str, sender: Str = "bo@far.test", connection: Str = "bo") -> Text {
  begin_mail(connection, sender)
  reply = say(connection, "RCPT TO:<{recipient}>")
  close(connection)
  reply
}

// ## Greylisting

test "a stranger gets through after the delay, despite an early retry and a power failure" {
  with_server(() => {
    expect attempt("ann@example.org").starts_with("451 4.7.1 Greylisted")
    move_clock(4m)
    expect code(attempt("ann@example.org")) == "451"
    power_loss()
    start([])
    move_clock(1m)
    expect attempt("Ann@Example.org", "BO@far.test") == "250 2.1.5 OK"
    expect code(attempt("ann@example.org", "eve@far.test")) == "451"
  })
}

test "a stranger whose address is unusual gets through like any other" {
  with_server(() => {
    sender = each("list-ann%example.org@far.test", "host!bo@far.test", `"bo@home"@far.test`)
    expect code(attempt("ann@example.org", sender)) == "451"
    move_clock(5m)
    expect code(attempt("ann@example.org", sender)) == "250"
  })
}

test "whatever fails, a stranger who was told to wait gets through afterward" {
  with_server(() => {
    begin_mail("first")
    reply = simulate(() => say("first", "RCPT TO:<ann@example.org>"))
    expect code(reply) != "250"
    power_loss()
    start([])
    move_clock(5m)
    if reply.contains("Greylisted") { expect code(attempt("ann@example.org")) == "250" }
  })
}

test "a caller who got through is remembered for 35 days, across restarts" {
  with_server(() => {
    wait_until_due()
    expect code(attempt("ann@example.org")) == "250"
    power_loss()
    start([])
    move_clock(34 * 24h)
    expect code(attempt("ann@example.org")) == "250"
    move_clock(36 * 24h)
    expect code(attempt("ann@example.org")) == "451"
  })
}

// The claims hold for whatever times and addresses they're given. This checks that the server gives
// them its options, its clock and its caller's own words, and saves what they decide.

type Sender = bo | eve
type Name = ann | cy | di | ed

type Step =
  | call(Sender, Name, Tag)
  | call_everyone(Sender, Tag)
  | guess(Sender)
  | pass(Gap)
  | restart

type Steps = List<Step> where it.size <= 12

table Tag | suffix: Str {
  bare    | ""
  empty   | "+"
  shoes   | "+shoes"
  hats    | "+Hats"
}

table Gap   | minutes: Int {
  early     | 20
  in_time   | 40
  late      | 140
  forgotten | 280
}

// What README.md says, for --delay 30m --window 130m --remember 270m. Every gap is a multiple of
// 20 minutes, so the seconds that a call takes never decide anything. Nor does a tag.
data Model {
  now: Int = 0,
  waiting: Map<(Sender, Name), Int> = Map(),
  known: Map<(Sender, Name), Int> = Map(),
}

fn Model.call(edit self, sender: Sender, name: Name) -> Text {
  remembered = Name.all.filter(to => @known.get((sender, to)) is some(last) and @now - last <= 270)
  waited = @now - (@waiting.get((sender, name)) else -999)
  if remembered.has(name) or remembered.size >= 3 or 30 <= waited <= 130 {
    @waiting.swap_remove((sender, name))
    @known[(sender, name)] = @now
    return "250"
  }

  if waited > 130 { @waiting[(sender, name)] = @now }
  "451"
}

fn compare_with_model(steps: [Step]) {
  list = Name.all.map(name => "{name}@example.org").join("\n")
  with_server("--delay 30m --window 130m --remember 270m", list, () => {
    var model = Model {}
    for step in steps {
      match step {
        :call(sender, name, tag) => model.compare(sender, [name], tag)
        :call_everyone(sender, tag) => model.compare(sender, Name.all, tag)
        :guess(sender) => model.compare_guess(sender)
        :pass(gap) => {
          move_clock(1m * gap.minutes)
          model.now += gap.minutes
        }
        :restart => {
          power_loss()
          start([])
        }
      }
    }
  })
}

fn Model.compare(edit self, sender: Sender, names: [Name], tag: Tag) {
  begin_mail("caller", "{sender}@far.test")
  for name in names {
    expect code(say("caller", "RCPT TO:<{name}{tag.suffix}@example.org>")) == @call(sender, name)
  }

  close("caller")
}

// Both senders are at one domain, so either is excused while either is known.
fn Model.compare_guess(self, sender: Sender) {
  reply = attempt("gone@example.org", "{sender}@far.test")
  expect code(reply) == "550"
  is_excused = @known.any((_, last) => @now - last <= 270)
  expect explain(reference_in(reply)).contains("cost no points") == is_excused
}

test "the server agrees with a plain model of the greylist" (steps: Steps) {
  compare_with_model(steps)
}

test "the server agrees with the model about a regular sender, and about each option's limit" {
  first_calls: List<Step> = [
    :call(:bo, :ann, :bare),
    :call(:bo, :cy, :bare),
    :call(:bo, :di, :bare),
  ]
  later: List<Step> = [
    :restart,
    :pass(each(Gap.all)),
    :call(:bo, :ed, :bare),
    :call_everyone(:eve, :bare),
  ]
  compare_with_model(first_calls + [:pass(each(Gap.all))] + first_calls + later)
}

test "the server agrees with the model about when a wrong address is excused" {
  first: List<Step> = [
    :call(:bo, :ann, :bare),
    :pass(:in_time),
    :guess(:bo),
    :call(:bo, :ann, :bare),
  ]
  compare_with_model(
    first + [:pass(each(Gap.all)), :restart, :guess(:eve), :call(:eve, :ann, :bare)]
  )
}

test "the server agrees with the model about a sender who changes its tags" {
  names: List<Name> = [:ann, :cy, each(:ann, :di)]
  first: List<Step> = names.map(name => Step.call(:bo, name, :shoes))
  retries = List.filled_by(3, i => Step.call(:bo, names[i], Tag.all[i]))
  compare_with_model(
    first + [:restart, :pass(each(Gap.all))] + retries + [:call_everyone(:bo, :hats)]
  )
}

test "callers who race share one wait" {
  with_server(() => {
    for i in 0..3 { begin_mail("bo-{i}") }
    first = simulate(only: [], () => {
      tasks.map_index(3, i => say("bo-{i}", "RCPT TO:<ann@example.org>"))
    })

    (promise, _) = first[0].cut_text(" (ref ")
    expect promise.contains("Greylisted") and first.all(reply => reply.starts_with(promise))
    move_clock(5m)
    expect tasks.map_index(3, i => code(say("bo-{i}", "RCPT TO:<ann@example.org>")))
      == ["250", "250", "250"]
  })
}

// ## The spool

fn spool_files(folder: Str) -> List<Text> {
  names = main_host().edit_disk(disk => disk.files.keys())
  names.filter(name => name.starts_with("spool/{folder}/")).map(name => read_file(name) else "")
}

// Begins a stranger's wait and lets the delay pass. It isn't known until it has retried.
fn wait_until_due(sender: Str = "bo@far.test", recipient: Str = "ann@example.org") {
  expect code(attempt(recipient, sender)) == "451"
  move_clock(5m)
}

// Goes as far as the start of a message from Bo to Ann.
fn begin_message(connection: Str) {
  begin_mail(connection)
  expect code(say(connection, "RCPT TO:<ann@example.org>")) == "250"
  expect code(say(connection, "DATA")) == "354"
}

test "accepted mail is in the spool, for just the recipients who were accepted" {
  with_server(() => {
    wait_until_due()
    begin_mail("bo", "Bo@far.test")
    for (name, expected) in [("ann", "250"), ("cy", "451"), ("zed", "550"), ("ANN", "250")] {
      expect code(say("bo", "RCPT TO:<{name}@example.org>")) == expected
    }

    expect code(say("bo", "DATA")) == "354"
    reply = say("bo", "Subject: hi\r\n\r\n..dot\n.\nbare\r\n.")
    id = reply.strip_prefix("250 2.0.0 Queued as ") else panic("not queued")
    expect code(say("bo", "DATA")) == "503"

    power_loss()
    [file] = spool_files("new") else panic("not one message")
    expect read_file("spool/new/{id}.eml") == file
    expect file.starts_with(
      "Return-Path: <Bo@far.test>\r\nEnvelope-To: <ann@example.org>\r\n"
        + "Received: from far.test ([127.0.0.1])\r\n\tby mx.example.org with ESMTP id {id};\r\n"
        + "\tMon, 01 Mar 2027 09:05:"
    )
    expect file.ends_with(" +0000\r\nSubject: hi\r\n\r\n.dot\n.\nbare\r\n")
  })
}

test "a stranger can't send a message by ignoring the refusal" {
  with_server(() => {
    begin_mail("bo")
    expect code(say("bo", "RCPT TO:<ann@example.org>")) == "451"
    expect code(say("bo", "DATA")) == "554"
  })
}

test "a message that's too large, or has no room, is refused and isn't run as commands" {
  with_server("--max-size 12", () => {
    wait_until_due()
    begin_message("large")
    expect send("large", "NOOP\r\nNOOP!\r\n") == ""
    expect code(say("large", "QUIT\r\n.")) == "552"

    begin_message("no room")
    set_disk_fault(:full)
    expect say("no room", "QUIT\r\n.") == "451 4.3.0 Local error, please try again later"
    set_disk_fault(:ok)
    expect spool_files("new").is_empty() and spool_files("tmp").is_empty()

    begin_message("fits")
    expect code(say("fits", "NOOP\r\nNOOP\r\n.")) == "250"
  })
}

test "a message that can't be moved to new/ is refused, and its draft is removed" {
  with_server(() => {
    wait_until_due()
    begin_message("bo")
    main_host().run_function(() => io.remove("spool/new") catch _ { panic("it's still there") })
    expect code(say("bo", "hello\r\n.")) == "451"
    expect spool_files("tmp").is_empty()
  })
}

test "an unfinished message leaves nothing behind" {
  with_server(() => {
    wait_until_due()
    begin_message("bo")
    _ = send("bo", "half\r\n")
    expect spool_files("new").is_empty()
    if each(true, false) {
      close("bo")
    } else {
      kill()
      start([])
    }

    wait(1s)
    expect spool_files("new").is_empty() and spool_files("tmp").is_empty()
  })
}

test "whatever fails, a message is spooled whole or not at all, and an accepted one is kept" {
  with_server(() => {
    wait_until_due()
    begin_message("bo")
    reply = simulate(() => say("bo", "hello\r\n."))
    power_loss()
    start([])
    files = spool_files("new")
    expect files.size <= 1 and files.all(file => file.ends_with("+0000\r\nhello\r\n"))
    expect files.size == 1 or code(reply) != "250"
  })
}

// ## Conduct

// Makes a call that doesn't wait for the greeting, and returns the first reply.
fn barge_in() -> Text {
  reply = say("eve", "EHLO far.test").lines()[0]
  close("eve")
  reply
}

test "talking before the greeting twice shuts a caller out, until its score has faded" {
  with_server(() => {
    expect code(barge_in()) == "220"
    expect code(barge_in()) == "421"

    power_loss()
    start([])
    turned_away = write_bytes("polite", "", 10s)
    expect turned_away.bytes().starts_with("421 4.7.0") and turned_away.is_closed()
    move_clock(5h)
    expect code(attempt("ann@example.org")) == "451"
  })
}

test "--fade sets how long a caller stays shut out" {
  with_server("--fade 1h --score-limit 30", () => {
    expect code(barge_in()) == "421"
    move_clock(29m)
    expect code(send("too soon", "")) == "421"
    move_clock(3m)
    expect code(send("later", "")) == "220"
  })
}

test "each lapse of manners costs its points" {
  with_server("--score-limit 60", () => {
    _ = send("eve", "")
    (line, usual_code, allowed) =
      each(("HELO MX.example.org", "250", 1), ("MAIL FROM:<>", "503", 2), ("BUY NOW", "500", 5))
    for _ in 0..allowed { expect code(say("eve", line)) == usual_code }
    expect code(say("eve", line)) == "421"
  })
}

test "the gate's own name is still its own with a final dot" {
  with_server("--score-limit 30", () => {
    _ = send("eve", "")
    expect code(say("eve", "HELO mx.example.org.uk")) == "250"
    expect code(say("eve", "HELO mx.example.org.")) == "421"
  })
}

test "what a proper mail system does costs nothing" {
  with_server("--score-limit 1", () => {
    _ = write_bytes("health check", "", 100ms)
    close("health check")
    for _ in 0..3 { expect code(attempt("ann@example.org")) == "451" }

    begin_mail("bo")
    replies = say("bo", "RCPT TO:<ann@example.org>\r\nDATA\r\nSTARTTLS\r\nRSET\r\nDATA\r\nVRFY ann")
    expect replies.lines().map(line => code(line)) == ["451", "554", "502", "250", "503", "252"]
    close("bo")
    move_clock(5m)
    expect code(attempt("ann@example.org")) == "250"
  })
}

test "a caller gets only ten guesses, even on many connections at once" {
  with_server(() => {
    for i in 0..12 { begin_mail("eve-{i}") }
    replies = simulate(only: [], () => {
      tasks.map_index(12, i => code(say("eve-{i}", "RCPT TO:<guess{i}@example.org>")))
    })

    expect replies.sorted() == List<Text>.filled(2, "421") + List<Text>.filled(10, "550")
  })
}

// ## Stale addresses

// Takes a sender through its wait, until it has been accepted for the recipient.
fn get_through(sender: Str, recipient: Str) {
  wait_until_due(sender, recipient)
  expect code(attempt(recipient, sender)) == "250"
}

// The score that `explain` gives for the address that every call here comes from.
fn score_now() -> Int? {
  total = try explain("127.0.0.1").lines().first_where(line => line.ends_with("  in all"))
  total.words().first()?.to_int()
}

test "a known list's message is delivered, and only its stale addresses bounce" {
  with_server(() => {
    get_through("news@list.test", "ann@example.org")
    begin_mail("list", "news@list.test")
    expect code(say("list", "RCPT TO:<ann@example.org>")) == "250"
    for n in 1..=30 {
      expect say("list", "RCPT TO:<gone{n}@example.org>").starts_with("550 5.1.1 No such mailbox (")
    }

    deliver("list")
    expect spooled_for() == ["ann@example.org"]
    expect score_now() == 0
    expect code(attempt("cy@example.org", "colleague@list.test")) == "451"
  })
}

test "a known list with a sender for each recipient isn't shut out, and each sender still waits" {
  with_server(() => {
    get_through("news@list.test", "ann@example.org")
    power_loss()
    start([])
    for n in 1..=30 {
      expect code(attempt("gone{n}@example.org", "b-{n}@LIST.test")) == "550"
    }

    expect score_now() == 0
    expect code(attempt("cy@example.org", "b-1@LIST.test")) == "451"
  })
}

test "a list is excused from its first accepted recipient on, and keeps its earlier points" {
  with_server(() => {
    expect code(attempt("ann@example.org", "pat@new.test")) == "451"
    expect code(attempt("gone1@example.org", "pat@new.test")) == "550"
    move_clock(5m)
    begin_mail("pat", "pat@new.test")
    expect code(say("pat", "RCPT TO:<ann@example.org>")) == "250"
    expect code(say("pat", "RCPT TO:<gone2@example.org>")) == "550"
    expect explain("127.0.0.1").contains("\n  10  guessed at an address (1 time)\n  10  in all")
  })
}

test "being excused doesn't keep a list known" {
  with_server("--delay 1s --window 4s --remember 4s --pause 50ms", () => {
    expect code(attempt("ann@example.org", "news@list.test")) == "451"
    move_clock(1s)
    begin_mail("list", "news@list.test")
    expect code(say("list", "RCPT TO:<ann@example.org>")) == "250"
    move_clock(2s)
    expect code(say("list", "RCPT TO:<gone1@example.org>")) == "550" and score_now() == 0
    move_clock(3s)
    expect code(say("list", "RCPT TO:<gone2@example.org>")) == "550" and score_now() == 10
  })
}

test "postmaster makes no domain known in any spelling, even if it's in the list" {
  with_server(list: "{mailbox_list}PostMaster@example.org", () => {
    get_through(
      "x@spam.test",
      each("Postmaster", "postmaster@example.org", `"postmaster"@example.org`),
    )
    expect code(attempt("gone1@example.org", "x@spam.test")) == "550"
    expect score_now() == 10
  })
}

test "a known list and a guesser who race from one address are each judged by their own domain" {
  with_server(() => {
    get_through("news@list.test", "ann@example.org")
    for i in 0..12 {
      begin_mail("caller-{i}", if i % 4 == 0 { "x@spam.test" } else { "b-{i}@list.test" })
    }

    replies = simulate(only: [], () => {
      tasks.map_index(12, i => code(say("caller-{i}", "RCPT TO:<gone{i}@example.org>")))
    })

    expect replies == List<Text>.filled(12, "550") and score_now() == 30
  })
}

test "an excused address is explained by the facts at the time, after a restart too" {
  with_server("--remember 48h", () => {
    get_through("news@list.test", "ann@example.org")
    excused = reference_in(attempt("gone1@example.org", "b-1@LIST.test"))
    move_clock(49h)
    scored = reference_in(attempt("gone2@example.org", "b-2@LIST.test"))
    power_loss()
    start([])
    expect explain(excused).contains("cost no points, since list.test is known from 127.0.0.0/24.")
    expect explain("b-1@list.test").contains(excused)
    expect not explain(scored).contains("no points") and score_now() == 10
  })
}

// ## The conversation

test "commands have to come in order" {
  with_server(() => {
    _ = send("bo", "")
    for (line, expected) in [
      ("MAIL FROM:<bo@far.test>", "503"),
      ("HELO far.test", "250"),
      ("RCPT TO:<ann@example.org>", "503"),
      ("MAIL FROM:<bo@far.test>", "250"),
      ("MAIL FROM:<bo@far.test>", "503"),
      ("RSET", "250"),
      ("DATA", "503"),
      ("RCPT TO:<ann@example.org>", "503"),
      ("NOOP", "250"),
    ] {
      expect code(say("bo", line)) == expected
    }

    goodbye = write_bytes("bo", "QUIT\r\n", 1s)
    expect goodbye.bytes() == "221 2.0.0 Goodbye\r\n" and goodbye.is_closed()
  })
}

test "mail for an address that isn't ours is refused for good, however often it's tried" {
  with_server(() => {
    for _ in 0..2 {
      expect attempt("zed@example.org").starts_with("550 5.1.1 No such mailbox")
      expect attempt("ann@far.test").starts_with("550 5.7.1 Relaying denied")
      move_clock(5m)
    }
  })
}

test "a real mailbox is found when its name is in quotes" {
  with_server("--score-limit 1", () => {
    expect code(attempt(`"ann"@example.org`)) == "451"
    move_clock(5m)
    expect code(attempt(each(`"ann"@example.org`, "ann@example.org"))) == "250"
  })
}

test "an address that isn't ASCII gets 501 and costs nothing, whatever its encoding" {
  with_server("--score-limit 1", () => {
    begin_mail("bo")
    letter: List<u8> = if each(false, true) { [0xf8] } else { concat(["ø"]) }
    line = concat([each("MAIL FROM:<b", "RCPT TO:<b"), letter, "@example.org>\r\n"])
    expect write_bytes("bo", line, 10s).bytes().starts_with("501")
  })
}

test "a whole delivery can be pipelined" {
  with_server("--max-size 100", () => {
    wait_until_due()
    _ = send("bo", "")
    expect say("bo", "EHLO far.test").ends_with("250-ENHANCEDSTATUSCODES\r\n250 SIZE 100")
    expect code(say("bo", "MAIL FROM:<bo@far.test> SIZE=101")) == "552"
    replies = say("bo", "MAIL FROM:<bo@far.test> SIZE=100\r\nRCPT TO:<ann@example.org>\r\nDATA")
    expect replies.lines().map(line => code(line)) == ["250", "250", "354"]
    expect say("bo", "hello\r\n.\r\nQUIT").lines().map(line => code(line)) == ["250", "221"]
  })
}

test "VRFY gives nothing away, and a line that's too long gets one refusal" {
  with_server(() => {
    _ = send("bo", "")
    expect say("bo", "VRFY ann@example.org") == say("bo", "VRFY zed@example.org")
    replies = say("bo", "NOOP {"x".repeat(5_000)}\r\nNOOP")
    expect replies.lines().map(line => code(line)) == ["500", "250"]
  })
}

// ## Refusals

fn reference_in(reply: Str) -> Text {
  (reply.cut_text("(ref ").1 else panic("no reference")).trim_suffix(")")
}

test "a refusal is saved before its reference is given, without the line that the caller sent" {
  with_server(() => {
    _ = send("eve", "")
    reference = reference_in(say("eve", "Dear Ann, here is my secret"))
    power_loss()
    [row] = stored_rows("logbook.entries") else panic("not one entry")
    expect row.key.contains(reference)
    expect count_writes_containing("secret") == 0
  })
}

test "with a full disk, a stranger is told to come back and isn't let in" {
  with_server(() => {
    set_disk_fault(:full)
    expect attempt("ann@example.org") == "451 4.3.0 Local error, please try again later"
  })
}

fn explain(arguments: Str) -> Text { operate("explain {arguments}") }

test "the operator can explain each kind of refusal" {
  with_server("--score-limit 999 --max-size 5", () => {
    wait_until_due()
    _ = send("bo", "")
    for (lines, why) in [
      ("BUY NOW", "isn't an SMTP command"),
      ("NOOP {"x".repeat(3_000)}", "too long"),
      ("STARTTLS", "a command that the gate doesn't offer"),
      ("HELO", "malformed"),
      ("MAIL FROM:<> RET=FULL", "a parameter"),
      ("MAIL FROM:<>", "before HELO"),
      ("HELO far.test\r\nDATA", "before MAIL"),
      ("MAIL FROM:<bo@far.test>\r\nDATA", "none of its recipients"),
      ("RCPT TO:<zed@example.org>", "wasn't in the list"),
      ("RCPT TO:<zed@far.test>", "doesn't relay"),
      ("RCPT TO:<cy@example.org>", "weren't known from 127.0.0.0/24"),
      ("RCPT TO:<cy@example.org>", "too early"),
      ("RCPT TO:<ann@example.org>\r\nDATA\r\nhello\r\n.", "larger than --max-size"),
    ] {
      expect explain(reference_in(say("bo", lines))).contains(why)
    }

    expect explain("Ann@example.org --last 1").contains("larger than --max-size")
    expect explain("").count("Refusal ") == 10
    expect explain("nobody@far.test") == no_refusals
    expect run_command("explain 0123").exit_code == 1
  })
}

test "mail that bounced for a malformed command is found by its addresses" {
  with_server(() => {
    begin_mail("bo")
    (line, address) = each(
      ("RCPT TO:<ann@example.org> NOTIFY=NEVER", "bo@far.test"),
      ("RCPT TO:<ann@example.org> NOTIFY=NEVER", "ann@example.org"),
      ("RSET\r\nMAIL FROM:<di@far.test> SMTPUTF8", "di@far.test"),
      ("RSET\r\nMAIL FROM:printer@far.test", "printer@far.test"),
    )
    reference = reference_in(say("bo", line))
    expect explain(address).contains(reference)
  })
}

test "a malformed address is recorded whole, and found as it was written and by its plain address" {
  (line, recorded, questions): (Str, Str, List<Text>) = each(
    (
      "MAIL FROM:<<bo@twice.test>> SIZE=10 AUTH=<>",
      "Sender:    <<bo@twice.test>>",
      ["bo@twice.test", "<<bo@twice.test>>"],
    ),
    (`MAIL FROM:<"a>b"@twice.test>`, `Sender:    <"a>b"@twice.test>`, [`"a>b"@twice.test`]),
    ("MAIL FROM:pat@twice.test AUTH=<>", "Sender:    <pat@twice.test>", ["pat@twice.test"]),
    ("MAIL FROM:Di <di@twice.test>", "Sender:    <di@twice.test>", ["di@twice.test"]),
    (
      "RCPT TO:<Bob <bob+m@example.org>>",
      "Recipient: <Bob <bob+m@example.org>>",
      ["bob+m@example.org", "Bob <bob+m@example.org>"],
    ),
    (
      "RCPT TO:<<ann+m@example.org>>",
      "Recipient: <<ann+m@example.org>>",
      ["ann+m@example.org", "ann@example.org"],
    ),
  )
  with_server(() => {
    begin_mail("bo", "x@twice.test")
    if line.starts_with("MAIL") { _ = say("bo", "RSET") }
    reply = say("bo", line)
    record = explain(reference_in(reply))
    expect code(reply) == "501" and score_now() == 0
    expect record.contains("\n  {recorded}\n")
    for question in questions { expect explain("'{question}'") == record }
    expect explain("<>") == no_refusals
  })
}

// What stands around the address in a MAIL or RCPT. Only the first makes a proper command.
table CommandSyntax | before: Str | after: Str {
  proper            | "<"         | ">"
  with_parameter    | "<"         | "> RET=FULL"
  run_on            | "<"         | ">x"
  unclosed          | "<"         | ""
  bare              | ""          | ""
  bare_with_size    | " "         | " SIZE=1"
}

table Address | text: Str {
  ours        | "ann@example.org"
  unknown     | "zed@example.org"
  foreign     | "bo@far.test"
  routed      | "ann%far.test@example.org"
  malformed   | "bo@far..test"
}

table Aside | text: Str {
  data      | "DATA"
  garbage   | "BUY NOW"
  not_here  | "STARTTLS"
  no_name   | "HELO"
}

type Line =
  | mail(Address, CommandSyntax)
  | recipient(Address, CommandSyntax)
  | aside(Aside)
  | overlong

type Lines = List<Line> where it.size <= 6

fn CommandSyntax.of(self, address: Address) -> Text { "{@before}{address.text}{@after}" }

test "any refusal is found by its sender, and by the address in its command" (lines: Lines) {
  with_server("--score-limit 999", () => {
    _ = send("bo", "")
    _ = say("bo", "HELO far.test")
    var sender: Address? = none
    for line in lines {
      (text, addresses): (Text, List<Address?>) = match line {
        :mail(address, syntax) => ("MAIL FROM:{syntax.of(address)}", [address])
        :recipient(address, syntax) => ("RCPT TO:{syntax.of(address)}", [sender, address])
        :aside(aside) => (aside.text, [sender])
        :overlong => ("x".repeat(3_000), [sender])
      }

      reply = say("bo", text)
      if code(reply) == "250" {
        if line is :mail(address, _) { sender = address }
        continue
      }

      for address in addresses.filter_map(address => address) {
        expect explain(address.text).contains(reference_in(reply))
      }
    }
  })
}

// The brackets, and any name, that a client may put around an address, and how much of that its
// record keeps.
table Brackets | before: Str    | after: Str | kept_before: Str | kept_after: Str {
  nothing      | ""             | ""         | ""               | ""
  once         | "<"            | ">"        | ""               | ""
  twice        | "<<"           | ">>"       | "<"              | ">"
  thrice       | "<<<"          | ">>>"      | "<<"             | ">>"
  unclosed     | "<"            | ""         | ""               | ""
  half_closed  | "<<"           | ">"        | "<"              | ""
  overclosed   | "<"            | ">>"       | ""               | ">"
  padded       | "< "           | " >"       | " "              | " "
  named        | "Di Lee <"     | ">"        | ""               | ""
  named_inside | "<Di Lee <"    | ">>"       | "Di Lee <"       | ">"
  quoted_name  | `<"<Di> a=" <` | ">>"       | `"<Di> a=" <`    | ">"
  foreign_name | "<Zoë <"       | ">>"       | "Zoë <"          | ">"
}

table LocalPart | text: Str {
  plain         | "pat"
  signed        | "prvs=1=pat"
  spaced        | `"a b"`
  closing       | `"a>b"`
  enclosed      | `"<a>"`
  escaped       | `"a\"> SIZE=1"`
}

table Parameter | text: Str {
  size          | " SIZE=10"
  flag          | " SMTPUTF8"
  nobody        | " AUTH=<>"
  somebody      | " auth=<eve@else.test>"
  original      | " ORCPT=rfc822;<eve@else.test>"
}

type Parameters = List<Parameter> where it.size <= 3

test "any address is recorded whole and without parameters, and is found with or without its brackets" (
  brackets: Brackets,
  local_part: LocalPart,
  is_longest: Bool,
  parameters: Parameters,
  is_sender: Bool,
) {
  domain = if is_longest { "{"x".repeat(60)}.".repeat(4)[local_part.text.size + 1..] } else { "" }
  address = "{local_part.text}@{domain}twice.test"
  written = "{brackets.before}{address}{brackets.after}"
  whole = "{brackets.kept_before}{address}{brackets.kept_after}"
  recorded = if whole.size <= 254 and whole.is_ascii() { whole } else { address }
  (verb, label) = if is_sender { ("MAIL FROM:", "Sender:   ") } else { ("RCPT TO:", "Recipient:") }
  with_server(() => {
    _ = send("bo", "")  // With no HELO, even a proper command is refused.
    reply = say("bo", "{verb}{written}{parameters.map(parameter => parameter.text).join("")}")
    record = explain(reference_in(reply))
    expect record.contains("\n  {label} <{recorded}>\n")
    for question in [address, written] { expect explain("'{question}'") == record }
    for other in ["<>", "eve@else.test"] { expect explain(other) == no_refusals }
  })
}

test "a refusal is found by its addresses as the caller spelled them" {
  with_server(() => {
    record = explain(reference_in(attempt(`"cy+caps"@example.org`, `"jo"@quote.test`)))
    for question in [
      `"cy+caps"@example.org`,
      `<"Cy+caps"@example.org>`,
      "@relay.test:cy+caps@example.org",
      `"jo"@quote.test`,
      `"cy"@example.org`,
      "cy@example.org",
    ] {
      expect explain("'{question}'") == record
    }

    routed = explain(reference_in(attempt("ann@example.org", "@relay.test:kim@quote.test")))
    expect explain("@relay.test:kim@quote.test") == routed and explain("kim@quote.test") == routed
  })
}

table Route | text: Str {
  direct    | ""
  relayed   | "@relay.test:"
  odd       | "@a.test, @b.test:"
}

type Quoting = unquoted | quoted | escaped

// A spelling that the gate reads as the plain address.
data Synonym { route: Route, quoting: Quoting, is_upper: Bool, has_brackets: Bool }

fn Synonym.of(self, name: Str) -> Text {
  local_part: Text = match @quoting {
    :unquoted => name
    :quoted => "\"{name}\""
    :escaped => "\"\\{name}\""
  }

  path = "{@route.text}{local_part}@example.org"
  spelled = if @is_upper { path.upper_ascii() } else { path }
  if @has_brackets { "<{spelled}>" } else { spelled }
}

fn references_in(listing: Str) -> List<Text> {
  listing.lines().filter_map(line => line.strip_prefix("Refusal ")?.words().first())
}

// An address in a command, and whether that command is MAIL.
type Mentions = List<(Synonym, Bool)> where 1 <= it.size <= 4

test "any spelling finds all that its address does, each once and newest first" (
  mentions: Mentions,
  question: Synonym,
  is_longest: Bool,
) {
  name = "ann+{"a".repeat(if is_longest { 238 } else { 1 })}"
  with_server(() => {
    _ = send("bo", "")  // With no HELO, even a proper command is refused.
    var expected = List<Text>()
    for (synonym, is_sender) in mentions {
      // A sender's quotes are part of its address, so they count toward its 254 bytes.
      if is_sender and is_longest and synonym.quoting != :unquoted { continue }

      reply = say("bo", "{if is_sender { "MAIL FROM" } else { "RCPT TO" }}:<{synonym.of(name)}>")
      if not is_sender or synonym.quoting == :unquoted or synonym.quoting == question.quoting {
        expected.insert(0, reference_in(reply))
      }
    }

    expect references_in(explain("'{question.of(name)}'")) == expected
    expect references_in(explain("'{question.of(name)}' --last 2")) == expected.first_items(2)
  })
}

test "the operator can ask about a name with no domain, or an address in angle brackets" {
  with_server(() => {
    longest = "{"x".repeat(245)}@far.test"
    sender = each("bo@far.test", "", longest)
    reference = reference_in(attempt("Postmaster", sender))
    expect explain("postmaster").contains(reference)
    expect explain("<{sender}>").contains(reference)
  })
}

test "a retry after the window is explained" {
  with_server(() => {
    _ = attempt("ann@example.org")
    move_clock(49h)
    expect explain(reference_in(attempt("ann@example.org"))).contains("its window had closed")
  })
}

test "a refusal for conduct is explained by the score at the time, after a restart too" {
  with_server(() => {
    _ = barge_in()
    move_clock(6h)
    reference = reference_in(barge_in())
    kill()
    expect run_command("explain").stderr.contains("can't reach a running gate")
    start([])

    expect explain("127.0.0.1").starts_with("127.0.0.1/32 is shut out now.")
    move_clock(12h)
    expect explain(reference).contains(" 105  talked before the greeting (2 times)\n")
    expect explain("127.0.0.1").starts_with("""
      127.0.0.1/32 is not shut out now. The limit is 100.
        45  talked before the greeting (2 times)
        45  in all
      """)
  })
}

const other_protocols: List<List<u8>> = [
  concat(["GET / HTTP/1.1\r\n"]),
  concat(["POST /", "x".repeat(5_000), " HTTP/1.1\r\n"]),
  [0x16, 3, 1, 2, 0, 1],                 // TLS
  [0, 1, 0, 0, 0x21, 0x12, 0xa4, 0x42],  // STUN
]

test "a caller who speaks another protocol is refused, scored and recorded, and nothing of it is run" {
  with_server(() => {
    is_early = each(false, true)
    if not is_early { _ = send("eve", "") }
    commands = each("", "\r\nHELO far.test\r\nMAIL FROM:<>\r\nRCPT TO:<ann@example.org>\r\n")
    reply = write_bytes("eve", concat([other_protocols[each(0..4)], commands]), 10s)
    lines = reply.bytes().utf8_lossy().lines().list()
    expect lines.map(line => code(line)) == if is_early { ["220", "421"] } else { ["421"] }
    expect reply.is_closed() and stored_rows("greylist.waiting").is_empty()
    expect explain(reference_in(lines[lines.size - 1])).contains("another protocol")
    expect explain("127.0.0.1").contains("  10  sent something that isn't a command (1 time)")
  })
}

test "another user of this machine gets no answer" {
  with_server(() => {
    _ = attempt("ann@example.org")
    stranger = sockets.Credentials { process: 7, user: 4_321, group: 4_321 }
    Sockets.peer_credentials.answer_next(each(:known(stranger), :unknown))
    outcome = run_command("explain")
    expect outcome.exit_code == 1 and outcome.stdout.is_empty()
    expect outcome.stderr.contains("only the gate's own user")
  })
}

// ## Pardons

// Runs one of the operator's commands, which has to succeed, and returns what it printed.
fn operate(arguments: Str) -> Text {
  outcome = run_command(arguments)
  expect (outcome.exit_code, outcome.stderr) == (0, "")
  outcome.stdout
}

test "a pardon lets a caller back in, survives a power failure and leaves its refusals" {
  with_server(() => {
    begin_mail("open")
    _ = barge_in()
    reference = reference_in(barge_in())
    record = explain(reference)
    expect operate("pardon 127.0.0.2") == "Cleared 0 points.\n"
    expect operate("pardon {each("127.0.0.1", "::ffff:127.0.0.1")}") == "Cleared 120 points.\n"
    expect code(say("open", "RCPT TO:<ann@example.org>")) == "451"
    power_loss()
    start([])
    expect score_now() == 0 and explain(reference) == record
    expect code(attempt("ann@example.org")) == "451"
  })
}

test "another user of this machine can't give an order" {
  with_server(() => {
    _ = barge_in()
    stranger = sockets.Credentials { process: 7, user: 4_321, group: 4_321 }
    Sockets.peer_credentials.answer_next(:known(stranger))
    outcome = run_command("pardon 127.0.0.1")
    expect outcome.exit_code == 1 and outcome.stderr.contains("only the gate's own user")
    expect score_now() == 60
  })
}

test "an order that can't be saved fails" {
  with_server(() => {
    _ = barge_in()
    set_disk_fault(each(:full, :error))
    outcome = run_command("pardon 127.0.0.1")
    expect outcome.exit_code == 1 and outcome.stdout.is_empty()
    expect outcome.stderr.contains("couldn't save")
  })
}

// ## Keeping rules

test "a rule's line has just the parts that it was given, each in one spelling" {
  with_server(() => {
    for number, (arguments, line) in [
      ("block --ip 192.0.2.7", "block ip=192.0.2.7"),
      ("block --ip 192.0.2.7/32 --note=", "block ip=192.0.2.7"),
      ("block --ip ::ffff:192.0.2.0/120", "block ip=192.0.2.0/24"),
      ("block --ip 2001:DB8::/32", "block ip=2001:db8::/32"),
      ("block --ip ::1/128 --from JUNK.test", "block ip=::1 from=junk.test"),
      ("block --from [IPv6:::1]", "block from=[ipv6:::1]"),
      (`block --to '"Ann"@Example.org'`, "block to=ann@example.org"),
      (`allow --to Postmaster --note 'Zoë said "yes"'`, `allow to=postmaster note=Zoë said "yes"`),
    ] {
      expect operate(arguments) == "{number + 1} {line}\n"
    }

    line = operate("allow --note hi --for 15m --to cy@example.org --from bank.test --ip 10.0.0.0/8")
    expect line.starts_with("9 allow ip=10.0.0.0/8 from=bank.test to=cy@example.org until=")
    expect line.contains("until=2027-03-01T09:15:") and line.ends_with("Z note=hi\n")
  })
}

test "rules outlast a power failure, until they lapse or are revoked" {
  with_server(() => {
    expect operate("rules") == ""
    lines = ["1h", "300000000h", "500us", "2h"].map(time => operate("block --ip ::1 --for {time}"))
    expect operate("revoke 4") == ""
    power_loss()
    start([])
    expect operate("rules") == lines[0] + lines[1]
    move_clock(1h)
    expect operate("rules") == lines[1]
    wait(61s)
    expect stored_rows("rulebook.rules").size == 1
    expect operate("allow --ip ::1") == "5 allow ip=::1\n"
  })
}

test "a bad order fails with a message, and changes nothing" {
  with_server(() => {
    first = operate("block --from junk.test")
    for (arguments, message) in [
      ("allow", "needs --ip, --from or --to"),
      ("block --for 1h --note why", "needs --ip, --from or --to"),
      ("allow --ip 127.20.0.1/16", "--ip"),
      ("allow --ip 127.20.0.0/33", "--ip"),
      ("allow --ip mx.far.test", "--ip"),
      ("allow --ip ::1 --ip ::1", "twice"),
      ("allow --ip ::1 --note a --note b", "twice"),
      ("allow --from=", "has to be a domain"),
      ("allow --from bo@far.test", "has to be a domain"),
      ("allow --from *.far.test", "has to be a domain"),
      ("allow --to gone1@example.org", "one of the gate's mailboxes"),
      ("allow --to ann@far.test", "one of the gate's mailboxes"),
      ("allow --to ann+shoes@example.org", "one of the gate's mailboxes"),
      ("block --to ann+@example.org", "one of the gate's mailboxes"),
      ("allow --to=", "one of the gate's mailboxes"),
      ("block --to Postmaster@example.org", "postmaster can't be blocked"),
      ("block --ip ::1 --to postmaster", "postmaster can't be blocked"),
      (`block --to '"postmaster"@example.org'`, "postmaster can't be blocked"),
      ("block --from a.test --for 0s", "above zero"),
      ("block --from a.test --for=-1m", "--for"),
      ("block --from a.test --for soon", "--for"),
      ("block --from a.test --note {"é".repeat(100)}x", "200 bytes"),
      ("block --from a.test --note 'a\n2 allow ip=::1'", "one printable line"),
      ("block --from a.test --note a\u{202e}b", "one printable line"),
      ("revoke 2", "rule 2 isn't in force"),
      ("revoke 1 --socket frontdoor.sock --socket frontdoor.sock", "twice"),
      ("pardon 127.0.0.0/24", "IP"),
    ] {
      outcome = run_command(arguments)
      expect outcome.exit_code != 0 and outcome.stdout.is_empty()
      expect outcome.stderr.contains(message)
    }

    expect operate("rules") == first
    expect operate("allow --ip ::1").starts_with("2 ")
  })
}

test "operators who race get different numbers, and only one of them revokes a rule" {
  with_server(() => {
    lines = simulate(only: [], () => tasks.map_index(3, i => operate("block --from {i}.test")))
    expect operate("rules") == lines.sorted().join("")
    expect lines.map(line => line.first_bytes(1)).sorted() == ["1", "2", "3"]
    expect tasks.map_index(3, _ => run_command("revoke 2").exit_code).sorted() == [0, 1, 1]
  })
}

test "whatever fails, a rule is kept if its command succeeded" {
  with_server(() => {
    outcome = simulate(() => run_command("block --from junk.test"))
    power_loss()
    start([])
    if outcome.exit_code == 0 { expect operate("rules") == "1 block from=junk.test\n" }
    if outcome.stderr.contains("nothing has changed") { expect operate("rules") == "" }
  })
}

// ## What rules do

test "a block applies from the next RCPT, and those already accepted still get the message" {
  with_server(() => {
    get_through("bo@far.test", "ann@example.org")
    begin_mail("bo")
    expect code(say("bo", "RCPT TO:<ann@example.org>")) == "250"
    line = operate("block --from far.test --note secret")
    for name in ["cy", "gone", "ann"] {
      reply = say("bo", "RCPT TO:<{name}@example.org>")
      expect reply == "550 5.7.1 Refused by local policy (ref {reference_in(reply)})"
      expect explain(reference_in(reply)).ends_with(line)
    }

    expect code(say("bo", `RCPT TO:<"PostMaster"@example.org>`)) == "451"
    deliver("bo")
    expect spooled_for() == ["ann@example.org"]
    expect score_now() == 0
  })
}

test "a refusal is explained by the lowest-numbered rule that decided it, after that has gone" {
  with_server(() => {
    get_through("bo@far.test", "ann@example.org")
    lines = [
      "allow --from far.test",
      "allow --ip 127.0.0.0/8 --note wide",
      "allow --ip 127.0.0.1",
      "block --ip 127.0.0.0/16",
      "block --from junk.test --note junk",
      "block --ip 127.0.0.1 --from junk.test",
    ].map(arguments => operate(arguments))
    excused = attempt("gone@example.org")
    blocked = attempt("gone@example.org", "x@junk.test")
    for number in 1..=6 { _ = operate("revoke {number}") }
    power_loss()
    start([])
    expect excused == "550 5.1.1 No such mailbox (ref {reference_in(excused)})"
    expect explain(reference_in(excused)).ends_with(lines[1])
    expect explain(reference_in(blocked)).ends_with(lines[4])
  })
}

test "a sender who got in by an allow is a stranger once it has lapsed" {
  with_server(() => {
    _ = operate("allow --to ann@example.org --for 15m")
    expect code(attempt("ann@example.org")) == "250" and code(attempt("cy@example.org")) == "451"
    move_clock(10m)
    expect code(attempt("ann@example.org")) == "250"
    move_clock(5m)
    expect explain(reference_in(attempt("ann@example.org"))).contains("so a wait began")
    expect code(attempt("gone@example.org")) == "550" and score_now() == 10
  })
}

test "a rule stays when its mailbox leaves the list, and lets no mail in for it" {
  with_server(() => {
    _ = operate("allow --to cy@example.org")
    restart_with_list("ann@example.org")
    expect attempt("cy@example.org").starts_with("550 5.1.1")
    expect operate("rules") == "1 allow to=cy@example.org\n"
  })
}

test "callers who race with a block are each accepted or blocked, and all are blocked after it" {
  with_server(() => {
    _ = operate("allow --ip 127.0.0.1")
    for i in 0..3 { begin_mail("bo-{i}") }
    name_ann = "RCPT TO:<ann@example.org>"
    (during, after) = simulate(
      only: [],
      () => tasks.all(
        () => tasks.map_index(2, i => say("bo-{i}", name_ann)),
        () => {
          _ = operate("block --from far.test")
          say("bo-2", name_ann)
        },
      ),
    )

    expect during.all(reply => code(reply) == "250" or reply.starts_with("550 5.7.1 Refused"))
    expect after.starts_with("550 5.7.1 Refused")
    expect stored_rows("greylist.waiting").is_empty() and stored_rows("greylist.known").is_empty()
  })
}

// ## Tags

// Sends a message for the recipients who have been named, which has to be accepted.
fn deliver(connection: Str) {
  expect code(say(connection, "DATA")) == "354"
  expect code(say(connection, "hello\r\n.")) == "250"
}

// The addresses that the spool's one message is for.
fn spooled_for() -> List<Text> {
  [file] = spool_files("new") else panic("not one message")
  file.lines().filter_map(line => line.strip_prefix("Envelope-To: <")?.strip_suffix(">"))
}

test "accepted mail is in the spool once for each address, with its tag" {
  with_server(() => {
    if each(false, true) { _ = operate("allow --to ann@example.org") } else { wait_until_due() }
    begin_mail("bo")
    for name in ["Ann+Hats", `"ann+hats"`, "ann+a+b", "ann+", "ann"] {
      expect code(say("bo", "RCPT TO:<{name}@example.org>")) == "250"
    }

    expect code(say("bo", "RCPT TO:<cy+hats@example.org>")) == "451"
    deliver("bo")
    power_loss()
    expect spooled_for() == ["ann+hats", "ann+a+b", "ann+", "ann"].map(name => "{name}@example.org")
  })
}

// Names these recipients at once, and returns the reply to each.
fn name_all(connection: Str, names: [Text]) -> List<Text> {
  commands = names.map(name => "RCPT TO:<{name}@example.org>")
  say(connection, commands.join("\r\n")).lines().map(reply => copy reply)
}

fn tags(count: Size) -> List<Text> { List.filled_by(count, n => "ann+{n}") }

test "a full message takes a repeated recipient, and no other" {
  with_server(() => {
    wait_until_due()
    begin_mail("bo")
    replies = name_all("bo", tags(100) + ["Ann+0", `"ann+1"`, "ann+100", "cy", "gone1"])
    expect replies.map(reply => code(reply))
      == List<Text>.filled(102, "250") + List<Text>.filled(3, "452")
    deliver("bo")
    expect spooled_for() == tags(100).map(name => "{name}@example.org") and score_now() == 0
  })
}

// What may happen while a message is open.
type Upset = nothing | blocked | shut_out | forgotten

// A recipient near either end of the hundred, or just beyond them.
data Naming { tag: Int, is_upper: Bool, quoting: Quoting } where -2 <= tag < 2
type Namings = List<Naming> where 1 <= it.size <= 4

test "only a new recipient after the 100th gets 452, and the spool has just those who got 250" (
  namings: Namings,
  upset: Upset,
  is_full: Bool,
) {
  with_server("--remember 48h", () => {
    wait_until_due()
    begin_mail("bo")
    var accepted = tags(if is_full { 100 } else { 99 })
    expect name_all("bo", accepted).all(reply => code(reply) == "250")
    usual: Str = match upset {
      :nothing => "250"
      :blocked => {
        _ = operate("block --from far.test")
        "550"
      }
      :shut_out => {
        for _ in 0..2 { _ = barge_in() }
        "421"
      }
      :forgotten => {
        move_clock(49h)
        "451"
      }
    }

    for naming in namings {
      name = "ann+{naming.tag.floor_mod(101)}"
      synonym = Synonym {
        route: :direct,
        quoting: naming.quoting,
        is_upper: naming.is_upper,
        has_brackets: true,
      }

      reply = code(say("bo", "RCPT TO:{synonym.of(name)}"))
      expect reply == if accepted.size == 100 and not accepted.has(name) { "452" } else { usual }
      if reply == "421" { return }
      if reply == "250" { accepted.push_unique(name) }
    }

    deliver("bo")
    expect spooled_for() == accepted.map(name => "{name}@example.org")
  })
}

test "callers who race under different tags share one wait" {
  with_server(() => {
    for i in 0..3 { begin_mail("bo-{i}") }
    first = simulate(only: [], () => {
      tasks.map_index(3, i => say("bo-{i}", "RCPT TO:<ann+{i}@example.org>"))
    })

    (promise, _) = first[0].cut_text(" (ref ")
    expect promise.contains("Greylisted") and first.all(reply => reply.starts_with(promise))
    expect stored_rows("greylist.waiting").size == 1
  })
}

fn restart_with_list(list: Str) {
  kill()
  main_host().run_function(() => io.save("list", list) catch _ { panic("not saved") })
  start([])
}

test "an address with a + has rules of its own only while it's in the list" {
  with_server(() => {
    restart_with_list("{mailbox_list}ann+work@example.org")
    _ = operate("block --to ann@example.org")
    expect operate("allow --to Ann+Work@example.org") == "2 allow to=ann+work@example.org\n"
    expect code(attempt("ann+work@example.org")) == "250"
    restart_with_list(mailbox_list)
    expect attempt("ann+work@example.org").starts_with("550 5.7.1 Refused")
  })
}

test "any refusal of tagged mail is found once by its tag and by its mailbox, and by no other tag" {
  with_server("--max-size 5 --score-limit 25", () => {
    _ = operate("allow --from bank.test")
    _ = operate("block --from junk.test")
    hats = "RCPT TO:<Ann+Hats@example.org>"
    (sender, lines, expected): (Str, Text, Str) = each(
      ("bo@far.test", hats, "451"),
      ("bo@junk.test", hats, "550"),
      ("bo@far.test", "{hats} NOTIFY=NEVER", "555"),
      ("bo@far.test", "RCPT TO:ann+hats@example.org", "501"),
      ("bo@far.test", "RSET\r\n{hats}", "503"),
      ("bo@far.test", "RCPT TO:<cy@else.test>\r\n{hats}", "421"),
      ("bo@bank.test", "{hats}\r\nRCPT TO:<ann+a@example.org>\r\nDATA\r\nhello\r\n.", "552"),
      ("bo@bank.test", "{hats}\r\nRCPT TO:<ann@example.org>\r\nDATA\r\nhello\r\n.", "552"),
    )
    begin_mail("bo", sender)
    reply = say("bo", lines).lines().last() else panic("no reply")
    record = explain(reference_in(reply))
    expect record.contains("Reply:     {expected}")
    expect record.lower_ascii().contains("recipient: <ann+hats@example.org>")
    expect explain("ann+hats@example.org") == record and explain("ANN@example.org") == record
    expect explain("ann+shoes@example.org") == no_refusals
  })
}

test "a refusal is found by the mailbox that it was for at the time, and by no other" {
  with_server(() => {
    restart_with_list("{mailbox_list}ann+work@example.org")
    for name in ["ann+work", "ann+a/b", "di+a"] {
      _ = attempt("{name}@example.org", "ann+sender@example.org")
    }

    record = explain(reference_in(attempt("cy+a@example.org")))
    restart_with_list("ann@example.org\ndi@example.org")
    expect explain("cy@example.org") == record
    for name in ["ann", "di"] { expect explain("{name}@example.org") == no_refusals }
  })
}

// ## The clock

test "just after the clock steps back, the greeting and the operator agree about a score" {
  with_server(() => {
    expect code(attempt("ann@example.org")) == "451"
    move_clock(-50s)
    expect code(barge_in()) == "220" and code(barge_in()) == "421"
    expect explain("127.0.0.1").starts_with("127.0.0.1/32 is shut out now.") and score_now() == 120
    expect code(send("polite", "")) == "421"
    expect operate("pardon 127.0.0.1") == "Cleared 120 points.\n"
  })
}

test "just after the clock steps back, a rule that has lapsed stays lapsed for everyone" {
  with_server(() => {
    _ = operate("block --from far.test --for 10s")
    wait(11s)
    expect code(attempt("ann@example.org")) == "451"
    move_clock(-50s)
    expect operate("rules") == ""
    expect code(attempt("ann@example.org")) == "451"
    expect run_command("revoke 1").exit_code == 1
  })
}

table Shift | seconds: Int {
  back      | -50
  just_back | -5
  far_back  | -70
  ahead     | 25
}

type Deed = offend | block_briefly | nothing | restart
type Happenings = List<(Shift, Deed)> where it.size <= 4

// The reply that `explain` and `rules` lead the operator to expect for Bo's mail.
fn reply_foretold() -> Text {
  if explain("127.0.0.1").contains(" is shut out now.") { return "421 at the greeting" }
  if operate("rules").is_empty() { "451" } else { "550" }
}

fn reply_given() -> Text {
  if code(send("bo", "")) == "421" {
    close("bo")
    return "421 at the greeting"
  }

  replies = say("bo", "HELO far.test\r\nMAIL FROM:<bo@far.test>\r\nRCPT TO:<ann@example.org>")
  close("bo")
  code(replies.lines()[2])
}

test "however the clock moves, the gate does what the operator is told" (happenings: Happenings) {
  with_server("--score-limit 60 --pause 50ms --delay 1h", () => {
    expect reply_given() == "451"
    for (shift, deed) in happenings {
      move_clock(1s * shift.seconds)
      match deed {
        :offend => _ = barge_in()
        :block_briefly => _ = operate("block --from far.test --for 20s")
        :nothing => {}
        :restart => {
          kill()
          start([])
        }
      }

      // A rule may lapse, or an offence come to count, while the call is made.
      before = reply_foretold()
      given = reply_given()
      expect given == before or given == reply_foretold()
    }

    points = score_now() else panic("no score")
    expect operate("pardon 127.0.0.1") == "Cleared {points} points.\n"
    for number in 1..=happenings.size {
      is_listed = operate("rules").lines().any(line => line.starts_with("{number} "))
      expect (run_command("revoke {number}").exit_code == 0) == is_listed
    }
  })
}

test "callers are greeted and the operator is answered while nothing can be saved" {
  with_server(() => {
    begin_mail("bo")
    _ = barge_in()
    line = operate("block --from junk.test")
    if each(false, true) {
      runtime.simulate_memory_shortage(true)
    } else {
      set_disk_fault(each(:full, :error))
    }

    expect not say("bo", "RCPT TO:<ann@example.org>").contains("Greylisted")
    expect code(send("di", "")) == "220"
    expect score_now() == 60 and operate("rules") == line
  })
}

test "a refusal is explained while the disk is stuck" {
  with_server(() => {
    reference = reference_in(attempt("ann@example.org"))
    set_disk_fault(:slow(1h))
    expect attempt("cy@example.org") == ""
    expect explain(each(reference, "ann@example.org")).contains("so a wait began")
  })
}

// ## Expiry

// Lets this much time pass, and returns how many waits, acquaintances, scores and refusals are
// left.
fn rows_after(time: Duration) -> List<Int> {
  move_clock(time)
  wait(61s)
  tables = ["greylist.waiting", "greylist.known", "conduct.histories", "logbook.entries"]
  tables.map(name => stored_rows(name).size)
}

test "each kind of record is removed once it has expired" {
  with_server(() => {
    wait_until_due()
    for name in ["ann", "cy"] { _ = attempt("{name}@example.org") }
    _ = attempt("zed@example.org", "eve@spam.test")
    expect rows_after(23h) == [1, 1, 1, 3]
    expect rows_after(24h) == [1, 1, 0, 3]
    expect rows_after(27 * 24h) == [0, 1, 0, 3]
    expect rows_after(5 * 24h) == [0, 1, 0, 0]
    expect rows_after(2 * 24h) == [0, 0, 0, 0]
  })
}

// ## Starting

test "a bad setting stops the gate from starting" {
  scenarios.run(main, autostart: false, files: [("list", "ann@example.org\nann")], () => {
    bad_list = run_command(serve_command)
    expect bad_list.exit_code == 2 and bad_list.stderr.contains("line 2 isn't an address")

    no_window = run_command("{serve_command} --delay 2h --window 1h")
    expect no_window.exit_code == 2 and no_window.stderr.contains("shorter than --window")
  })
}

// ## Stopping

test "a silent caller is told that it has timed out" {
  with_server(() => {
    _ = send("bo", "")
    wait(5m)
    expect send("bo", "").starts_with("421 4.4.2")
  })
}

test "a shutdown lets a message finish, and asks an idle caller to come back" {
  with_server(() => {
    wait_until_due()
    begin_mail("idle")
    begin_message("busy")
    (_, reply) = tasks.all(
      () => send_sigterm(),
      () => {
        wait(500ms)
        say("busy", "hello\r\n.")
      },
    )
    expect code(reply) == "250" and spool_files("new").size == 1
    expect send("idle", "").starts_with("421 4.3.2")
  })
}
