// Finding a refusal by a mail address, however the caller or the operator wrote it.
import server/scenarios
import ./helpers {
  Synonym, attempt, begin_mail, code, explain, no_refusals, reference_in, say, score_now, send,
  with_server,
}

with scenarios

test "mail that bounced for a malformed command is found by its addresses" {
  with_server(() => {
    begin_mail("bo")
    (line, address) = each(
      ("RCPT TO:<ann@example.org> NOTIFY=NEVER", "bo@far.test"),
      ("RCPT TO:<ann@example.org> NOTIFY=NEVER", "ann@example.org"),
      ("RSET\r\nMAIL FROM:<di@far.test> SMTPUTF8", "di@far.test"),
      ("RSET\r\nMAIL FROM:printer@far.test", "printer@far.test"),
    )
    reference = reference_in(say("bo", line))
    expect explain(address).contains(reference)
  })
}

test "a malformed address is recorded whole, and found as it was written and by its plain address" {
  (line, recorded, questions): (Str, Str, List<Text>) = each(
    (
      "MAIL FROM:<<bo@twice.test>> SIZE=10 AUTH=<>",
      "Sender:    <<bo@twice.test>>",
      ["bo@twice.test", "<<bo@twice.test>>"],
    ),
    (`MAIL FROM:<"a>b"@twice.test>`, `Sender:    <"a>b"@twice.test>`, [`"a>b"@twice.test`]),
    ("MAIL FROM:pat@twice.test AUTH=<>", "Sender:    <pat@twice.test>", ["pat@twice.test"]),
    ("MAIL FROM:Di <di@twice.test>", "Sender:    <di@twice.test>", ["di@twice.test"]),
    (
      "RCPT TO:<Bob <bob+m@example.org>>",
      "Recipient: <Bob <bob+m@example.org>>",
      ["bob+m@example.org", "Bob <bob+m@example.org>"],
    ),
    (
      "RCPT TO:<<ann+m@example.org>>",
      "Recipient: <<ann+m@example.org>>",
      ["ann+m@example.org", "ann@example.org"],
    ),
  )
  with_server(() => {
    begin_mail("bo", "x@twice.test")
    if line.starts_with("MAIL") { _ = say("bo", "RSET") }
    reply = say("bo", line)
    record = explain(reference_in(reply))
    expect code(reply) == "501" and score_now() == 0
    expect record.contains("\n  {recorded}\n")
    for question in questions { expect explain("'{question}'") == record }
    expect explain("<>") == no_refusals
  })
}

// What stands around the address in a MAIL or RCPT. Only the first makes a proper command.
table CommandSyntax | before: Str | after: Str {
  proper            | "<"         | ">"
  with_parameter    | "<"         | "> RET=FULL"
  run_on            | "<"         | ">x"
  unclosed          | "<"         | ""
  bare              | ""          | ""
  bare_with_size    | " "         | " SIZE=1"
}

table Address | text: Str {
  ours        | "ann@example.org"
  unknown     | "zed@example.org"
  foreign     | "bo@far.test"
  routed      | "ann%far.test@example.org"
  malformed   | "bo@far..test"
}

table Aside | text: Str {
  data      | "DATA"
  garbage   | "BUY NOW"
  not_here  | "STARTTLS"
  no_name   | "HELO"
}

type Line =
  | mail(Address, CommandSyntax)
  | recipient(Address, CommandSyntax)
  | aside(Aside)
  | overlong

type Lines = List<Line> where it.size <= 6

fn CommandSyntax.of(self, address: Address) -> Text { "{@before}{address.text}{@after}" }

test "any refusal is found by its sender, and by the address in its command" (lines: Lines) {
  with_server("--score-limit 999", () => {
    _ = send("bo", "")
    _ = say("bo", "HELO far.test")
    var sender: Address? = none
    for line in lines {
      (text, addresses): (Text, List<Address?>) = match line {
        :mail(address, syntax) => ("MAIL FROM:{syntax.of(address)}", [address])
        :recipient(address, syntax) => ("RCPT TO:{syntax.of(address)}", [sender, address])
        :aside(aside) => (aside.text, [sender])
        :overlong => ("x".repeat(3_000), [sender])
      }

      reply = say("bo", text)
      if code(reply) == "250" {
        if line is :mail(address, _) { sender = address }
        continue
      }

      for address in addresses.filter_map(address => address) {
        expect explain(address.text).contains(reference_in(reply))
      }
    }
  })
}

// The brackets, and any name, that a client may put around an address, and how much of that its
// record keeps.
table Brackets | before: Str    | after: Str | kept_before: Str | kept_after: Str {
  nothing      | ""             | ""         | ""               | ""
  once         | "<"            | ">"        | ""               | ""
  twice        | "<<"           | ">>"       | "<"              | ">"
  thrice       | "<<<"          | ">>>"      | "<<"             | ">>"
  unclosed     | "<"            | ""         | ""               | ""
  half_closed  | "<<"           | ">"        | "<"              | ""
  overclosed   | "<"            | ">>"       | ""               | ">"
  padded       | "< "           | " >"       | " "              | " "
  named        | "Di Lee <"     | ">"        | ""               | ""
  named_inside | "<Di Lee <"    | ">>"       | "Di Lee <"       | ">"
  quoted_name  | `<"<Di> a=" <` | ">>"       | `"<Di> a=" <`    | ">"
  foreign_name | "<Zoë <"       | ">>"       | "Zoë <"          | ">"
}

table LocalPart | text: Str {
  plain         | "pat"
  signed        | "prvs=1=pat"
  spaced        | `"a b"`
  closing       | `"a>b"`
  enclosed      | `"<a>"`
  escaped       | `"a\"> SIZE=1"`
}

table Parameter | text: Str {
  size          | " SIZE=10"
  flag          | " SMTPUTF8"
  nobody        | " AUTH=<>"
  somebody      | " auth=<eve@else.test>"
  original      | " ORCPT=rfc822;<eve@else.test>"
}

type Parameters = List<Parameter> where it.size <= 3

test "any address is recorded whole and without parameters, and is found with or without its brackets" (
  brackets: Brackets,
  local_part: LocalPart,
  is_longest: Bool,
  parameters: Parameters,
  is_sender: Bool,
) {
  domain = if is_longest { "{"x".repeat(60)}.".repeat(4)[local_part.text.size + 1..] } else { "" }
  address = "{local_part.text}@{domain}twice.test"
  written = "{brackets.before}{address}{brackets.after}"
  whole = "{brackets.kept_before}{address}{brackets.kept_after}"
  recorded = if whole.size <= 254 and whole.is_ascii() { whole } else { address }
  (verb, label) = if is_sender { ("MAIL FROM:", "Sender:   ") } else { ("RCPT TO:", "Recipient:") }
  with_server(() => {
    _ = send("bo", "")  // With no HELO, even a proper command is refused.
    reply = say("bo", "{verb}{written}{parameters.map(parameter => parameter.text).join("")}")
    record = explain(reference_in(reply))
    expect record.contains("\n  {label} <{recorded}>\n")
    for question in [address, written] { expect explain("'{question}'") == record }
    for other in ["<>", "eve@else.test"] { expect explain(other) == no_refusals }
  })
}

test "a refusal is found by its addresses as the caller spelled them" {
  with_server(() => {
    record = explain(reference_in(attempt(`"cy+caps"@example.org`, `"jo"@quote.test`)))
    for question in [
      `"cy+caps"@example.org`,
      `<"Cy+caps"@example.org>`,
      "@relay.test:cy+caps@example.org",
      `"jo"@quote.test`,
      `"cy"@example.org`,
      "cy@example.org",
    ] {
      expect explain("'{question}'") == record
    }

    routed = explain(reference_in(attempt("ann@example.org", "@relay.test:kim@quote.test")))
    expect explain("@relay.test:kim@quote.test") == routed and explain("kim@quote.test") == routed
  })
}

fn references_in(listing: Str) -> List<Text> {
  listing.lines().filter_map(line => line.strip_prefix("Refusal ")?.words().first())
}

// An address in a command, and whether that command is MAIL.
type Mentions = List<(Synonym, Bool)> where 1 <= it.size <= 4

test "any spelling finds all that its address does, each once and newest first" (
  mentions: Mentions,
  question: Synonym,
  is_longest: Bool,
) {
  name = "ann+{"a".repeat(if is_longest { 238 } else { 1 })}"
  with_server(() => {
    _ = send("bo", "")  // With no HELO, even a proper command is refused.
    var expected = List<Text>()
    for (synonym, is_sender) in mentions {
      // A sender's quotes are part of its address, so they count toward its 254 bytes.
      if is_sender and is_longest and synonym.quoting != :unquoted { continue }

      reply = say("bo", "{if is_sender { "MAIL FROM" } else { "RCPT TO" }}:<{synonym.of(name)}>")
      if not is_sender or synonym.quoting == :unquoted or synonym.quoting == question.quoting {
        expected.insert(0, reference_in(reply))
      }
    }

    expect references_in(explain("'{question.of(name)}'")) == expected
    expect references_in(explain("'{question.of(name)}' --last 2")) == expected.first_items(2)
  })
}

test "the operator can ask about a name with no domain, or an address in angle brackets" {
  with_server(() => {
    longest = "{"x".repeat(245)}@far.test"
    sender = each("bo@far.test", "", longest)
    reference = reference_in(attempt("Postmaster", sender))
    expect explain("postmaster").contains(reference)
    expect explain("<{sender}>").contains(reference)
  })
}
