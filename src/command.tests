expect parse("ehlo far.test") == :hello("far.test", true)
expect parse("HELO [IPv6:2001:db8::1]") == :hello("[IPv6:2001:db8::1]", false)
expect parse("mail from: <Bo@far.test>") == :mail("Bo@far.test", none)
expect parse("MAIL FROM:<>") == :mail("", none)
expect parse("MAIL FROM:<> body=8bitmime SIZE=20") == :mail("", 20)
expect parse(`MAIL FROM:<"b o"@far.test>`) == :mail(`"b o"@far.test`, none)
expect parse("RCPT TO:<@a.test,@b.test:ann@example.org>") == :recipient("ann@example.org")
expect parse(each("", "HELLO far.test")) fails :unknown_command
expect parse("STARTTLS") fails :not_offered
expect parse(each("MAIL FROM:<> SMTPUTF8", "RCPT TO:<a@b.test> SIZE=1")) fails :unknown_parameter

test "a malformed argument is refused" {
  line = each(
    "HELO",
    "HELO a\rb",
    "MAIL",
    "MAIL FROM:bo@far.test",
    "MAIL FROM:<bo@far.test",
    "MAIL FROM:<bo@far.test>x",
    "MAIL FROM:<bo\r@far.test>",
    "MAIL FROM:<bø@far.test>",
    "MAIL FROM:<\"b\ro\"@far.test>",
    `MAIL FROM:<"b<o"@far.test>`,
    "MAIL FROM:<b o@far.test>",
    "MAIL FROM:<@a.test:>",
    "MAIL FROM:<> SIZE=-1",
    "RCPT TO:<>",
    "RCPT TO:<@a.test>",
    "RCPT TO:<ann%evil.test@example.org>",
    `RCPT TO:<"ann%evil.test"@example.org>`,
    `RCPT TO:<"ann@example.org">`,
    `RCPT TO:<"ann\"@example.org>`,
  )
  expect parse(line) fails :bad_argument
}

test "no line makes the parser panic" (tail: Text) {
  start = each("", "HELO ", "MAIL ", "MAIL FROM:<", "RCPT TO:<\"")
  _ = parse("{start}{tail}{each("", "@far.test>")}") catch _ { return }
}

// Each character that RFC 5321 allows in a local part without quotes.
const atom_text = "aZ0!#$%&'*+-/=?^_`\{|}~"

type Letters = List<u8> where 1 <= it.size <= 60

// Spells a local part as RFC 5321 allows, with dots between some of its characters.
fn dot_string(letters: Letters) -> Text {
  var text = ""
  for letter in letters {
    if letter >= 192 and not text.is_empty() { text.add(".") }
    text.push_char(Char(atom_text[Int(letter) % atom_text.size]))
  }

  text
}

// Puts text in quotes, with the backslashes that it needs.
fn quoted(text: Str) -> Text { "\"{text.replace("\\", "\\\\").replace("\"", "\\\"")}\"" }

// Any printable character but an angle bracket, which NOTES.md rules out.
fn printable(letters: Letters) -> Text {
  characters = letters.map(letter => ' ' + letter % 95)
  characters.filter(c => c is not '<' | '>').utf8_lossy()
}

test "any sender that the standard allows is taken as it was written" (letters: Letters) {
  local_part = if each(false, true) { quoted(printable(letters)) } else { dot_string(letters) }
  sender = "{local_part}@{each("far.test", "[192.0.2.1]", "[IPv6:2001:db8::1]")}"
  expect parse("MAIL FROM:<{each("", "@relay.test:")}{sender}> SIZE=9") == :mail(sender, 9)
}

// RFC 5321, 4.1.2: all quoted forms are equivalent.
test "a mailbox is the same recipient however it's quoted" (letters: Letters, escapes: u64) {
  name = dot_string(letters)
  mailbox = "{name}@example.org"
  if smtp.Address.parse(mailbox) is none { return }  // The list of mailboxes couldn't hold it.

  var spelling = ""
  for index, byte in name.bytes {
    if (escapes >> (index % 64)) & 1 == 1 { spelling.add("\\") }
    spelling.push_char(Char(byte))
  }

  expect parse("RCPT TO:<\"{spelling}\"@example.org>") == :recipient(mailbox)
}

test "a tagged address is the same in quotes, however long its tag is" {
  name = "ann+{"x".repeat(each(0, 60, 61, 238))}"
  expect parse_recipient("{each(name, quoted(name))}@example.org") == "{name}@example.org"
}

expect parse_recipient("\"ann+{"x".repeat(239)}\"@example.org") fails :bad_argument

test "no other name in quotes is taken for a mailbox" (letters: Letters) {
  name = printable(letters)
  request = parse("RCPT TO:<{quoted(name)}@example.org>") catch :bad_argument { return }
  expect request == :recipient("{name}@example.org")
    or request == :recipient("{quoted(name)}@example.org")
}
