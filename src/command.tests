expect parse("ehlo far.test") == :hello("far.test", true)
expect parse("HELO [IPv6:2001:db8::1]") == :hello("[IPv6:2001:db8::1]", false)
expect parse("mail from: <Bo@far.test>") == :mail("Bo@far.test", none)
expect parse("MAIL FROM:<>") == :mail("", none)
expect parse("MAIL FROM:<> body=8bitmime SIZE=20") == :mail("", 20)
expect parse(`MAIL FROM:<"b o"@far.test>`) == :mail(`"b o"@far.test`, none)
expect parse("RCPT TO:<@a.test,@b.test:ann@example.org>") == :recipient("ann@example.org")
expect parse(each("", "HELLO far.test")) fails :unknown_command
expect parse("STARTTLS") fails :not_offered
expect parse(each("MAIL FROM:<> SMTPUTF8", "RCPT TO:<a@b.test> SIZE=1")) fails :unknown_parameter

test "a malformed argument is refused" {
  line = each(
    "HELO",
    "HELO a\rb",
    "MAIL",
    "MAIL FROM:bo@far.test",
    "MAIL FROM:<bo@far.test",
    "MAIL FROM:<bo@far.test>x",
    "MAIL FROM:<bo\r@far.test>",
    "MAIL FROM:<bø@far.test>",
    "MAIL FROM:<> SIZE=-1",
    "RCPT TO:<>",
    "RCPT TO:<@a.test>",
    "RCPT TO:<ann%evil.test@example.org>",
  )
  expect parse(line) fails :bad_argument
}

test "no line makes the parser panic" (tail: Text) {
  start = each("", "HELO ", "MAIL ", "MAIL FROM:<", "RCPT TO:<\"")
  _ = parse("{start}{tail}{each("", "@far.test>")}") catch _ { return }
}
