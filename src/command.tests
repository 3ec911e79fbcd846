expect parse("ehlo far.test") == :hello("far.test")
expect parse("HELO [IPv6:2001:db8::1]") == :hello("[IPv6:2001:db8::1]")
expect parse("mail from: <Bo@far.test>") == :mail("Bo@far.test")
expect parse("MAIL FROM:<>") == :mail("")
expect parse(`MAIL FROM:<"b o"@far.test>`) == :mail(`"b o"@far.test`)
expect parse("RCPT TO:<@a.test,@b.test:ann@example.org>") == :recipient("ann@example.org")
expect parse(each("", "HELLO far.test")) fails :unknown_command

test "a malformed argument is refused" {
  line = each(
    "HELO",
    "HELO a\rb",
    "MAIL",
    "MAIL FROM:bo@far.test",
    "MAIL FROM:<bo@far.test",
    "MAIL FROM:<bo@far.test>x",
    "MAIL FROM:<bo\r@far.test>",
    "MAIL FROM:<bø@far.test>",
    "RCPT TO:<>",
    "RCPT TO:<@a.test>",
    "RCPT TO:<ann%evil.test@example.org>",
  )
  expect parse(line) fails :bad_argument
}

test "no line makes the parser panic" (tail: Text) {
  start = each("", "HELO ", "MAIL ", "MAIL FROM:<", "RCPT TO:<\"")
  _ = parse("{start}{tail}{each("", "@far.test>")}") catch _ { return }
}
