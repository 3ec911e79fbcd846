expect mention_in("mail from: Bo <bo@far.test> now") == :sender("bo@far.test")
expect mention_in(`RCPT TO:<@a.test:"ann"@example.org> RET=FULL`) == :recipient("ann@example.org")
expect mention_in("MAIL FROM:<bo@far.test> <di@far.test>") == :sender("bo@far.test")

// Neither a line of somebody's message nor a control character may reach the logbook.
expect mention_in(each("Mail me at: home", "MAIL FROM:", "RCPT TO:<a\tb@example.org>")) is none

test "no bytes after a command make the gate panic" (tail: List<u8>) {
  line = concat([each("HELO ", "MAIL ", "MAIL FROM:<", "RCPT TO:", "RCPT TO:<\""), tail])
  _ = mention_in(line)
  _ = command.parse(line) catch _ { return }
}

test "an address ends at the last > before the parameters, or else with its word" {
  (argument, address): (Str, Str?) = each(
    ("<a>b@far.test> AUTH=<>", "a>b@far.test"),
    ("<b o@far .test> SMTPUTF8", "b o@far .test"),
    ("<bo@far.test>AUTH=<>", "bo@far.test"),
    ("<bo@far.test SIZE=1>", "bo@far.test"),
    ("<a@far.test>, <b@far.test>", "a@far.test>, <b@far.test"),
    (`<"bo@far.test> SIZE=1`, `"bo@far.test`),
    ("=?utf-8?q?Bo?= <bo@far.test>", "bo@far.test"),
    ("Bo <bo@far.test SMTPUTF8", "bo@far.test"),
    ("root AUTH=<bo@far.test>", "root"),
    ("<> AUTH=<bo@far.test>", ""),
    ("AUTH=<bo@far.test>", none),
    ("SIZE=1", none),
    ("<", none),
  )
  expect address_in(argument) == address
}

expect addresses_inside("bo@far.test <bo@far.test>") == ["bo@far.test"]
expect addresses_inside("a@far.test>, <b@far.test") == ["a@far.test", "b@far.test"]
expect addresses_inside("<postmaster>") == ["postmaster"]
expect addresses_inside(each("bo@far.test", "a>b@far.test", ">b@far.test", `"<a>"@far.test`)) == []

type Piece = u8 where it < 10

test "any mix of brackets and quotes gives only parts of what was written" (pieces: List<Piece>) {
  text = pieces.map(piece => ["<", ">", "\"", "\\", " ", "@", "a", "=", "ø", "\t"][piece]).join("")
  address = address_in(text) else return
  expect text.contains(address) and addresses_inside(address).all(plain => address.contains(plain))
}
