fn entry(from: Str, sender: MailAddress, recipient: Str) -> Entry {
  Entry {
    at: Moment.epoch(),
    address: addr.parse(from) else panic("not an address"),
    hello: none,
    mail: Mail { sender, recipients: [recipient] },
    cause: :no_such_mailbox,
  }
}

fn Logbook.references(self, subject: Subject, count: Int = 9) -> Text {
  @latest(subject, count).map(((reference, _)) => reference).join("")
}

test "refusals are found by network, sender or recipient, newest first" {
  var book = Logbook.new()
  book.add("a", entry("192.0.2.1", "Bo@far.test", "zed@example.org"))
  book.add("b", entry("192.0.3.1", "zed@example.org", "ZED@example.org"))
  book.add("c", entry("192.0.2.2", "", "bo@far.test"))
  expect book.references(:anything) == "cba"
  expect book.references(:anything, 2) == "cb"
  expect book.references(:network(:v4(0xc000_0209))) == "ca"
  expect book.references(:mail_address("BO@far.test")) == "ca"
  expect book.references(:mail_address("zed@example.org")) == "ba"
}

test "a network's flood pushes out only its own refusals" {
  var book = Logbook.new()
  small = Quota { per_network: 2, in_all: 3 }
  book.add("a", entry("192.0.3.1", "", "zed"), small)
  for reference in ["b", "c", "d", "e"] {
    book.add(reference, entry("192.0.2.1", "", "zed"), small)
  }

  expect book.references(:anything) == "eda"
  book.add("f", entry("192.0.4.1", "", "zed"), small)
  expect book.references(:anything) == "fed"
}
