import ./command { MailAddress }
import ./helpers { ip }
import ./quota { Quota }

fn entry(from: Str, sender: MailAddress, recipient: Str) -> Entry {
  Entry {
    at: Moment.epoch(),
    address: ip(from),
    hello: none,
    mail: Mail { sender, recipients: [recipient] },
    cause: :no_such_mailbox,
  }
}

fn listed(found: [(Text, Entry)]) -> Text { found.map(((reference, _)) => reference).join("") }

fn Logbook.references(self, subject: Subject, count: Int = 9) -> Text {
  listed(@latest(subject, count))
}

test "refusals are found by caller, network, sender or recipient, newest first" {
  var book = Logbook.new()
  book.add("a", entry("192.0.2.1", "Bo@far.test", "zed@example.org"))
  book.add("b", entry("192.0.3.1", "zed@example.org", "ZED@example.org"))
  book.add("c", entry("192.0.2.2", "", "bo@far.test"))
  expect book.references(:anything) == "cba"
  expect book.references(:anything, 2) == "cb"
  expect book.references(:neighbours(:v4(0xc000_0209))) == "ca"
  expect book.references(:neighbours(:v4(0xc000_0209)), 1) == "c"
  expect book.references(:neighbours(:v4(0xc000_0202)), 1) == "a"
  expect book.references(:caller(:v4(0xc000_0201)), 1) == "a"
  expect book.references(:mail_address("BO@far.test")) == "ca"
  expect book.references(:mail_address("zed@example.org")) == "ba"

  both: List<Text> = ["bo@far.test", "zed@example.org"]
  expect listed(book.latest_with_any(both, 9)) == "cba"
  expect listed(book.latest_with_any(both, 2)) == "cb"
}

test "a network's flood pushes out only its own refusals" {
  var book = Logbook.new()
  quota = Quota { per_network: 2, in_all: 3 }
  small = Room { quota, share: 1, ceiling: Quota { ..quota, per_network: 3 } }
  book.add("a", entry("192.0.3.1", "", "zed"), room: small)
  for reference in ["b", "c", "d", "e"] {
    book.add(reference, entry("192.0.2.1", "", "zed"), room: small)
  }

  expect book.references(:anything) == "eda"
  book.add("f", entry("192.0.4.1", "", "zed"), room: small)
  expect book.references(:anything) == "fed"
}

test "a caller's flood pushes out only its own refusals, until its network reaches the ceiling" {
  var book = Logbook.new()
  quota = Quota { per_network: 3, in_all: 9 }
  small = Room { quota, share: 2, ceiling: Quota { ..quota, per_network: 6 } }
  for (reference, host, kept) in [
    ("a", 1, "a"),
    ("b", 2, "ba"),
    ("c", 2, "cba"),
    ("d", 2, "dca"),  // The quota is used up, and host 2 has had its share.
    ("e", 3, "edca"),
    ("f", 3, "fedca"),
    ("g", 3, "gfdca"),
    ("h", 4, "hgfdca"),
    ("i", 2, "ihgfda"),
    ("j", 5, "jihgfd"),  // Only at the ceiling does a neighbour's refusal make way.
  ] {
    book.add(reference, entry("192.0.2.{host}", "", "zed"), room: small)
    expect book.references(:anything) == kept
  }
}

test "a refusal is kept, though every other address in its network floods the logbook" {
  var book = Logbook.new()
  book.add("0", entry("192.0.2.255", "", "zed"))
  for host in 0..255 {
    flood = entry("192.0.2.{host}", "", "zed")
    for n in 0..if host == 0 { 10_001 } else { 21 } { book.add("{host} {n}", flood) }
  }

  expect book.get("0") is not none
  expect book.entries.size() == 10_000 + 254 * 20
}

fn weight_of(refusal: Entry) -> Size {
  var book = Logbook.new()
  book.add("a", refusal)
  book.weight()
}

test "a refusal weighs what README.md says" {
  blocked = Entry {
    ..entry("192.0.2.1", "bo@far.test", "zed"),
    hello: "far",
    cause: :blocked("1 block"),
  }

  expect weight_of(blocked) == 250 + 3 + 7 + (50 + 2 * 11) + (50 + 2 * 3)
}

test "the oldest refusals make way when the logbook is too heavy, whoever's they are" {
  var book = Logbook.new()
  small = entry("192.0.3.1", "", "zed")
  large = Entry { ..entry("192.0.2.1", "", "zed"), hello: "h".repeat(255) }
  bytes = 3 * weight_of(small)
  for (reference, refusal, kept) in [
    ("a", small, "a"),
    ("b", small, "ba"),
    ("c", small, "cba"),
    ("d", large, "dcba"),
    ("e", small, "edc"),
  ] {
    book.add(reference, refusal, bytes)
    expect book.references(:anything) == kept
  }
}

test "a logbook that's too heavy gets lighter with each refusal, even the largest" {
  var book = Logbook.new()
  smallest = Entry { ..entry("192.0.3.1", "", "zed"), mail: Mail {} }
  for n in 0..3_000 { book.add(n.zero_pad(4), smallest) }

  addresses = List.filled_by(100, n => n.zero_pad(254))
  largest = Entry {
    ..smallest,
    hello: "h".repeat(255),
    mail: Mail { sender: "x".repeat(254), recipients: addresses },
    tagged_mailboxes: addresses,
  }

  before = book.weight()
  book.add("z", largest, bytes: 0)
  expect book.weight() < before and book.get("z") is not none
  expect book.trim(0) and not book.trim(0) and book.weight() == 0
}
