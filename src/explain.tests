import ./command { MailAddress }
import ./filing { Mail }
import ./helpers { at, terms, usual }
import ./score { Incident, Offence }

fn describe(cause: Cause) -> Text {
  mail = Mail { sender: "bo@far.test", recipients: ["ann@example.org"] }
  describe_refusal("7f", Entry {
    at: at(1m),
    address: :v4(0xc000_0207),
    hello: "far.test",
    mail,
    cause,
  })
}

test "an early retry is explained with its window" {
  deferral = Deferral { reason: :too_early, first_attempt: at(0s), opens: at(5m), closes: at(48h) }
  expect describe(:greylisted(deferral)) == """
    Refusal 7f at 2027-01-15T08:01:00.000Z
      Caller:    192.0.2.7, calling itself far.test
      Sender:    <bo@far.test>
      Recipient: <ann@example.org>
      Reply:     451 4.7.1 Greylisted, please try again from 2027-01-15T08:05:00.000Z
      Why:       It retried 4m0s too early. The wait still counts from 2027-01-15T08:00:00.000Z.
                 A retry from 192.0.2.0/24 gets through from 2027-01-15T08:05:00.000Z to 2027-01-17T08:00:00.000Z.
    """
}

test "the printed reasons add up to the printed score" (offences: List<(Offence, u16)>) {
  incidents = offences.map(((offence, age)) => Incident { offence, at: at(0s) - 2s * Int(age) })
  total = score.of(incidents, 24h, at(0s))
  var numbers =
    itemize(total).lines().map(line => line.words().first()?.to_int() else panic("no number"))
  expect numbers.pop() == total.total
  expect numbers.sum() == total.total
}

test "any address that's printed can be asked about as it's printed" (address: MailAddress) {
  mail = if each(true, false) { Mail { sender: address } } else { Mail { recipients: [address] } }
  entry = Entry { at: at(0s), address: :v4(1), hello: none, mail, cause: :bad_argument }
  var state = State {}
  gate.record_refusal(edit state, "7f", entry, Size.largest())
  printed = describe_refusal("7f", entry)
  expect printed.contains("<{address}>")
  expect answer(state, usual, "<{address}>", 10, () => at(0s)) == printed
}

test "an IP address is explained with the rules in force whose range holds it" {
  var state = State {}
  for line in [
    "allow ip=192.0.2.0/24 from=far.test",
    "block ip=192.0.2.8",
    "block from=junk.test",
    "block ip=::/0",
    "block ip=192.0.2.7",
  ] {
    _ = gate.add_rule(edit state, terms(line), at(0s))
  }

  _ = gate.add_rule(edit state, rule.Terms { ..terms("block ip=0.0.0.0/0"), until: at(1m) }, at(0s))
  ours = "1 allow ip=192.0.2.0/24 from=far.test\n5 block ip=192.0.2.7\n\n"
  (question, listing): (Str, Text) = each(
    ("192.0.2.7", "Rules whose range holds it:\n\n{ours}"),
    ("::ffff:192.0.2.7", "Rules whose range holds it:\n\n{ours}"),
    ("2001:db8::1", "Rules whose range holds it:\n\n4 block ip=::/0\n\n"),
    ("192.0.3.7", ""),
  )
  expect answer(state, usual, question, 10, () => at(1m)) is some(text)
    and text.contains("in all\n\n{listing}Its own refusals")
}
