import addr { Addr }
import ./draft { Draft }
import ./greylist { Timing }
import ./mailboxes
import ./policy { Policy }
import ./rule { Terms }

pub const usual = Policy {
  hostname: "mx.example.org",
  mailboxes: mailboxes.parse("ann@example.org") catch _ { panic("a bad list") },
  timing: Timing { delay: 5m, window: 48h, remember: 840h },
  greeting_pause: 2s,
  score_limit: 100,
  fade: 24h,
  spool: "spool",
  max_message_size: 100,
}

pub fn at(elapsed: Duration) -> Moment { Moment.from_seconds(1_800_000_000) + elapsed }

pub fn ip(text: Str) -> Addr { addr.parse(text) else panic("not an address") }

// Reads terms that are written as in a rule's line, such as "allow ip=192.0.2.0/24 from=far.test".
pub fn terms(line: Str) -> Terms {
  var draft = Draft { effect: if line.starts_with("allow") { :allow } else { :block } }
  for word in line.words() {
    match word.cut('=') {
      ("ip", some(range)) => draft.ip = addr.parse_net(range) else panic("not a range")
      ("from", some(domain)) => draft.from = domain
      ("to", some(mailbox)) => draft.to = mailbox
      else => {}
    }
  }

  draft.terms(usual.mailboxes, at(0s)) catch _ { panic("not a rule") }
}
