import addr { Addr }
import ./greylist { Timing }
import ./mailboxes
import ./policy { Policy }

pub const usual = Policy {
  hostname: "mx.example.org",
  mailboxes: mailboxes.parse("ann@example.org") catch _ { panic("a bad list") },
  timing: Timing { delay: 5m, window: 48h, memory: 840h },
  greeting_pause: 2s,
  score_limit: 100,
  fade: 24h,
  spool: "spool",
  max_message_size: 100,
}

pub fn at(elapsed: Duration) -> Moment { Moment.from_seconds(1_800_000_000) + elapsed }

pub fn ip(text: Str) -> Addr { addr.parse(text) else panic("not an address") }
