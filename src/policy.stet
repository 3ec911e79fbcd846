// What the administrator chose when starting the gate.
import ./command { HostName }
import ./greylist { Timing }
import ./mailboxes { Mailboxes }
import ./score { FadeTime }

// A caller with this score or more is shut out.
pub type ScoreLimit = Int where it > 0

pub data Policy {
  hostname: HostName,
  mailboxes: Mailboxes,
  timing: Timing,
  greeting_pause: Duration,
  score_limit: ScoreLimit,
  fade: FadeTime,
  spool: Path,
  max_message_size: Int,
}
