// What the administrator chose when starting the gate.
import ./command { HostName }
import ./greylist { Timing }
import ./mailboxes { Mailboxes }

pub data Policy {
  hostname: HostName,
  mailboxes: Mailboxes,
  timing: Timing,
  spool: Path,
  max_message_size: Size,
}
