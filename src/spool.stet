// The folder that accepted mail goes to. A message is written in tmp/, and moves to new/ once it's
// whole, so a reader of new/ never sees part of one.
import addr { Addr }
import io
import time
import uuid { Uuid }
import ./command { HostName, MailAddress }
import ./gate { Admission }

pub data Envelope {
  address: Addr,
  hello: HostName,
  sender: MailAddress,
  recipients: List<Admission> = [],
}

// Makes the folders, and removes the unfinished messages that a crash left.
pub fn prepare(folder: Path) {
  io.make_folders("{folder}/new")
  io.make_folders("{folder}/tmp")
  for name in io.list_names("{folder}/tmp") {
    if uuid.parse(name) is not none { io.remove("{folder}/tmp/{name}") }
  }
}

// Saves the message that `fill` passes on in pieces, and returns its ID once it's safe on disk.
pub fn save<E>(
  folder: Path,
  hostname: HostName,
  envelope: Envelope,
  fill: fn(fn([u8]) fails io.Error) fails E | io.Error,
) -> Uuid fails E | io.Error {
  claim if succeeds { io.rename_new returned _ }

  now = Clock.now()
  id = uuid.v7(now, Random.bytes(16))
  draft: Path = "{folder}/tmp/{id}"
  finished: Path = "{folder}/new/{id}.eml"
  io.stage_with(finished, at: draft, add => {
    add(headers(envelope, hostname, id, now))
    fill(add)
  })

  io.rename_new(draft, finished) catch e {
    // The sender will retry, and each try would leave another draft. If this fails too, `prepare`
    // removes it at the next start.
    io.remove(draft) catch _ {}
    fail e
  }

  id
}

// Received comes last, so whatever is above the first Received is the gate's and can't be forged.
fn headers(envelope: Envelope, hostname: HostName, id: Uuid, now: Moment) -> Text {
  var text = "Return-Path: <{envelope.sender}>\r\n"
  for recipient in envelope.recipients { text.add("Envelope-To: <{recipient.address}>\r\n") }

  address = envelope.address.unmapped()
  tag = if address is :v4(_) { "" } else { "IPv6:" }
  text.add("Received: from {envelope.hello} ([{tag}{address}])\r\n")
  text.add("\tby {hostname} with ESMTP id {id};\r\n")
  text.add("\t{time.format_http(now).trim_suffix("GMT")}+0000\r\n")
  text
}
