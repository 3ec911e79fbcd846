// Holds the SMTP conversation with one caller.
import addr { Addr }
import io
import net
import tasks
import uuid { Uuid }
import server/listener { Connection }
import server/rules as store_rules
import ./command { Command, HostName, MailAddress }
import ./filing { Mail }
import ./gate { Admission }
import ./logbook { Entry }
import ./memory
import ./message { Decoder }
import ./policy { Policy }
import ./refusal { Cause }
import ./score { Offence }
import ./spool { Envelope }
import ./state { database, now }
import ./written { Mention }

const max_recipients = 100  // A caller with more sends the message again for the rest.

pub const options: listener.Options = listener.Options {
  idle_timeout: 5m,  // RFC 5321, 4.5.3.2.7
  request_read_timeout: 1h,
  shutdown_timeout: 4s,
  files_per_connection: 2,
  memory_per_connection: 256 << 10,
  // The listener would cut such a caller off in silence, so read_first_line does it.
  http: true,
}

const never_woken = tasks.Notify.new()

type Session {
  address: Addr,
  has_spoken: Bool = false,
  hello: HostName? = none,
  envelope: Envelope? = none,
}

pub fn handle_connection(edit connection: Connection, policy: Policy) {
  var session = Session { address: connection.address() else return }
  var reply = session.greet(edit connection, policy) catch Cause(cause) {
    session.refuse(cause, Mail {}, policy)
  }

  loop {
    connection.send("{reply}\r\n")
    connection.flush()  // The next command may have to wait for the disk.
    if reply.starts_with("221") or reply.starts_with("421") { return }

    connection.mark_idle()  // A shutdown doesn't wait for a connection that is between commands.
    reply = session.answer_next_command(edit connection, policy)
  }
}

fn Session.answer_next_command(edit self, edit connection: Connection, policy: Policy) -> Text {
  line = @read_line(edit connection) catch Cause(cause) {
    return @refuse(cause, @mail_with(none), policy)
  }

  request = command.parse(line) catch Cause(cause) {
    return @refuse(cause, @mail_with(written.mention_in(line)), policy)
  }

  mail = @mail_at_stake(request)
  @respond(edit connection, request, policy) catch Cause(cause) { @refuse(cause, mail, policy) }
}

// The mail that would be turned away if this command were refused.
fn Session.mail_at_stake(self, request: Command) -> Mail {
  match request {
    :mail(sender, _) => @mail_with(:sender(sender))
    :recipient(recipient) => @mail_with(:recipient(recipient))
    :data => {
      envelope = @envelope else return Mail {}
      Mail {
        sender: envelope.sender,
        recipients: envelope.recipients.map(recipient => recipient.address),
      }
    }
    :hello(_, _) | :reset | :noop | :verify | :quit => @mail_with(none)
  }
}

// The mail that a line is about, given the address that it has, if any.
fn Session.mail_with(self, mention: Mention?) -> Mail {
  match mention {
    some(:sender(sender)) => Mail { sender }
    some(:recipient(recipient)) => Mail { sender: @envelope?.sender, recipients: [recipient] }
    none => Mail { sender: @envelope?.sender }
  }
}

// Returns the greeting, after a pause that a proper mail system sits through in silence.
fn Session.greet(self, edit connection: Connection, policy: Policy) -> Text {
  if gate.check_conduct(database.state(), policy, @address, now()) is some(cause) { fail cause }

  connection.mark_idle()
  _ = connection.wait_for_input_or(never_woken, policy.greeting_pause, () => false)
  if connection.buffered_size() > 0 and @charge(:talked_early, policy) is some(cause) { fail cause }
  "220 {policy.hostname} ESMTP"
}

// Puts a refusal in the logbook, and returns its reply. Every refusal in a session comes through
// here.
fn Session.refuse(self, first_cause: Cause, mail: Mail, policy: Policy) -> Text {
  shut_out = if first_cause.offence() is some(offence) { @charge(offence, policy) } else { none }
  cause = shut_out else first_cause
  tagged_mailboxes = mail.tagged_mailboxes(policy.mailboxes)
  bytes = memory.for_logbook()
  reference = database.change(store_rules.no_caller(), (state, tx) => {
    id = tx.new_id()
    entry = Entry { at: tx.now, address: @address, hello: @hello, mail, cause, tagged_mailboxes }
    gate.record_refusal(edit state, id, entry, bytes)
    id
  }) catch e {
    Log.line("can't save the refusal of {@address} with {cause.reply()}: {e}")
    return cause.reply()
  }

  "{cause.reply()} (ref {reference})"
}

// Scores an offence, and returns why the caller is now shut out, if it is.
fn Session.charge(self, offence: Offence, policy: Policy) -> Cause? {
  database.change(store_rules.no_caller(), (state, tx) => {
    gate.charge(edit state, policy, @address, offence, tx.now)
  }) catch e {
    Log.line("can't save an offence by {@address}: {e}")
    none
  }
}

// Returns the reply, or fails with the cause of a refusal.
fn Session.respond(
  edit self,
  edit connection: Connection,
  request: Command,
  policy: Policy,
) -> Text {
  match request {
    :hello(name, is_extended) => {
      is_our_name = command.is_same_host(name, policy.hostname)
      if is_our_name and @charge(:used_our_name, policy) is some(cause) { fail cause }
      @hello = name
      @envelope = none
      if is_extended { list_extensions(policy) } else { "250 {policy.hostname}" }
    }
    :mail(sender, size) => {
      hello = @hello else fail Cause.no_hello
      if @envelope is not none { fail Cause.out_of_order }
      if size is some(bytes) and bytes > policy.max_message_size { fail Cause.too_large }
      @envelope = Envelope { address: @address, hello, sender }
      "250 2.1.0 OK"
    }
    :recipient(recipient) => {
      edit envelope = @envelope else fail Cause.out_of_order
      if not has_room(envelope, recipient) { fail Cause.too_many_recipients }
      envelope.recipients.push_unique(admit(envelope, recipient, policy))
      "250 2.1.5 OK"
    }
    :data => {
      if (@envelope else fail Cause.out_of_order).recipients.is_empty() { fail Cause.no_recipients }
      envelope = @envelope.take() else panic("there is an envelope")
      "250 2.0.0 Queued as {receive_message(edit connection, envelope, policy)}"
    }
    :reset => {
      @envelope = none
      "250 2.0.0 OK"
    }
    :noop => "250 2.0.0 OK"
    :verify => "252 2.5.2 Send some mail and see"  // It mustn't give away who has a mailbox.
    :quit => "221 2.0.0 Goodbye"
  }
}

// A web page can have its visitor's browser call any port, with commands of the page's choice after
// the browser's own opening. So nothing more is read from a caller who opens as a browser might.
fn read_first_line(edit connection: Connection) -> List<u8> {
  if command.begins_binary_protocol(connection.peek(1)[0]) { fail Cause.other_protocol }

  // A long URL would hide the end of a request line.
  line = connection.read_line(command.max_size) catch :too_long { fail Cause.other_protocol }
  if command.is_http_request(line) { fail Cause.other_protocol }
  line
}

fn Session.read_line(edit self, edit connection: Connection) -> List<u8> {
  if not @has_spoken {
    @has_spoken = true
    return read_first_line(edit connection)
  }

  connection.read_line(command.max_size) catch :too_long {
    connection.skip_line()
    fail Cause.line_too_long
  }
}

fn list_extensions(policy: Policy) -> Text {
  "250-{policy.hostname}\r\n250-PIPELINING\r\n250-8BITMIME\r\n250-ENHANCEDSTATUSCODES\r\n"
    + "250 SIZE {policy.max_message_size}"
}

// A repeat takes no room. It's getting the message, so a 452 would have it sent a second copy.
fn has_room(envelope: Envelope, recipient: MailAddress) -> Bool {
  envelope.recipients.size < max_recipients
    or envelope.recipients.any(accepted => accepted.address.equals_no_case_ascii(recipient))
}

// Fails with the cause of a refusal, unless this caller may send to the recipient now.
fn admit(envelope: Envelope, recipient: MailAddress, policy: Policy) -> Admission {
  ruling = database.change(store_rules.no_caller(), (state, tx) => {
    gate.judge_recipient(edit state, policy, envelope.address, envelope.sender, recipient, tx.now)
  }) catch e {
    Log.line("can't save an attempt: {e}")
    fail Cause.not_saved
  }

  match ruling {
    :accepted(admission) => admission
    :refused(cause) => fail cause
  }
}

// Reads a message into the spool, and returns its ID. A message that's refused is still read to its
// end, or the rest would be taken for commands.
fn receive_message(edit connection: Connection, envelope: Envelope, policy: Policy) -> Uuid {
  claim if succeeds { spool.save returned _ }

  connection.send("354 End the message with a dot on a line of its own\r\n")
  connection.flush()
  var decoder = Decoder.new(), size = 0
  spool.save(policy.spool, policy.hostname, envelope, add => {
    while not decoder.has_ended() {
      piece = read_piece(edit connection, edit decoder)
      size += piece.size
      if size > policy.max_message_size { fail Cause.too_large }
      add(piece)
    }
  }) catch e {
    cause: Cause = match e {
      listener.EndReason(reason) => fail reason
      Cause(refused) => refused
      io.Error(failure) => {
        Log.line("can't spool a message: {failure}")
        :not_saved
      }
    }

    while not decoder.has_ended() { _ = read_piece(edit connection, edit decoder) }
    fail cause
  }
}

fn read_piece(edit connection: Connection, edit decoder: Decoder) -> List<u8> {
  if connection.buffered_size() == 0 { connection.fill_buffer() }
  var piece = List<u8>()
  used = decoder.feed(connection.buffered(), edit piece)
  connection.skip(used)
  piece
}

// The listener calls this whenever a connection ends, unless handle_connection returned normally.
pub fn send_goodbye(socket: net.Conn, reason: listener.EndReason) {
  match reason {
    :full => _ = Net.write(socket, "421 4.3.2 Too many connections, please try again later\r\n")
    :draining => _ = Net.write(socket, "421 4.3.2 Shutting down, please try again later\r\n")
    :idle => _ = Net.write(socket, "421 4.4.2 Timed out waiting for you\r\n")
    :too_long | :stopped(_) | :closed | :aborted => {}
  }
}
