// Holds the SMTP conversation with one caller.
import addr { Addr }
import net
import server/listener { Connection }
import server/rules
import ./command { Command, HostName, MailAddress }
import ./greylist { Triplet }
import ./origin
import ./policy { Policy }
import ./refusal { Cause }
import ./state { database }

const max_line_size = 2_048  // RFC 5321 asks for 512, and more for extensions.

pub const options: listener.Options = listener.Options {
  idle_timeout: 5m,  // RFC 5321, 4.5.3.2.7
  shutdown_timeout: 4s,
}

type Session { address: Addr, hello: HostName? = none, sender: MailAddress? = none }

pub fn handle_connection(edit connection: Connection, policy: Policy) {
  var session = Session { address: connection.address() else return }
  connection.send("220 {policy.hostname} ESMTP\r\n")
  loop {
    connection.mark_idle()  // A shutdown doesn't wait for a connection that is between commands.
    line = connection.read_line(max_line_size)
    reply = session.respond(command.parse(line), policy) catch Cause(cause) { cause.reply() }
    connection.send("{reply}\r\n")
    if reply.starts_with("221") { return }
  }
}

// Returns the reply, or fails with the cause of a refusal.
fn Session.respond(edit self, request: Command, policy: Policy) -> Text {
  match request {
    :hello(name) => {
      @hello = name
      @sender = none
      "250 {policy.hostname}"
    }
    :mail(sender) => {
      if @hello is none { fail Cause.no_hello }
      if @sender is not none { fail Cause.out_of_order }
      @sender = sender
      "250 2.1.0 OK"
    }
    :recipient(recipient) => @add_recipient(recipient, policy)
    :reset => {
      @sender = none
      "250 2.0.0 OK"
    }
    :noop => "250 2.0.0 OK"
    :quit => "221 2.0.0 Goodbye"
  }
}

fn Session.add_recipient(self, recipient: MailAddress, policy: Policy) -> Text {
  sender = @sender else fail Cause.out_of_order
  mailbox = match policy.mailboxes.look_up(recipient) {
    :found(found) => found
    :no_such_mailbox => fail Cause.no_such_mailbox
    :other_domain => fail Cause.other_domain
  }

  triplet: Triplet = (origin.network_of(@address), sender.lower_ascii(), mailbox.address)
  verdict = database.change(rules.no_caller(), (state, tx) => {
    state.greylist.attempt(triplet, policy.timing, tx.now)
  }) catch e {
    Log.line("can't save an attempt: {e}")
    fail Cause.not_saved
  }

  match verdict {
    :admitted => "250 2.1.5 OK"
    :deferred(deferral) => fail Cause.greylisted(deferral)
  }
}

// The listener calls this whenever a connection ends, unless handle_connection returned normally.
pub fn send_goodbye(socket: net.Conn, reason: listener.EndReason) {
  match reason {
    :full => _ = Net.write(socket, "421 4.3.2 Too many connections, please try again later\r\n")
    :draining => _ = Net.write(socket, "421 4.3.2 Shutting down, please try again later\r\n")
    :idle => _ = Net.write(socket, "421 4.4.2 Timed out waiting for you\r\n")
    :too_long | :stopped(_) | :closed | :aborted => {}
  }
}
