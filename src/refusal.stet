// The causes of a refusal, and what the caller is told for each.
import ./greylist { Deferral }
import ./score { Offence, Score }

pub type Cause =
  | greylisted(Deferral)
  | too_many_waiting
  | bad_conduct(score: Score, limit: Int)
  | no_such_mailbox
  | other_domain
  | unknown_command
  | line_too_long
  | not_offered
  | bad_argument
  | unknown_parameter
  | no_hello
  | out_of_order
  | no_recipients
  | too_many_recipients
  | too_large
  | not_saved
  | other_protocol
  | stale_address(known_domain: Text)  // no such mailbox, but the sender's domain was known
  // These keep the rule's line. With a whole Rule here, every refusal takes over twice the memory.
  | blocked(rule_line: Text)
  | excused_by(rule_line: Text)  // no such mailbox, but an allow covered the caller's address

pub fn Cause.reply(self) -> Text {
  match self {
    :greylisted(deferral) => "451 4.7.1 Greylisted, please try again from {deferral.opens}"
    :too_many_waiting => "451 4.7.1 Too many strangers are waiting, please try again later"
    :bad_conduct(_, _) => "421 4.7.0 Too much bad conduct, please try again later"
    :no_such_mailbox | :stale_address(_) | :excused_by(_) => "550 5.1.1 No such mailbox"
    :blocked(_) => "550 5.7.1 Refused by local policy"
    :other_domain => "550 5.7.1 Relaying denied"
    :unknown_command => "500 5.5.2 Command not recognized"
    :line_too_long => "500 5.5.2 Line too long"
    :not_offered => "502 5.5.1 Command not implemented"
    :bad_argument => "501 5.5.4 Bad address or argument"
    :unknown_parameter => "555 5.5.4 Parameter not recognized"
    :no_hello => "503 5.5.1 Send HELO or EHLO first"
    :out_of_order => "503 5.5.1 Bad sequence of commands"
    :no_recipients => "554 5.5.1 No recipient was accepted"
    :too_many_recipients => "452 4.5.3 Too many recipients"
    :too_large => "552 5.3.4 Message too large"
    :not_saved => "451 4.3.0 Local error, please try again later"
    :other_protocol => "421 4.5.0 Only SMTP is spoken here"
  }
}

// The offence to score when a command is refused for this cause.
pub table Cause.offence(self) -> Offence? {
  :unknown_command or :line_too_long => :garbled_command
  :other_protocol                    => :garbled_command
  :no_hello                          => :skipped_hello

  // These were scored in the change that judged the recipient.
  :no_such_mailbox or :other_domain  => none

  // A proper mail system runs into these, as when it pipelines DATA after a refused recipient.
  :greylisted(_) or :out_of_order or :no_recipients or :too_many_recipients or :too_large => none
  :too_many_waiting                  => none
  :stale_address(_)                  => none
  :blocked(_) or :excused_by(_)      => none
  :not_offered or :bad_argument or :unknown_parameter or :bad_conduct(_, _) or :not_saved => none
}
