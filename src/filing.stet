// How a refusal is found by a mail address. The logbook files it under `keys_of` its mail, and
// looks under `keys_for` the operator's question. Keys are in lower case.
import ./command { MailAddress }
import ./mailboxes { Mailboxes }
import ./written

// As much as the caller had said of the mail that was refused.
pub data Mail { sender: MailAddress? = none, recipients: List<Text> = [] }

// Whom its tagged recipients are for. That's saved with the refusal, since the list may change.
pub fn Mail.tagged_mailboxes(self, mailboxes: Mailboxes) -> List<Text> {
  mailboxes.reached_by_tag(@all_recipients())
}

// Its recipients, and the plain addresses inside any that are malformed.
fn Mail.all_recipients(self) -> List<Text> {
  @recipients + @recipients.flat_map(recipient => written.recipients_inside(recipient))
}

// Each address as it was recorded, the plain ones inside it, and the mailbox that its tag reached.
pub fn keys_of(mail: Mail, tagged_mailboxes: List<Text>) -> List<Text> {
  var addresses = mail.all_recipients() + tagged_mailboxes
  if mail.sender is some(sender) {
    addresses.push(sender)
    addresses.append(written.senders_inside(sender))
  }

  addresses.map(address => address.lower_ascii())
}

// The question itself, and what would have been recorded if a caller had sent it, as a sender or as
// a recipient. Its angle brackets may have been left off.
pub fn keys_for(question: Str) -> List<Text> {
  path = question.strip_prefix("<")?.strip_suffix(">") else question
  var addresses: List<Text> = [path]
  for text in [question, "<{path}>"] {
    if written.sender_in(text) is some(sender) { addresses.push_unique(sender) }
    if written.recipient_in(text) is some(recipient) { addresses.push_unique(recipient) }
  }

  addresses.map(address => address.lower_ascii())
}
