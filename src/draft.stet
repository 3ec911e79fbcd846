// A rule as the operator asks for it, before the gate has checked it.
import addr { Net }
import json { Json }
import smtp
import time
import ./command { MailAddress }
import ./mail_address { is_postmaster }
import ./mailboxes { Mailboxes }
import ./rule { Conditions, Effect, Terms }

pub type Domain = Text
  where smtp.Address.parse_envelope("x@{it}") is not none, "has to be a domain, such as bank.test"

pub type Note = Text
  where it.size <= 200 and not it.chars.any(character => character.is_unsafe_to_print()),
    "has to be one printable line, of up to 200 bytes"

pub data Draft {
  effect: Effect,
  ip: Net? = none,
  from: Domain? = none,
  to: MailAddress? = none,
  lifetime: time.Milliseconds? = none,
  note: Note? = none,
}

pub Draft is Json

pub table Flaw      | message: Str {
  no_condition      | "a rule needs --ip, --from or --to"
  no_time           | "--for has to be above zero"
  not_a_mailbox     | "--to has to be one of the gate's mailboxes"
  blocks_postmaster | "postmaster can't be blocked, so that people can complain"
}

// Returns the terms of the rule, if it were to begin now.
pub fn Draft.terms(self, mailboxes: Mailboxes, now: Moment) -> Terms {
  if @ip is none and @from is none and @to is none { fail Flaw.no_condition }
  if @lifetime is some(lifetime) and lifetime <= 0s { fail Flaw.no_time }

  var conditions = Conditions {
    range: @ip.map(net => rule.range_of(net)),
    domain: @from?.lower_ascii(),
  }

  if @to is some(to) {
    recipient = command.parse_recipient(to) catch _ { fail Flaw.not_a_mailbox }
    :found(mailbox) = mailboxes.look_up(recipient) else fail Flaw.not_a_mailbox
    if mailbox.address != recipient.lower_ascii() { fail Flaw.not_a_mailbox }  // It has a tag.
    if @effect is :block and is_postmaster(mailbox.address) { fail Flaw.blocks_postmaster }
    conditions.mailbox = mailbox.address
  }

  Terms {
    effect: @effect,
    conditions,
    until: @lifetime.map(lifetime => now + lifetime),
    note: if @note == "" { none } else { @note },
  }
}
