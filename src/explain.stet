// Answers the operator's questions in plain words.
import addr { Addr }
import time
import ./gate
import ./greylist { Deferral }
import ./logbook { Entry, Subject }
import ./origin
import ./policy { Policy }
import ./refusal { Cause }
import ./rule
import ./score { Score }
import ./state { State }

// A question is a reference, an IP address, a mail address, or empty to ask for the latest
// refusals. Returns none if it may be a reference, and the logbook has nothing by that name.
// Reading the time may wait for the disk, so `clock` is only called for an answer that needs it.
pub fn answer(
  state: State,
  policy: Policy,
  question: Str,
  count: Int,
  clock: fn() -> Moment,
) -> Text? {
  if question.is_empty() { return list_refusals(state, :anything, count) }

  mail: Subject = :mail_address(question)
  if question.contains("@") or (question.starts_with("<") and question.ends_with(">")) {
    return list_refusals(state, mail, count)
  }

  if addr.parse(question) is some(address) {
    now = clock()

    // Its own are listed apart, or a neighbour's flood would bury them.
    return describe_caller(state, policy, address, now)
      + list_rules_for(state, address, now)
      + "\n\nIts own refusals:\n\n"
      + list_refusals(state, :caller(address), count)
      + "\n\nFrom the rest of its network, {origin.network_of(address)}:\n\n"
      + list_refusals(state, :neighbours(address), count)
  }

  if state.logbook.get(question) is some(entry) { return describe_refusal(question, entry) }

  // An address such as postmaster has no domain.
  if state.logbook.latest(mail, 1).is_empty() { return none }
  list_refusals(state, mail, count)
}

fn describe_caller(state: State, policy: Policy, address: Addr, now: Moment) -> Text {
  caller = origin.caller_at(address)
  is_shut_out = gate.check_conduct(state, policy, address, now) is not none
  "{caller} is {if is_shut_out { "shut out" } else { "not shut out" }} now. "
    + "The limit is {policy.score_limit}.\n"
    + itemize(state.conduct.score(caller, policy.fade, now))
}

fn list_rules_for(state: State, address: Addr, now: Moment) -> Text {
  rules = state.rulebook.in_force(now).filter(listed => {
    listed.terms.conditions.range is some(range) and range.contains(address)
  })

  if rules.is_empty() { "" } else { "\n\nRules whose range holds it:\n\n{rule.lines(rules)}" }
}

fn list_refusals(state: State, subject: Subject, count: Int) -> Text {
  entries = state.logbook.latest(subject, count)
  if entries.is_empty() { return "No refusals are on record." }
  entries.map(((reference, entry)) => describe_refusal(reference, entry)).join("\n\n")
}

fn describe_refusal(reference: Str, entry: Entry) -> Text {
  var text = "Refusal {reference} at {entry.at}\n  Caller:    {entry.address.unmapped()}"
  if entry.hello is some(name) { text.add(", calling itself {name}") }
  if entry.mail.sender is some(sender) { text.add("\n  Sender:    <{sender}>") }
  for recipient in entry.mail.recipients { text.add("\n  Recipient: <{recipient}>") }
  text.add("\n  Reply:     {entry.cause.reply()}")
  text.add("\n  Why:       {why(entry).replace("\n", "\n             ")}")
  text
}

fn why(entry: Entry) -> Text {
  match entry.cause {
    :greylisted(deferral) => describe_wait(deferral, entry)
    :too_many_waiting =>
      "Its network, or the whole gate, had no room for another wait, so none began."
    :bad_conduct(score, limit) => "Its score had reached the limit of {limit}.\n{itemize(score)}"
    :no_such_mailbox => "The recipient wasn't in the list of mailboxes."
    :stale_address(domain) => "The recipient wasn't in the list of mailboxes.\n"
      + "It cost no points, since {domain} is known from {origin.network_of(entry.address)}."
    :excused_by(line) => "The recipient wasn't in the list of mailboxes.\n"
      + "It cost no points, because of this rule:\n{line}"
    :blocked(line) => "This rule held, since no matching allow was narrower:\n{line}"
    :other_domain =>
      "No mailbox in the list had the recipient's domain, and the gate doesn't relay."
    :unknown_command => "It sent a line that isn't an SMTP command."
    :line_too_long => "It sent a line that's too long to be an SMTP command."
    :not_offered => "It used a command that the gate doesn't offer, such as STARTTLS or AUTH."
    :bad_argument => "Its command had a malformed name, address or size."
    :unknown_parameter => "Its MAIL or RCPT had a parameter that the gate doesn't offer."
    :no_hello => "It sent MAIL before HELO or EHLO."
    :out_of_order => "It sent RCPT or DATA before MAIL, or a second MAIL within one message."
    :no_recipients => "It sent DATA, but none of its recipients had been accepted."
    :too_many_recipients =>
      "The message had all the recipients it may. The rest can follow in another."
    :too_large => "The message was larger than --max-size, or was announced to be."
    :not_saved => "The gate couldn't save its records or the message. Its log has the error."
    :other_protocol => "It began with another protocol, such as HTTP or TLS, and was cut off."
  }
}

fn describe_wait(deferral: Deferral, entry: Entry) -> Text {
  network = origin.network_of(entry.address)
  reason: Text = match deferral.reason {
    :first_attempt => "This sender and recipient weren't known from {network}, so a wait began."
    :too_early => "It retried {time.format_duration(deferral.opens - entry.at)} too early. "
      + "The wait still counts from {deferral.first_attempt}."
    :too_late => "It retried after its window had closed, so a new wait began."
  }

  "{reason}\nA retry from {network} gets through from {deferral.opens} to {deferral.closes}."
}

// Lays out the reasons for a score as a sum.
fn itemize(score: Score) -> Text {
  var text = ""
  for reason in score.reasons {
    times = reason.count.with_noun("time", "times")
    text.add("{"{reason.points}".pad_start(4)}  {reason.offence.description} ({times})\n")
  }

  text + "{"{score.total}".pad_start(4)}  in all"
}
