// The rules that span many calls, proved for any history of them. Each function here plays a
// history through the gate's real decisions, and its claim says how that has to end. The server
// never runs them.
import addr { Addr }
import ./gate { Ruling, call_of, triplet_of }
import ./greylist { Deferral, Triplet }
import ./logbook { Entry }
import ./origin { are_neighbours, are_one_caller }
import ./policy { Policy }
import ./refusal { Cause }
import ./rule { Call, Rule, Terms }
import ./score { Offence }
import ./state { State }

pub data Attempt { address: Addr, sender: Text, recipient: Text }

// Each change that the server can make. main.stet claims that it makes no others.
pub type Action =
  | attempt(Attempt)
  | offence(Addr, Offence)
  | refusal(Text, Entry, bytes: Size)
  | trim(bytes: Size)
  | sweep(Size)
  | new_rule(Terms)
  | revocation(Int)
  | pardon(Addr)

pub data Event { at: Moment, action: Action }

fn judge(edit state: State, policy: Policy, attempt: Attempt, now: Moment) -> Ruling {
  gate.judge_recipient(edit state, policy, attempt.address, attempt.sender, attempt.recipient, now)
}

// Returns the event's attempt, if it was one that got through.
fn play(edit state: State, policy: Policy, event: Event) -> Attempt? {
  match event.action {
    :attempt(attempt) => if judge(edit state, policy, attempt, event.at) is :accepted(_) {
      return attempt
    }
    :offence(address, offence) => _ = gate.charge(edit state, policy, address, offence, event.at)
    :refusal(reference, entry, bytes) => gate.record_refusal(edit state, reference, entry, bytes)
    :trim(bytes) => _ = gate.trim_logbook(edit state, bytes)
    :sweep(limit) => _ = gate.forget_expired(edit state, policy, event.at, limit)
    :new_rule(terms) => _ = gate.add_rule(edit state, terms, event.at)
    :revocation(number) => _ = gate.revoke_rule(edit state, number, event.at)
    :pardon(address) => _ = gate.pardon(edit state, policy, address, event.at)
  }

  none
}

spec fn Attempt.addressee(self, policy: Policy) -> Text { policy.mailboxes.addressee(@recipient) }

spec fn Attempt.call(self, policy: Policy) -> Call {
  call_of(@address, @sender, @addressee(policy))
}

spec fn Attempt.has_same_source(self, other: Attempt) -> Bool {
  are_neighbours(@address, other.address) and @sender.lower_ascii() == other.sender.lower_ascii()
}

// A retry may have another tag, or none.
spec fn Attempt.is_retry_of(self, first: Attempt, policy: Policy) -> Bool {
  @has_same_source(first) and @addressee(policy) == first.addressee(policy)
}

pub data Story { deferral: Deferral, admitted_meanwhile: List<Attempt>, retry: Ruling }

// **Rules 1 and 2.** A stranger is told to wait, and then anything else happens, including its
// own early retries. A retry from its network, inside the window that it was given, is accepted
// unless that caller is shut out, a block holds, or an earlier retry has already got through.
// Returns none if the first attempt wasn't told to wait.
pub fn wait_and_retry(
  edit state: State,
  policy: Policy,
  first: Attempt,
  first_at: Moment,
  meanwhile: [Event],
  retry: Attempt,
  retry_at: Moment,
) -> Story? {
  spec is_in_order = first_at <= retry_at
    and every event in meanwhile { first_at <= event.at <= retry_at }
  claim if result is some(story)
      and is_in_order
      and retry.is_retry_of(first, policy)
      and policy.timing.delay <= retry_at - story.deferral.first_attempt <= policy.timing.window {
    story.retry is :accepted(_) | :refused(:bad_conduct(_, _))
      or state.rulebook.blocks(retry.call(policy), retry_at)
      or any admitted in story.admitted_meanwhile { admitted.is_retry_of(first, policy) }
  }

  :refused(:greylisted(deferral)) = judge(edit state, policy, first, first_at) else return none
  spec triplet = triplet_of(first.address, first.sender, first.addressee(policy))
  var admitted_meanwhile = List<Attempt>()
  for event in meanwhile {
    invariant if is_in_order and retry_at - deferral.first_attempt <= policy.timing.window {
      state.greylist.waiting_since(triplet) == deferral.first_attempt
        or any admitted in admitted_meanwhile { admitted.is_retry_of(first, policy) }
    }

    if play(edit state, policy, event) is some(attempt) {
      proof origin.neighbours_share_a_network(attempt.address, first.address)
      admitted_meanwhile.push(attempt)
    }
  }

  proof origin.neighbours_share_a_network(retry.address, first.address)
  Story { deferral, admitted_meanwhile, retry: judge(edit state, policy, retry, retry_at) }
}

// As of `start`, this network and sender are known to no recipient, and have no earlier wait open.
spec fn is_new_since(state: State, policy: Policy, stranger: Attempt, start: Moment) -> Bool {
  every recipient: Text {
    triplet: Triplet =
      (origin.network_of(stranger.address), stranger.sender.lower_ascii(), recipient)
    not state.greylist.remembers(triplet, policy.timing, start)
      and if state.greylist.waiting_since(triplet) is some(since) {
        since >= start or start - since > policy.timing.window
      }
  }
}

// **Rules 2 and 3.** Whatever a stranger and everyone else do, nothing from its network and sender
// gets through to any recipient until the delay has passed, unless an allow matches it at that
// moment. Returns the attempts that got through without one.
pub fn try_to_skip_the_wait(
  edit state: State,
  policy: Policy,
  stranger: Attempt,
  start: Moment,
  events: [Event],
) -> List<Attempt> {
  spec is_too_soon = is_new_since(old state, policy, stranger, start)
    and every event in events { start <= event.at and event.at - start < policy.timing.delay }
  claim if is_too_soon {
    every attempt in result { not attempt.has_same_source(stranger) }
  }

  var admitted = List<Attempt>()
  for event in events {
    invariant if is_too_soon { is_new_since(state, policy, stranger, start) }

    if event.action is :attempt(attempt) {
      proof origin.neighbours_share_a_network(attempt.address, stranger.address)
    }

    rulebook = copy state.rulebook
    attempt = play(edit state, policy, event) else continue
    is_allowed = policy.mailboxes.look_up(attempt.recipient) is :found(mailbox)
      and rulebook.directive_for(Call(attempt.address, attempt.sender, mailbox.address), event.at)
        is :allowed(_, _)
    if not is_allowed { admitted.push(attempt) }
  }

  admitted
}

// This network and sender are known to no recipient, and have no wait on record.
spec fn has_earned_nothing(state: State, stranger: Attempt) -> Bool {
  every recipient: Text {
    triplet: Triplet =
      (origin.network_of(stranger.address), stranger.sender.lower_ascii(), recipient)
    state.greylist.last_admitted(triplet) is none and state.greylist.waiting_since(triplet) is none
  }
}

// **Rule 10.** Allows let a stranger in, however often and for however long, and it's never told to
// wait. It has then earned nothing, and is refused once no allow matches. Returns the ruling on its
// last attempt, or none if it had been told to wait before.
pub fn outlast_the_allows(
  edit state: State,
  policy: Policy,
  events: [Event],
  stranger: Attempt,
  now: Moment,
) -> Ruling? {
  spec is_new = has_earned_nothing(old state, stranger)
  claim if is_new and result is some(:accepted(_)) {
    state.rulebook.allows(stranger.call(policy), now) and has_earned_nothing(state, stranger)
  }

  network = origin.network_of(stranger.address)
  for event in events {
    invariant if is_new { has_earned_nothing(state, stranger) }

    if event.action is :attempt(attempt) {
      if judge(edit state, policy, attempt, event.at) is :refused(:greylisted(_))
          and origin.network_of(attempt.address) == network
          and attempt.sender.lower_ascii() == stranger.sender.lower_ascii() {
        return none
      }
    } else {
      _ = play(edit state, policy, event)
    }
  }

  judge(edit state, policy, stranger, now)
}

// **Rules 9 and 11.** A block that hasn't been revoked and hasn't lapsed keeps its mail out,
// whatever else has happened, unless a narrower allow matches. Returns the ruling on that mail.
pub fn try_to_outlast_a_block(
  edit state: State,
  policy: Policy,
  block: Rule,
  events: [Event],
  junk: Attempt,
  now: Moment,
) -> Ruling {
  spec stands = (old state).rulebook.terms_of(block.number) == block.terms
    and (old state).rulebook.is_matching_block(block.number, junk.call(policy), now)
    and block.number <= (old state).rulebook.last_number
    and every event in events {
      event.at <= now and not (event.action is :revocation(number) and number == block.number)
    }

  claim if stands and result is :accepted(_) {
    any number: Int {
      state.rulebook.is_matching_allow(number, junk.call(policy), now)
        and state.rulebook.terms_of(number) is some(allow)
        and allow.conditions.refine(block.terms.conditions)
    }
  }

  claim state.rulebook.last_number >= (old state).rulebook.last_number

  for event in events {
    invariant state.rulebook.last_number >= (old state).rulebook.last_number
    invariant if stands { state.rulebook.terms_of(block.number) == block.terms }

    _ = play(edit state, policy, event)
  }

  judge(edit state, policy, junk, now)
}

// Whether the event is an offence by this address, or by one that shares its score.
spec fn Event.is_offence_by(self, address: Addr, policy: Policy) -> Bool {
  match @action {
    :attempt(attempt) => are_one_caller(attempt.address, address)
      and policy.mailboxes.look_up(attempt.recipient) is not :found(_)
    :offence(offender, _) => are_one_caller(offender, address)
    :refusal(_, _, _) | :trim(_) | :sweep(_) | :new_rule(_) | :revocation(_) | :pardon(_) => false
  }
}

// **Rules 1 and 5.** While a caller behaves, nothing is added to its record, whatever its
// neighbours do. So one that had no record is never shut out. Returns why it's shut out at the end.
pub fn behave(
  edit state: State,
  policy: Policy,
  address: Addr,
  events: [Event],
  now: Moment,
) -> Cause? {
  spec caller = origin.caller_at(address)
  spec record = (old state).conduct.on_record(caller)
  spec behaves = every event in events { not event.is_offence_by(address, policy) }
  claim if behaves {
    state.conduct.on_record(caller) == record or state.conduct.on_record(caller).is_empty()
  }

  claim if behaves and record.is_empty() { result is none }

  for event in events {
    invariant if behaves {
      state.conduct.on_record(caller) == record or state.conduct.on_record(caller).is_empty()
    }

    if event.action is :attempt(attempt) {
      proof origin.callers_are_told_apart(attempt.address, address)
    }

    if event.action is :offence(offender, _) {
      proof origin.callers_are_told_apart(offender, address)
    }

    _ = play(edit state, policy, event)
  }

  gate.check_conduct(state, policy, address, now)
}

spec fn Attempt.has_same_domain(self, other: Attempt) -> Bool {
  are_neighbours(@address, other.address)
    and @sender.lower_ascii().cut_last('@').1 is some(domain)
    and other.sender.lower_ascii().cut_last('@').1 == domain
}

// **Rule 8.** A list gets through to someone other than postmaster, with no allow. Then any senders
// at its domain, from any servers in its network, name any number of people who have left. That
// costs no server a point, and the list still gets through, unless a block has come to hold.
// Returns the ruling on its second try for that recipient, or none if the first didn't get through.
pub fn write_to_those_who_left(
  edit state: State,
  policy: Policy,
  first: Attempt,
  first_at: Moment,
  stale: [Attempt],
  later: Moment,
) -> Ruling? {
  spec is_honest = first.addressee(policy).cut_last('@').0 != "postmaster"
    and not (old state).rulebook.allows(first.call(policy), first_at)
    and later - first_at <= policy.timing.remember
    and every attempt in stale {
      attempt.has_same_domain(first) and policy.mailboxes.is_missing(attempt.recipient)
    }

  claim if is_honest and result is some(ruling) {
    identical(state.conduct, (old state).conduct)
      and (ruling is :accepted(_)
        or gate.is_shut_out(old state, policy, first.address, later)
        or state.rulebook.blocks(first.call(policy), later))
  }

  if judge(edit state, policy, first, first_at) is not :accepted(_) { return none }
  spec known = state
  for attempt in stale {
    invariant if is_honest { identical(state, known) }

    proof origin.neighbours_share_a_network(attempt.address, first.address)
    _ = judge(edit state, policy, attempt, later)
  }

  judge(edit state, policy, first, later)
}
