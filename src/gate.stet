// Decides who is let in, from their conduct, the list of mailboxes, the operator's rules and the
// greylist. Nothing here waits, so each decision is one change to the store, and callers can't get
// round it by racing.
//
// Every change to the store is one of the public functions here that edit a State. promises.stet
// proves what holds however they're interleaved.
import addr { Addr }
import ./conduct
import ./greylist { Triplet }
import ./logbook { Entry }
import ./mailboxes { Mailbox }
import ./origin
import ./policy { Policy }
import ./quota { quota_of_known, room_for_refusals, room_for_waits }
import ./refusal { Cause }
import ./rule { Call, Rule, Terms }
import ./score { Incident, Offence }
import ./state { State }

// Only `judge_recipient` makes one of these, and the spool takes no other recipient, so no path
// through the conversation can skip the greylist. The address is in lower case, and keeps its tag.
pub type Admission { pub readonly address: Text }
pub Admission is Equal

// The gate's answer to a recipient. A refusal is a result and not a failure, since the change that
// leads to it has to be saved.
pub type Ruling = accepted(Admission) | refused(Cause)

pub spec fn triplet_of(address: Addr, sender: Str, addressee: Str) -> Triplet {
  (origin.network_of(address), sender.lower_ascii(), addressee)
}

pub spec fn call_of(address: Addr, sender: Str, addressee: Str) -> Call {
  Call { address, domain: sender.lower_ascii().cut_last('@').1, recipient: addressee }
}

pub spec fn is_shut_out(state: State, policy: Policy, address: Addr, now: Moment) -> Bool {
  state.conduct.points(origin.caller_at(address), policy.fade, now) >= policy.score_limit
}

// Returns why the caller is shut out, if it is.
pub fn check_conduct(state: State, policy: Policy, address: Addr, now: Moment) -> Cause? {
  claim (result is not none) == is_shut_out(state, policy, address, now)
  claim if result is some(cause) {
    cause is :bad_conduct(score, limit)
      and limit == policy.score_limit
      and score.total == state.conduct.points(origin.caller_at(address), policy.fade, now)
  }

  score = state.conduct.score(origin.caller_at(address), policy.fade, now)
  if score.total >= policy.score_limit { :bad_conduct(score, policy.score_limit) } else { none }
}

// Scores an offence, and returns why the caller is now shut out, if it is. One that was shut out
// already isn't scored, so its other open connections can't make its history grow without end.
pub fn charge(
  edit state: State,
  policy: Policy,
  address: Addr,
  offence: Offence,
  now: Moment,
) -> Cause? {
  claim if is_shut_out(old state, policy, address, now) {
    identical(state.conduct, (old state).conduct)
  } else {
    state.conduct.has_added(
      (old state).conduct,
      origin.caller_at(address),
      Incident { offence, at: now },
      policy.fade,
      conduct.max_callers,
    )
  }

  claim (result is not none) == is_shut_out(state, policy, address, now)
  claim identical(state, State { ..old state, conduct: state.conduct })

  if check_conduct(state, policy, address, now) is some(cause) { return cause }
  state.conduct.record(origin.caller_at(address), Incident { offence, at: now }, policy.fade)
  check_conduct(state, policy, address, now)
}

pub fn judge_recipient(
  edit state: State,
  policy: Policy,
  address: Addr,
  sender: Str,
  recipient: Str,
  now: Moment,
) -> Ruling {
  spec addressee = policy.mailboxes.addressee(recipient)
  spec triplet = triplet_of(address, sender, addressee)
  spec network = origin.network_of(address)
  spec sender_domain = sender.lower_ascii().cut_last('@').1
  spec caller = origin.caller_at(address)
  spec was = old state
  spec is_well_behaved = not is_shut_out(was, policy, address, now)
  spec is_ours = policy.mailboxes.look_up(recipient) is :found(_)
  spec is_missing = policy.mailboxes.is_missing(recipient)
  spec has_waited = was.greylist.is_in_window(triplet, policy.timing, now)
  spec is_familiar = was.greylist.has_earned_entry(triplet, policy.timing, now)
  spec is_excused_by_domain = is_missing
    and sender_domain is some(domain)
    and was.greylist.remembers_domain(network, domain, policy.timing, now)

  // Rules cover our mailboxes, and wrong addresses in our domains.
  spec call = call_of(address, sender, addressee)
  spec is_blocked = (is_ours or is_missing) and was.rulebook.blocks(call, now)
  spec is_allowed = is_ours and was.rulebook.allows(call, now)
  spec is_excused_by_rule = is_missing and was.rulebook.excuses(call, now)
  spec is_excused = is_excused_by_domain or is_excused_by_rule
  spec is_heard = is_well_behaved and not is_blocked

  // **Who gets in.** It's the network's wait that counts, whichever address began it.
  claim (result is :accepted(_))
    == (is_heard and is_ours and (is_allowed or has_waited or is_familiar))
  claim if result is :accepted(admission) { admission.address == recipient.lower_ascii() }

  // **Blocks.** One that holds changes nothing, and the refusal names the first of them.
  claim (result is :refused(:blocked(_))) == (is_well_behaved and is_blocked)
  claim if result is :refused(:blocked(line)) {
    any block: Rule {
      was.rulebook.is_first_to_block(block, call, now) and line == block.line()
    }
  }

  claim if is_blocked { identical(state, was) }

  // Whatever the rules are, people can complain.
  claim if addressee.cut_last('@').0 == "postmaster" { result is not :refused(:blocked(_)) }

  // **Who waits.** Any other polite caller is given the times of a wait that's now on record,
  // unless there's no room for one. Getting in only by an allow leaves the greylist as it was.
  spec needs_no_allow =
    (has_waited or is_familiar) and not was.rulebook.has_matching_block(call, now)
  claim if is_heard and is_ours and (needs_no_allow or not is_allowed) {
    state.greylist.follows_from(was.greylist, triplet, result is :accepted(_), policy.timing, now)
      and match result {
        :accepted(_) => true
        :refused(:greylisted(deferral)) =>
          state.greylist.backs_up(deferral, triplet, policy.timing, now)
        :refused(:too_many_waiting) => was.greylist.waiting_since(triplet) is none
          and was.greylist.is_full_for(triplet, caller, room_for_waits)
        else => false
      }
  } else {
    identical(state.greylist, was.greylist) and result is not :refused(:greylisted(_))
  }

  claim state.greylist.keeps_the_known(was.greylist, triplet, quota_of_known)

  // A wait costs nobody any points, however often they retry.
  claim if is_ours { identical(state.conduct, was.conduct) }

  // A caller who is shut out is told only that, whoever the recipient is, and gains no points.
  claim (result is :refused(:bad_conduct(_, _))) == not is_well_behaved
  claim if not is_well_behaved { identical(state, was) }

  // **Stale addresses.** One in our domains changes nothing, if the sender's domain is known or an
  // allow has the caller's range. If both are so, the refusal names the allow.
  claim if is_excused { identical(state, was) }
  claim (result is :refused(:stale_address(_)))
    == (is_heard and is_excused_by_domain and not is_excused_by_rule)
  claim if result is :refused(:stale_address(domain)) { sender_domain == domain }
  claim (result is :refused(:excused_by(_))) == (is_heard and is_excused_by_rule)
  claim if result is :refused(:excused_by(line)) {
    any allow: Rule {
      was.rulebook.is_first_to_excuse(allow, call, now) and line == allow.line()
    }
  }

  // Any other wrong address costs its points, once.
  spec wrong_address = Incident {
    offence: if policy.mailboxes.look_up(recipient) is :other_domain {
      :tried_to_relay
    } else {
      :guessed_address
    },
    at: now,
    address: recipient.lower_ascii(),
  }

  claim if is_heard and not is_ours and not is_excused {
    state.conduct.has_added(was.conduct, caller, wrong_address, policy.fade, conduct.max_callers)
  }

  claim identical(state.logbook, was.logbook) and identical(state.rulebook, was.rulebook)

  // This comes first, so a caller who is shut out can't learn which mailboxes exist.
  if check_conduct(state, policy, address, now) is some(cause) { return :refused(cause) }

  whole = recipient.lower_ascii()

  // The helpers below give the rules the addressee that the claims speak of.
  prove addressee.lower_ascii() == addressee and if not is_ours { addressee == whole }

  refusal: Cause? = match policy.mailboxes.look_up(recipient) {
    :found(mailbox) => judge_mailbox(edit state, policy, address, sender, mailbox, now)
    :no_such_mailbox => judge_wrong_address(edit state, policy, address, sender, whole, now)
    :other_domain => {
      score_recipient(edit state, policy, address, :tried_to_relay, whole, now)
      :other_domain
    }
  }

  if refusal is some(cause) { :refused(cause) } else { :accepted(Admission { address: whole }) }
}

// Returns why mail for one of our mailboxes is refused, or none if it gets in. Rules and waits go
// by the mailbox, or a tag would get round them.
fn judge_mailbox(
  edit state: State,
  policy: Policy,
  address: Addr,
  sender: Str,
  mailbox: Mailbox,
  now: Moment,
) -> Cause? {
  triplet: Triplet = (origin.network_of(address), sender.lower_ascii(), mailbox.address)
  match state.rulebook.directive_for(Call(address, sender, mailbox.address), now) {
    :blocked(block) => :blocked(block.line())
    :allowed(_, lifts_a_block) => {
      // Mail that a block would have stopped gets in only by the allow, so it earns nothing.
      if not lifts_a_block { state.greylist.admit_if_due(triplet, policy.timing, now) }
      none
    }
    :no_rule => {
      caller = origin.caller_at(address)
      match state.greylist.attempt(triplet, caller, policy.timing, now) {
        :admitted => none
        :deferred(deferral) => :greylisted(deferral)
        :no_room => :too_many_waiting
      }
    }
  }
}

// Returns why a recipient with no mailbox is refused. It's scored as a guess unless a rule or the
// sender's domain says otherwise. `recipient` is in lower case.
fn judge_wrong_address(
  edit state: State,
  policy: Policy,
  address: Addr,
  sender: Str,
  recipient: Text,
  now: Moment,
) -> Cause {
  // A name with no domain is in none of ours, so nothing covers it.
  if recipient.has('@') {
    call = Call(address, sender, recipient)
    if decide_by_rule(state, call, now) is some(cause) { return cause }
    if excuse_by_domain(state, policy, call, now) is some(cause) { return cause }
  }

  score_recipient(edit state, policy, address, :guessed_address, recipient, now)
  :no_such_mailbox
}

// Returns the cause of a wrong address's refusal, if a rule blocks or excuses it. Senders can be
// forged, so only an allow with a range is an excuse.
fn decide_by_rule(state: State, call: Call, now: Moment) -> Cause? {
  match state.rulebook.directive_for(call, now) {
    :blocked(block) => :blocked(block.line())
    :allowed(some(allow), _) => :excused_by(allow.line())
    :allowed(none, _) | :no_rule => none
  }
}

// Every real list has stale addresses, so they're excused while the sender's domain is known.
fn excuse_by_domain(state: State, policy: Policy, call: Call, now: Moment) -> Cause? {
  domain = try call.domain
  is_known =
    state.greylist.is_domain_known(origin.network_of(call.address), domain, policy.timing, now)
  if is_known { :stale_address(domain) } else { none }
}

// The incident keeps the recipient, so that naming it again costs nothing more.
fn score_recipient(
  edit state: State,
  policy: Policy,
  address: Addr,
  offence: Offence,
  recipient: Text,
  now: Moment,
) {
  incident = Incident { offence, at: now, address: recipient }
  state.conduct.record(origin.caller_at(address), incident, policy.fade)
}

// `bytes` is how much memory the logbook may take.
pub fn record_refusal(edit state: State, reference: Str, take entry: Entry, bytes: Size) {
  claim state.logbook.has_added((old state).logbook, reference, old entry, bytes, room_for_refusals)
  claim identical(state, State { ..old state, logbook: state.logbook })

  state.logbook.add(reference, entry, bytes)
}

// Removes some of the oldest refusals if they take more than `bytes`, and returns whether more have
// to go.
pub fn trim_logbook(edit state: State, bytes: Size) -> Bool {
  claim if (old state).logbook.weight() <= bytes { identical(state, old state) }
  claim identical(state, State { ..old state, logbook: state.logbook })

  state.logbook.trim(bytes)
}

// Returns none if there's no room for another rule.
pub fn add_rule(edit state: State, take terms: Terms, now: Moment) -> Rule? {
  claim identical(state, State { ..old state, rulebook: state.rulebook })

  state.rulebook.add(terms, now)
}

// Returns false if no such rule is in force.
pub fn revoke_rule(edit state: State, number: Int, now: Moment) -> Bool {
  claim identical(state, State { ..old state, rulebook: state.rulebook })

  state.rulebook.revoke(number, now)
}

// Clears the caller's score, and returns how many points went.
pub fn pardon(edit state: State, policy: Policy, address: Addr, now: Moment) -> Int {
  claim result == (old state).conduct.points(origin.caller_at(address), policy.fade, now)
  claim state.conduct.has_cleared((old state).conduct, origin.caller_at(address))
  claim not is_shut_out(state, policy, address, now)
  claim identical(state, State { ..old state, conduct: state.conduct })

  caller = origin.caller_at(address)
  points = state.conduct.score(caller, policy.fade, now).total
  state.conduct.clear(caller)
  points
}

// Removes up to `limit` expired rows of each table, and returns how many it removed.
pub fn forget_expired(edit state: State, policy: Policy, now: Moment, limit: Size) -> Int {
  claim state.greylist.is_tidied_from((old state).greylist, policy.timing, now)
  claim state.conduct.is_tidied_from((old state).conduct, policy.fade, now)
  claim state.logbook.is_tidied_from((old state).logbook, now)
  claim state.rulebook.keeps_all_but((old state).rulebook, none, now)

  state.greylist.forget_expired(policy.timing, now, limit)
    + state.conduct.forget_expired(policy.fade, now, limit)
    + state.logbook.forget_expired(now, limit)
    + state.rulebook.forget_expired(now, limit)
}
