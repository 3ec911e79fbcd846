// Decides who is let in, from their conduct, the list of mailboxes and the greylist. Nothing here
// waits, so each decision is one change to the store, and callers can't get round it by racing.
import addr { Addr }
import ./greylist { Triplet }
import ./mailboxes { Mailbox }
import ./origin
import ./policy { Policy }
import ./refusal { Cause }
import ./score { Incident, Offence }
import ./state { State }

// A refusal is a result and not a failure, since the change that leads to it has to be saved.
pub type Ruling = accepted(Mailbox) | refused(Cause)

// Returns why the caller is shut out, if it is.
pub fn check_conduct(state: State, policy: Policy, address: Addr, now: Moment) -> Cause? {
  score = state.conduct.score(origin.caller_at(address), policy.fade, now)
  if score.total >= policy.score_limit { :bad_conduct(score, policy.score_limit) } else { none }
}

// Scores an offence, and returns why the caller is now shut out, if it is. One that was shut out
// already isn't scored, so its other open connections can't make its history grow without end.
pub fn charge(
  edit state: State,
  policy: Policy,
  address: Addr,
  offence: Offence,
  now: Moment,
) -> Cause? {
  if check_conduct(state, policy, address, now) is some(cause) { return cause }
  state.conduct.record(origin.caller_at(address), Incident { offence, at: now }, policy.fade)
  check_conduct(state, policy, address, now)
}

pub fn judge_recipient(
  edit state: State,
  policy: Policy,
  address: Addr,
  sender: Str,
  recipient: Str,
  now: Moment,
) -> Ruling {
  spec triplet = (origin.network_of(address), sender.lower_ascii(), recipient.lower_ascii())
  spec is_well_behaved = (old state).conduct.score(
    origin.caller_at(address),
    policy.fade,
    now,
  ).total < policy.score_limit
  spec is_ours = policy.mailboxes.look_up(recipient) is :found(_)
  spec has_waited = (old state).greylist.is_in_window(triplet, policy.timing, now)
  spec is_familiar = (old state).greylist.has_earned_entry(triplet, policy.timing, now)

  // **Who gets in.** It's the network's wait that counts, whichever address began it.
  claim (result is :accepted(_)) == (is_well_behaved and is_ours and (has_waited or is_familiar))

  // A wait costs nobody any points, however often they retry.
  claim if is_ours { identical(state.conduct, (old state).conduct) }

  // This comes first, so a caller who is shut out can't learn which mailboxes exist.
  if check_conduct(state, policy, address, now) is some(cause) { return :refused(cause) }

  (offence, cause): (Offence, Cause) = match policy.mailboxes.look_up(recipient) {
    :found(mailbox) => {
      key: Triplet = (origin.network_of(address), sender.lower_ascii(), mailbox.address)
      return match state.greylist.attempt(key, origin.caller_at(address), policy.timing, now) {
        :admitted => :accepted(mailbox)
        :deferred(deferral) => :refused(:greylisted(deferral))
        :no_room => :refused(:too_many_waiting)
      }
    }
    :no_such_mailbox => (:guessed_address, :no_such_mailbox)
    :other_domain => (:tried_to_relay, :other_domain)
  }

  incident = Incident { offence, at: now, address: recipient.lower_ascii() }
  state.conduct.record(origin.caller_at(address), incident, policy.fade)
  :refused(cause)
}
