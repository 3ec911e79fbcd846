// Greylisting: who has to wait, and for how long.
import server/store
import ./mail_address { domain_of, is_postmaster }
import ./origin { Caller, Network }
import ./quota { Quota, Room, as_counted, quota_of_known, room_for_waits }

// The network, the sender and the recipient. The addresses are in lower case, and the sender of a
// bounce is empty.
pub type Triplet = (Network, Text, Text)

// A sender who is known to this many recipients, from one network, may write to any of them.
const recipients_to_be_regular = 3

pub data Timing {
  delay: Duration,     // A retry gets through from this long after the first attempt,
  window: Duration,    // up to and including this long after it.
  remember: Duration,  // A triplet stays known for this long after it last got through.
} where 0s < delay < window

// Why an attempt has to wait. One that is too late starts a new wait.
pub type WaitReason = first_attempt | too_early | too_late

pub data Deferral { reason: WaitReason, first_attempt: Moment, opens: Moment, closes: Moment }

// What comes of one attempt.
pub type Outcome = admitted | deferred(Deferral) | no_room

// `holder` is the caller whose share the wait counts toward. Older releases didn't save it.
data Wait { since: Moment, holder: Caller? = none }
data Acquaintance { last_admitted: Moment }

data WaitIndexes { since: store.Index<Moment>, holder: store.Index<Caller> }

WaitIndexes is store.Indexes<Triplet, Wait> {
  fn add_keys(edit self, _triplet: Triplet, wait: Wait) {
    @since.add(wait.since)
    if wait.holder is some(holder) { @holder.add(holder) }
  }
}

data KnownIndexes {
  last_admitted: store.Index<Moment>,
  by_network: store.Index<(Network, Moment)>,
  by_domain: store.Index<(Network, Text, Moment)>,  // the rows that make a sender's domain known
}

KnownIndexes is store.Indexes<Triplet, Acquaintance> {
  fn add_keys(edit self, triplet: Triplet, known: Acquaintance) {
    (network, sender, recipient) = triplet
    @by_network.add((network, known.last_admitted))
    @last_admitted.add(known.last_admitted)

    // Anyone can guess postmaster, so getting through to it shows nothing.
    if domain_of(sender) is some(domain) and not is_postmaster(recipient) {
      @by_domain.add((network, domain, known.last_admitted))
    }
  }
}

pub type Greylist {
  waiting: store.Table<Triplet, Wait, store.InMemory, WaitIndexes> = store.Table(),
  known: store.Table<Triplet, Acquaintance, store.InMemory, KnownIndexes> = store.Table(),
}

pub Greylist is store.Tables

pub fn Greylist.new() -> Greylist { Greylist {} }

// The terms that claims use. They share nothing with the code below, which they judge.

pub spec fn Greylist.waiting_since(self, triplet: Triplet) -> Moment? {
  @waiting.row(triplet)?.since
}

pub spec fn Greylist.last_admitted(self, triplet: Triplet) -> Moment? {
  @known.row(triplet)?.last_admitted
}

// The triplet's wait has begun, and its window hasn't closed.
pub spec fn Greylist.is_open(self, triplet: Triplet, timing: Timing, now: Moment) -> Bool {
  @waiting_since(triplet) is some(since) and since <= now and now - since <= timing.window
}

pub spec fn Greylist.is_in_window(self, triplet: Triplet, timing: Timing, now: Moment) -> Bool {
  @is_open(triplet, timing, now)
    and @waiting_since(triplet) is some(since)
    and now - since >= timing.delay
}

pub spec fn Greylist.remembers(self, triplet: Triplet, timing: Timing, now: Moment) -> Bool {
  @last_admitted(triplet) is some(last) and now - last <= timing.remember
}

spec fn Greylist.remembers_three(
  self,
  network: Network,
  sender: Text,
  timing: Timing,
  now: Moment,
) -> Bool {
  any a: Text, b: Text, c: Text {
    a != b
      and a != c
      and b != c
      and @remembers((network, sender, a), timing, now)
      and @remembers((network, sender, b), timing, now)
      and @remembers((network, sender, c), timing, now)
  }
}

// The triplet got through lately, or its network and sender did to three different recipients.
pub spec fn Greylist.has_earned_entry(self, triplet: Triplet, timing: Timing, now: Moment) -> Bool {
  (network, sender, _) = triplet
  @remembers(triplet, timing, now)
    or (sender != "" and @remembers_three(network, sender, timing, now))
}

// Some sender at the domain is known from the network, to a mailbox other than postmaster.
pub spec fn Greylist.remembers_domain(
  self,
  network: Network,
  domain: Str,
  timing: Timing,
  now: Moment,
) -> Bool {
  any triplet: Triplet {
    (known_from, sender, recipient) = triplet
    @remembers(triplet, timing, now)
      and known_from == network
      and sender.cut_last('@').1 == domain
      and recipient.cut_last('@').0 != "postmaster"
  }
}

// All that an attempt for `triplet` may do to the greylist.
pub spec fn Greylist.follows_from(
  self,
  was: Greylist,
  triplet: Triplet,
  is_admitted: Bool,
  timing: Timing,
  now: Moment,
) -> Bool {
  own_wait_is_right = if is_admitted {
    @waiting_since(triplet) is none
  } else if was.is_open(triplet, timing, now) {
    @waiting_since(triplet) == was.waiting_since(triplet)  // An early retry never restarts it.
  } else {
    @waiting_since(triplet) is none or @waiting_since(triplet) == now  // A new one counts from now.
  }

  other_waits_stay = every other: Triplet {
    other == triplet or @waiting.row(other) == was.waiting.row(other)
  }

  // A triplet becomes known by getting through, and in no other way.
  learning_is_right = if is_admitted {
    @last_admitted(triplet) == now and every other: Triplet {
      other == triplet
        or @last_admitted(other) is none
        or @last_admitted(other) == was.last_admitted(other)
    }
  } else {
    identical(@known, was.known)
  }

  own_wait_is_right and other_waits_stay and learning_is_right
}

// The times that a stranger is given are those of the wait that's on record.
pub spec fn Greylist.backs_up(
  self,
  deferral: Deferral,
  triplet: Triplet,
  timing: Timing,
  now: Moment,
) -> Bool {
  @waiting_since(triplet) == deferral.first_attempt
    and deferral.first_attempt <= now
    and deferral.opens == deferral.first_attempt + timing.delay
    and deferral.closes == deferral.first_attempt + timing.window
}

pub spec fn Greylist.is_full_for(self, triplet: Triplet, caller: Caller, room: Room) -> Bool {
  (network, _, _) = triplet
  in_all = @waiting.count_in(:all)
  in_network = @waiting.count_in(:under(network))
  held = as_counted(@waiting.rows_with(it => it.holder, caller).size())
  in_all >= room.ceiling.in_all
    or in_network >= room.ceiling.per_network
    or (held >= room.share
      and (in_all >= room.quota.in_all or in_network >= room.quota.per_network))
}

// An attempt for `triplet` makes nobody forgotten while there's room for all who are known.
pub spec fn Greylist.keeps_the_known(self, was: Greylist, triplet: Triplet, quota: Quota) -> Bool {
  (network, _, _) = triplet
  was.known.count_in(:all) >= quota.in_all
    or was.known.count_in(:under(network)) >= quota.per_network
    or every other: Triplet {
      other == triplet or @last_admitted(other) == was.last_admitted(other)
    }
}

// Judges one attempt to deliver, and remembers it.
pub fn Greylist.attempt(
  edit self,
  triplet: Triplet,
  caller: Caller,
  timing: Timing,
  now: Moment,
  room: Room = room_for_waits,
  known: Quota = quota_of_known,
) -> Outcome {
  // **Getting through.** A retry inside the window does, and no other stranger.
  claim (result is :admitted)
    == ((old self).is_in_window(triplet, timing, now)
      or (old self).has_earned_entry(triplet, timing, now))

  claim @follows_from(old self, triplet, result is :admitted, timing, now)
  claim if result is :deferred(deferral) { @backs_up(deferral, triplet, timing, now) }

  // A stranger goes without a wait exactly when there's no room for one.
  claim (result is :no_room)
    == (result is not :admitted
      and (old self).waiting_since(triplet) is none
      and (old self).is_full_for(triplet, caller, room))

  // A new wait counts toward the share of the caller who began it, and never anyone else's.
  claim if @waiting.row(triplet) is some(wait) {
    wait.holder
      == if (old self).waiting.row(triplet) is some(earlier) { earlier.holder } else { caller }
  }

  claim @keeps_the_known(old self, triplet, known)

  if @is_familiar(triplet, timing, now) { return @admit(triplet, now, known) }
  wait = @waiting.get(triplet) else {
    if not @has_room(triplet, caller, room) { return :no_room }
    return @start_wait(triplet, caller, :first_attempt, timing, now)
  }

  match wait.stage(timing, now) {
    // If the clock was set back, the wait would otherwise last until the clock had caught up.
    :not_begun => @start_wait(triplet, wait.holder, :first_attempt, timing, now)
    :too_early => defer(:too_early, wait.since, timing)
    :in_window => @admit(triplet, now, known)
    :too_late => @start_wait(triplet, wait.holder, :too_late, timing, now)
  }
}

// Counts an attempt that gets in whatever the greylist says, if it would have got through anyway.
pub fn Greylist.admit_if_due(edit self, triplet: Triplet, timing: Timing, now: Moment) {
  claim if (old self).is_in_window(triplet, timing, now)
      or (old self).has_earned_entry(triplet, timing, now) {
    @follows_from(old self, triplet, true, timing, now)
  } else {
    identical(self, old self)
  }

  claim @keeps_the_known(old self, triplet, quota_of_known)

  has_waited = @waiting.get(triplet) is some(wait) and wait.stage(timing, now) is :in_window
  if has_waited or @is_familiar(triplet, timing, now) { _ = @admit(triplet, now, quota_of_known) }
}

type Stage = not_begun | too_early | in_window | too_late

fn Wait.stage(self, timing: Timing, now: Moment) -> Stage {
  if now < @since { return :not_begun }
  if now - @since < timing.delay { return :too_early }
  if now - @since <= timing.window { :in_window } else { :too_late }
}

fn Greylist.has_room(self, triplet: Triplet, caller: Caller, room: Room) -> Bool {
  (network, _, _) = triplet
  is_within_share = @waiting.count_by(it => it.holder, caller) < room.share
  quota = if is_within_share { room.ceiling } else { room.quota }
  @waiting.size() < quota.in_all and @waiting.count_under(network) < quota.per_network
}

fn Acquaintance.is_remembered(self, timing: Timing, now: Moment) -> Bool {
  now - @last_admitted <= timing.remember
}

fn Greylist.is_familiar(self, triplet: Triplet, timing: Timing, now: Moment) -> Bool {
  claim result == @has_earned_entry(triplet, timing, now)

  (network, sender, _) = triplet
  @is_known(triplet, timing, now) or @is_regular(network, sender, timing, now)
}

fn Greylist.is_known(self, triplet: Triplet, timing: Timing, now: Moment) -> Bool {
  claim result == @remembers(triplet, timing, now)

  @known.get(triplet) is some(known) and known.is_remembered(timing, now)
}

fn Greylist.is_regular(self, network: Network, sender: Text, timing: Timing, now: Moment) -> Bool {
  claim result == (sender != "" and @remembers_three(network, sender, timing, now))

  if sender.is_empty() { return false }  // Every bounce has this sender, whoever it's from.

  var count = 0
  spec var first = sender, second = sender  // the recipients that have been counted
  for row in @known.all().under((network, sender)) {
    invariant 0 <= count < 3 and (count < 2 or first != second)
    invariant every recipient: Text {
      ((count > 0 and recipient == first) or (count > 1 and recipient == second))
        == (@remembers((network, sender, recipient), timing, now)
          and _rest.rows_left().get((network, sender, recipient)) is none)
    }

    if row.value().is_remembered(timing, now) {
      spec (_, _, counted) = row.key()
      prove @remembers((network, sender, counted), timing, now)
      prove count < 1 or (first != counted and @remembers((network, sender, first), timing, now))
      prove count < 2 or (second != counted and @remembers((network, sender, second), timing, now))
      spec first = if count == 0 { counted } else { first }
      spec second = if count == 1 { counted } else { second }
      count += 1
    }

    if count == recipients_to_be_regular { return true }
  }

  false
}

// `domain` is in lower case. This reads one row at most, however many are known or have expired.
pub fn Greylist.is_domain_known(
  self,
  network: Network,
  domain: Text,
  timing: Timing,
  now: Moment,
) -> Bool {
  claim result == @remembers_domain(network, domain, timing, now)

  latest = @known.all_by(it => it.by_domain).under((network, domain)).reversed().limit(1).values()
  latest.first() is some(known) and known.is_remembered(timing, now)
}

fn Greylist.admit(edit self, triplet: Triplet, now: Moment, quota: Quota) -> Outcome {
  (network, _, _) = triplet
  if not @known.has(triplet) {
    if @known.count_under(network) >= quota.per_network {
      _ = @known.remove_range_by(it => it.by_network, :under(network), limit: 1)
    } else if @known.size() >= quota.in_all {
      _ = @known.remove_range_by(it => it.last_admitted, :all, limit: 1)
    }
  }

  @waiting.remove(triplet)
  @known.put(triplet, Acquaintance { last_admitted: now })
  :admitted
}

// A wait that begins again keeps its holder, or callers could pass waits to each other to get more
// than their shares.
fn Greylist.start_wait(
  edit self,
  triplet: Triplet,
  holder: Caller?,
  reason: WaitReason,
  timing: Timing,
  now: Moment,
) -> Outcome {
  @waiting.put(triplet, Wait { since: now, holder })
  defer(reason, now, timing)
}

fn defer(reason: WaitReason, since: Moment, timing: Timing) -> Outcome {
  :deferred(Deferral {
    reason,
    first_attempt: since,
    opens: since + timing.delay,
    closes: since + timing.window,
  })
}

// Tidying up only removes rows, and never costs anyone a wait that's still open, or their place
// among the known.
pub spec fn Greylist.is_tidied_from(self, was: Greylist, timing: Timing, now: Moment) -> Bool {
  every triplet: Triplet {
    wait_is_right = @waiting.row(triplet) == was.waiting.row(triplet)
      or (@waiting_since(triplet) is none
        and was.waiting_since(triplet) is some(since)
        and now - since > timing.window)
    known_is_right = @last_admitted(triplet) == was.last_admitted(triplet)
      or (@last_admitted(triplet) is none and not was.remembers(triplet, timing, now))
    wait_is_right and known_is_right
  }
}

// Removes up to `limit` rows of each table that no longer count, and returns how many it removed.
pub fn Greylist.forget_expired(edit self, timing: Timing, now: Moment, limit: Size) -> Int {
  claim @is_tidied_from(old self, timing, now)

  closed = @waiting.all_by(it => it.since).before(now - timing.window).limit(limit).keys()
  for triplet in closed { @waiting.remove(triplet) }

  forgotten =
    @known.all_by(it => it.last_admitted).before(now - timing.remember).limit(limit).keys()
  for triplet in forgotten { @known.remove(triplet) }

  closed.size + forgotten.size
}
