// Greylisting: who has to wait, and for how long.
import server/store
import ./origin { Network }

// The network, the sender and the recipient. The addresses are in lower case, and the sender of a
// bounce is empty.
pub type Triplet = (Network, Text, Text)

// Both are measured from a stranger's first attempt.
pub data Timing {
  delay: Duration,   // A retry gets through from this time on,
  window: Duration,  // up to and including this time.
}

// Why an attempt has to wait. One that is too late starts a new wait.
pub type WaitReason = first_attempt | too_early | too_late

pub data Deferral { reason: WaitReason, first_attempt: Moment, opens: Moment, closes: Moment }
pub type Verdict = admitted | deferred(Deferral)

data Wait { since: Moment }

pub type Greylist { waiting: store.Table<Triplet, Wait> = store.Table() }
pub Greylist is store.Tables

pub fn Greylist.new() -> Greylist { Greylist {} }

// Judges one attempt to deliver, and remembers it.
pub fn Greylist.attempt(edit self, triplet: Triplet, timing: Timing, now: Moment) -> Verdict {
  wait = @waiting.get(triplet) else return @start_wait(triplet, :first_attempt, timing, now)

  // If the clock was set back, the wait would otherwise last until the clock had caught up.
  if now < wait.since { return @start_wait(triplet, :first_attempt, timing, now) }
  if now - wait.since < timing.delay { return defer(:too_early, wait.since, timing) }
  if now - wait.since > timing.window { return @start_wait(triplet, :too_late, timing, now) }
  :admitted
}

fn Greylist.start_wait(
  edit self,
  triplet: Triplet,
  reason: WaitReason,
  timing: Timing,
  now: Moment,
) -> Verdict {
  @waiting.put(triplet, Wait { since: now })
  defer(reason, now, timing)
}

fn defer(reason: WaitReason, since: Moment, timing: Timing) -> Verdict {
  :deferred(Deferral {
    reason,
    first_attempt: since,
    opens: since + timing.delay,
    closes: since + timing.window,
  })
}
