// Removes the records that have expired, which already count for nothing but still take up room,
// and the refusals that there's no memory for.
import tasks
import server/rules as store_rules
import ./gate
import ./memory
import ./policy { Policy }
import ./state { database }

const interval = 1m
const batch_size = 1_000  // Callers wait for a change, so each is kept short.

pub fn run(policy: Policy) {
  while tasks.sleep(interval) is :woke {
    while sweep_batch(policy) > 0 {}
    trim_logbook()
  }
}

// Each new refusal makes its own room. This is for when the other records have grown without any,
// or the gate starts with more refusals than it has memory for.
pub fn trim_logbook() {
  bytes = memory.for_logbook()
  loop {
    has_more = database.change(store_rules.no_caller(), (state, tx) => {
      tx.allow_when_full()
      gate.trim_logbook(edit state, bytes)
    }) catch e {
      if not tasks.is_canceled() { Log.line("can't remove old refusals: {e}") }
      false
    }

    if not has_more { return }
  }
}

// Returns how many rows it removed.
fn sweep_batch(policy: Policy) -> Int {
  database.change(store_rules.no_caller(), (state, tx) => {
    gate.forget_expired(edit state, policy, tx.now, batch_size)
  }) catch e {
    if not tasks.is_canceled() { Log.line("can't remove expired records: {e}") }
    0
  }
}
