// Removes the records that have expired. They already count for nothing, but still take up room.
import tasks
import server/rules
import ./gate
import ./policy { Policy }
import ./state { database }

const interval = 1m
const batch_size = 1_000  // Callers wait for a change, so each is kept short.

pub fn run(policy: Policy) {
  while tasks.sleep(interval) is :woke {
    while sweep_batch(policy) > 0 {}
  }
}

// Returns how many rows it removed.
fn sweep_batch(policy: Policy) -> Int {
  database.change(rules.no_caller(), (state, tx) => {
    gate.forget_expired(edit state, policy, tx.now, batch_size)
  }) catch e {
    if not tasks.is_canceled() { Log.line("can't remove expired records: {e}") }
    0
  }
}
