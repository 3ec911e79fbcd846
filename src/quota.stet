// How many rows the greylist and the logbook may hold, so that one network can't take all of the
// room. These count rows and not bytes, so waits can fill a small memory before they reach their
// quota. Only the logbook is also limited by the memory, in memory.stet.

pub data Quota { per_network: Int, in_all: Int } where 0 < per_network <= in_all

// One flood can use up `quota`, so a caller who holds fewer than `share` rows may go beyond it, as
// far as `ceiling`. Each ceiling below has room for the shares of all 256 addresses in a /24.
pub data Room { quota: Quota, share: Int, ceiling: Quota }
  where share > 0, quota.per_network <= ceiling.per_network, quota.in_all <= ceiling.in_all

// A wait is a promise, so a new stranger is refused when there's no room for one.
pub const room_for_waits = Room {
  quota: Quota { per_network: 2_000, in_all: 500_000 },
  share: 10,
  ceiling: Quota { per_network: 5_000, in_all: 600_000 },
}

// Forgetting who is known only costs them another wait, so the oldest makes way.
pub const quota_of_known = Quota { per_network: 20_000, in_all: 500_000 }

// An older refusal makes way for a new one. In a full logbook that's the oldest of all, whatever
// anyone's share is, so the quota in all is also the ceiling.
pub const room_for_refusals = Room {
  quota: Quota { per_network: 10_000, in_all: 500_000 },
  share: 20,
  ceiling: Quota { per_network: 16_000, in_all: 500_000 },
}

// What the store's `count_by` gives for this many rows. It's only promised to count up to 2^50,
// which no table comes near, but a proof can't know that (`stet doc STORE-PROOFS`).
pub spec fn as_counted(rows: Int) -> Int { min(rows, 1 << 50) }
