// Decides how much memory the logbook may take. The store saves nothing new once three quarters of
// the limit is in use, and refusals cost a caller nothing, so they only get what's to spare.
import runtime
import ./state { database }

pub fn for_logbook() -> Size {
  limit = runtime.read(:memory_limit) else return Size.largest()
  in_use = runtime.read(:memory_long_lived) else return Size.largest()
  to_spare(limit, max(in_use - database.state().logbook.weight(), 0))
}

// `others` is what's in use apart from the logbook.
fn to_spare(limit: Size, others: Size) -> Size {
  // While the other records take up to 70%, they and the logbook stay short of three quarters.
  claim if limit > 0 and 100 * others <= 70 * limit { 4 * (others + result) < 3 * limit }

  // No refusal has to go before half is in use, and the latest always have some room.
  claim others + result >= limit / 2 and result >= limit / 32

  max(limit / 2 - others, limit / 32)
}
