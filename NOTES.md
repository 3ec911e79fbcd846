# Notes

## Open questions
SPEC.md is a brief, so these were decided here. The owner may want other answers.
- **What is "the same network"?** An IPv4 /24 or an IPv6 /48. A provider that retries from further
  away starts a new wait.
- **Whose conduct is scored?** One IPv4 address, or one IPv6 /64, since a machine usually has a whole
  /64 to choose from. So a rude neighbour in the network costs a polite caller nothing, unless they
  share that address or /64.
- **What does a bad score do?** At the limit, the caller is turned away with a temporary 421 until
  the score has faded. It is never a permanent refusal, and a score below the limit has no effect.

## Rules that must always hold
1. A well-behaved stranger who retries inside the allowed window gets through, even from another
   address in the same network.
2. Retrying early never restarts the wait.
3. No stranger gets in without waiting, and nobody gets mail in for an address that isn't ours.
4. The reasons listed for a score add up to that score exactly.
5. A score only fades while its caller behaves, and in the end it is gone.
6. Mail that was accepted is in the spool, whole and unchanged, even after a power failure.
7. The operator can find out why a caller was refused.
