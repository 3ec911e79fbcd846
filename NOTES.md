# Notes

## Open questions
SPEC.md is a brief, so these were decided here. The owner may want other answers.
- **What is "the same network"?** An IPv4 /24 or an IPv6 /48. A provider that retries from further
  away starts a new wait.
- **Whose conduct is scored?** One IPv4 address, or one IPv6 /64, since a machine usually has a whole
  /64 to choose from. So a rude neighbour in the network costs a polite caller nothing, unless they
  share that address or /64.
- **What does a bad score do?** At the limit, the caller is turned away with a temporary 421 until
  the score has faded. It is never a permanent refusal, and a score below the limit has no effect.
- **Does "any refusal" cover every one?** It covers each refusal of a greeting or a command. The 421
  for a timeout, a shutdown or too many connections says its own reason and isn't recorded. A refusal
  that can't be saved has no reference, and goes to the log.
- **How large a flood must rule 1 survive?** Memory is finite, and a wait that was promised is never
  dropped. No flood from inside a /24 can keep a neighbour from beginning its first ten waits. One
  from 300 of a /48's /64s can, and one from 10,000 addresses in 250 networks can keep out every new
  stranger, until its waits expire. The alternative is to let strangers in unchecked while there's no
  room, which a spammer could then arrange.
- **How large a flood must rule 7 survive?** Harmless commands such as HELP cost no points, since
  proper mail systems try STARTTLS and the like. A neighbour's flood can't take a caller's share of
  the logbook, but 50 addresses in 50 networks can erase every earlier refusal in half a minute. No
  mail is lost. The alternative is for a full logbook to take from whoever has the most, which would
  also shorten the history of a large honest sender.
- **May a caller stay connected for as long as it likes?** It may, with a NOOP every five minutes,
  even if it's shut out. With 20,000 file descriptors there are about 6,600 places. Some 820
  addresses with eight connections each can hold them all, and everyone else then gets 421. The
  alternative is a limit on the commands or the time between messages.
- **Should a known sender be excused wrong addresses?** It isn't, and this can cost real mail. A
  mailing list with stale addresses looks like a guesser, and the 421 at its eleventh also cuts off
  the recipients who were already accepted. If it retries every half hour, ten stale addresses delay
  the rest by about 4 hours, 30 by over a day, and 100 by five days, which is when most senders give
  up. The alternative is not to score a sender who is known, who could then guess freely.
- **Should there be a way to turn scoring off?** There's none, and a huge `--score-limit` is a poor
  one. Each offence rewrites its caller's whole record, so 4,000 guesses then write 2.6 GB.

## Rules that must always hold
1. A well-behaved stranger who retries inside the allowed window gets through, even from another
   address in the same network.
2. Retrying early never restarts the wait.
3. No stranger gets in without waiting, and nobody gets mail in for an address that isn't ours.
4. The reasons listed for a score add up to that score exactly.
5. A score only fades while its caller behaves, and in the end it is gone.
6. Mail that was accepted is in the spool, whole and unchanged, even after a power failure.
7. The operator can find out why a caller was refused.

## Other rules
- Addresses are compared without regard to case. The recipient `"ann"@` is `ann@`, but `ann+tag@` is
  another address. The gate's own name is the same in any case, and with a final dot.
- `postmaster`, alone or in a listed domain, is always a mailbox, and is greylisted like the rest.
- An address that isn't ASCII, or has an angle bracket inside it, gets 501. So does a recipient that
  other software might read as a route or a path, such as one with `%` or `!`. A sender may have those.
  An address has at most 254 bytes, and an IPv6 address as its domain needs the exact tag `IPv6:`.
- Both ends of the window are inside it. A retry after the window starts a new wait. It's explained
  as late only for about a minute, and then as a first attempt, since the old wait has been removed.
- New values of `--delay`, `--window`, `--remember` and `--fade` apply to what's already on record.
- If the clock is set back to before a wait began, the wait begins again, which ends it sooner than
  the clock would. An offence that's dated in the future counts for nothing.
- Bounces, which have no sender, are greylisted for each recipient, and never earn every mailbox.
- The same wrong recipient is scored once, until that offence has faded.
- A caller who is shut out gains no more points, and its attempts start no wait. It can still finish
  a message for the recipients who were already accepted, unless it names another, which gets 421.
- Each offence's points are rounded up as it fades.
- A message takes 100 recipients, and a command 2,048 bytes. A caller may be silent for five minutes,
  and take an hour over a message.
- Only CR LF, a dot and CR LF end a message. A command may end with a bare LF.
- A caller who opens with an HTTP request, a control byte (as TLS does) or a line that's too long gets
  421 and is cut off, for the points of something that isn't a command. Any other bad line gets 500.
- VRFY gives the same answer for every address.
- 2,000 strangers may wait from one network, and 500,000 in all. Beyond that only a caller who holds
  fewer than 10 waits may begin one, up to 5,000 from the network and 600,000 in all. The others get
  451, and no wait begins. A wait is held by the caller who first began it.
- 20,000 combinations are known for one network, and 500,000 in all, and 500,000 callers have
  scores. Beyond that the oldest is forgotten.
- A refusal is kept for 30 days, if there's room. Once a network has 10,000, a caller who has 20 or
  more loses its own oldest for each new one. The network's oldest goes only at 16,000, which a /24
  can't reach, and the oldest of all at 500,000.
- A refusal's record has the HELO name and the addresses, and nothing else that the caller sent. A
  malformed address is kept as it was written, if it's printable ASCII of at most 254 bytes. A refusal
  at the greeting comes before any address, so it's found only by IP address or reference.
