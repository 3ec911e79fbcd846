# Notes

## Rules that must always hold
1. A well-behaved stranger who retries inside the allowed window gets through, even from another
   address in the same network, unless a block holds.
2. Retrying early never restarts the wait, and changing the tag neither restarts nor shortens it.
3. Without an allow, no stranger gets in without waiting. Nobody gets mail in for an address that
   isn't ours, whatever the operator's rules say.
4. The reasons listed for a score add up to that score exactly.
5. A score only fades while its caller behaves, and in the end it is gone.
6. Mail that was accepted is in the spool, whole and unchanged, with each tag that it was sent to, even
   after a power failure.
7. The operator can find out why a caller was refused, and can find the refusal by the address that
   the caller sent. The exception is an address that isn't printable ASCII, or has over 254 bytes,
   which isn't recorded unless there's a plain one inside it.
8. Stale addresses in our domains never add to the score of a server whose sender's domain is known
   from its network. Everyone else who guesses is scored, unless they're blocked, or a matching allow
   has `--ip`.
9. A block holds against everything but a narrower allow, in whatever order the rules were given. It
   never matches postmaster.
10. Getting in only by an allow earns nothing once that rule has gone.
11. The operator's change is on disk before its command succeeds, and no rule's number is used twice.
12. The records of refusals never keep a well-behaved stranger out, however many a flood makes. With
    256 MB or more, they alone never stop a wait, a score or a new refusal from being saved. This
    doesn't cover the waits that a flood begins.
13. What `explain` and `rules` say of the present is what the gate does.

## Other rules

### The conversation
- A command may have 2,048 bytes, and may end with a bare LF. Only CR LF, a dot and CR LF end a message.
- A caller may be silent for five minutes, and take an hour over a message. It may stay connected for as
  long as it likes, even if it's shut out.
- A caller who opens with an HTTP request, a control byte (as TLS does) or a line that's too long gets
  421 and is cut off, for the points of something that isn't a command. Any other bad line gets 500.
- VRFY gives the same answer for every address.
- A new recipient after the 100th gets 452, and that doesn't end the call, even if the caller is shut out.
- A repeat of an accepted recipient is judged again, even in a full message, and adds no line to it. If
  it's refused, it still gets the message.

### Addresses
- Addresses are compared without regard to case. The recipient `"ann"@` is `ann@`. The gate's own name
  is the same in any case, and with a final dot.
- An address that isn't ASCII, or has an angle bracket inside it, gets 501. So does a recipient that
  other software might read as a route or a path, such as one with `%` or `!`. A sender may have those,
  or quotes. An address has at most 254 bytes, and an IPv6 address as its domain needs the exact tag
  `IPv6:`.
- A tag may be as long as the address has room for, in quotes or not. A name that begins or ends with a
  dot, or has two together, has no tag, whether or not it's in quotes.
- `postmaster`, alone or in a listed domain, is always a mailbox, and is greylisted like the rest.
  Each of those is a mailbox of its own, both for `allow --to` and among a sender's three recipients.
  In any spelling, it makes no domain known, even if it's in the list. `postmaster+tag@` is
  postmaster's mail unless it's in the list itself.
- A sender's domain is what follows its last `@`, in any case. A subdomain is another domain, and a
  bounce has none.
- A wrong recipient with no domain, as in `RCPT TO:<zed>`, isn't in one of our domains, so it's
  scored whoever sends it, and no rule covers it.

### Waits and scores
- Both ends of the window are inside it. A retry after the window starts a new wait. It's explained
  as late only for about a minute, and then as a first attempt, since the old wait has been removed.
- A domain is known from the moment a recipient is accepted, even within the same message, until that
  has been forgotten, even if the mailbox has since left the list. An open wait doesn't count.
- A bad score only ever gives a temporary 421, and one below the limit has no effect. There is no
  switch that turns scoring off. A huge `--score-limit` is a poor one, since each offence rewrites
  its caller's whole record.
- The same wrong recipient is scored once, until that offence has faded or the caller is pardoned.
- A caller who is shut out gains no more points, and its attempts start no wait. It can still finish
  a message for the recipients who were already accepted, unless it names one, which gets 421.
- Pardoning a caller who has no score succeeds, with 0 points.
- New values of `--delay`, `--window`, `--remember` and `--fade` apply to what's already on record.

### The operator's rules
- A rule's line has its domain and mailbox in lower case, and a range of one address as that address.
  An IPv4 range that's written in IPv6, as `::ffff:192.0.2.0/120`, is that IPv4 range. No other IPv6
  range holds an IPv4 caller, not even `::/0`.
- `--ip 0.0.0.0/0` is a condition like any other, so it makes an allow narrower, and excuses guesses.
- `--from` takes what could follow the `@` of a sender, with no wildcards. It never matches a bounce.
- An empty `--note` is no note. A note may be any UTF-8 without control characters, line separators or
  marks that change the direction of text.
- The same rule can be given twice, and each has to be revoked.
- A rule stays when its mailbox leaves the list, and then covers it as a wrong address, with no tag. But
  a rule for `ann+work@` doesn't match once that address has left the list, and become ann's mail.
- Mail that gets past a block by a narrower allow earns nothing, even from a known sender or as a retry
  inside its window. Its wait stays open, and its time among the known isn't renewed.

### Records of refusals
- Each refusal of a greeting or a command is recorded. The 421 for a timeout, a shutdown or too many
  connections says its own reason, and isn't. A refusal that can't be saved has no reference, and
  goes to the log.
- A record has the HELO name and the addresses, and nothing else that the caller sent. A refusal at the
  greeting comes before any address, so it's found only by IP address or reference.
- A refusal is found by the mailbox that it was for at the time, whatever the list says later.
- A wrong address that both an allow and a known domain excuse is explained by the allow.

### Time
- The gate's time stands still while the clock is up to a minute behind it, for callers and the operator
  alike. It follows a larger step, or any step across a restart. The greeting, `rules` and `explain`
  of an IP address wait for a save that's under way, and go by the clock itself once the disk has
  failed.
- If the gate's time goes back to before a wait began, the wait begins again. An offence that's dated
  in the future counts for nothing.
- A rule has lapsed from the moment of its `until`. If the gate's time goes back before it has been
  removed, which takes up to a minute, it's in force again.

### Room
- 2,000 strangers may wait from one network, and 500,000 in all. Beyond that only a caller who holds
  fewer than 10 waits may begin one, up to 5,000 from the network and 600,000 in all. The others get
  451, and no wait begins. They're never let in unchecked, and no wait is dropped to make room. A
  wait is held by the caller who first began it.
- 20,000 combinations are known for one network, and 500,000 in all, and 500,000 callers have
  scores. Beyond that the oldest is forgotten.
- Once a network has 10,000 refusals, a caller who has 20 or more loses its own oldest for each new
  one. The network's oldest goes only at 16,000, which a /24 can't reach, and the oldest of all at
  500,000.
