# Notes

## Open questions
- Should the limits on waits, known combinations and scores shrink with the memory too? A flood of first
  attempts is refused, but each also begins a wait, and no wait is dropped to make room. With 256 MB,
  some 150 networks can fill the memory that way, and keep out new strangers until those waits expire.
  For now they count as the gate's other records, and README.md says how much memory they need.
- Should a refusal be found by an address that isn't printable ASCII, or has over 254 bytes? It gets 501.
  For now it's still left out of the record, unless there's a plain address inside it, so that refusal
  is found by its reference, its IP address or the mail's other address.

## Rules that must always hold
1. A well-behaved stranger who retries inside the allowed window gets through, even from another
   address in the same network, unless a block holds.
2. Retrying early never restarts the wait.
3. Without an allow, no stranger gets in without waiting. Nobody gets mail in for an address that
   isn't ours, whatever the operator's rules say.
4. The reasons listed for a score add up to that score exactly.
5. A score only fades while its caller behaves, and in the end it is gone.
6. Mail that was accepted is in the spool, whole and unchanged, even after a power failure.
7. The operator can find out why a caller was refused.
8. Stale addresses in our domains never add to the score of a server whose sender's domain is known
   from its network. Everyone else who guesses is scored, unless they're blocked, or a matching allow
   has `--ip`.
9. A block holds against everything but a narrower allow, in whatever order the rules were given. It
   never matches postmaster.
10. Getting in only by an allow earns nothing once that rule has gone.
11. The operator's change is on disk before its command succeeds, and no rule's number is used twice.
12. Accepted mail is in the spool with each tag that it was sent to.
13. Changing the tag neither restarts a wait nor shortens it.
14. No flood of refusals keeps a well-behaved stranger out. With 256 MB or more, refusals alone never
    stop a wait, a score or a new refusal from being saved.
15. The operator can find a refusal by the address that the caller sent.
16. What `explain` and `rules` say of the present is what the gate does.

## Other rules
- A network is an IPv4 /24 or an IPv6 /48, so a provider that retries from further away starts a new
  wait. A score belongs to one IPv4 address or one IPv6 /64.
- A bad score only ever gives a temporary 421, and one below the limit has no effect. There is no
  switch that turns scoring off. A huge `--score-limit` is a poor one, since each offence rewrites
  its caller's whole record.
- Each refusal of a greeting or a command is recorded. The 421 for a timeout, a shutdown or too many
  connections says its own reason, and isn't. A refusal that can't be saved has no reference, and
  goes to the log.
- Harmless commands, such as HELP and STARTTLS, cost no points.
- A caller may stay connected for as long as it likes, even if it's shut out.
- Addresses are compared without regard to case. The recipient `"ann"@` is `ann@`. The gate's own name
  is the same in any case, and with a final dot.
- Rules match a tagged address as they do its mailbox. `postmaster+tag@` is postmaster's mail unless
  it's in the list itself, so it's never blocked, and makes no domain known.
- A name that begins or ends with a dot, or has two together, has no tag, whether or not it's in quotes.
- A rule for `ann+work@` doesn't match once that address has left the list, and become ann's mail.
- A tag may be as long as the address has room for, in quotes or not.
- A refusal is found by the mailbox that it was for at the time, whatever the list says later.
- `postmaster`, alone or in a listed domain, is always a mailbox, and is greylisted like the rest.
  Each of those is a mailbox of its own, both for `allow --to` and among a sender's three recipients.
- An address that isn't ASCII, or has an angle bracket inside it, gets 501. So does a recipient that
  other software might read as a route or a path, such as one with `%` or `!`. A sender may have those,
  or quotes. An address has at most 254 bytes, and an IPv6 address as its domain needs the exact tag
  `IPv6:`.
- Both ends of the window are inside it. A retry after the window starts a new wait. It's explained
  as late only for about a minute, and then as a first attempt, since the old wait has been removed.
- New values of `--delay`, `--window`, `--remember` and `--fade` apply to what's already on record.
- The gate's time stands still while the clock is up to a minute behind it, for callers and the operator
  alike. It follows a larger step, or any step across a restart. The greeting, `rules` and `explain`
  of an IP address wait for a save that's under way, and go by the clock itself once the disk has
  failed.
- If the gate's time goes back to before a wait began, the wait begins again, which ends it sooner
  than the clock would. An offence that's dated in the future counts for nothing.
- Bounces, which have no sender, are greylisted for each recipient, and never earn every mailbox.
- A sender's domain is what follows its last `@`, in any case. A subdomain is another domain, and a
  bounce has none. A domain is known from the moment a recipient is accepted, even within the same
  message, until that has been forgotten, even if the mailbox has since left the list. An open wait
  doesn't count, and nor does postmaster in any spelling, even if it's in the list.
- A wrong recipient with no domain, as in `RCPT TO:<zed>`, isn't in one of our domains, so it's
  scored whoever sends it, and no rule covers it.
- Being excused a wrong address skips no wait, keeps nobody known for longer, and takes away no
  earlier points. A caller who is shut out still gets 421.
- A rule's line has its domain and mailbox in lower case, and a range of one address as that address.
  An IPv4 range that's written in IPv6, as `::ffff:192.0.2.0/120`, is that IPv4 range. No other IPv6
  range holds an IPv4 caller, not even `::/0`.
- `--ip 0.0.0.0/0` is a condition like any other, so it makes an allow narrower, and excuses guesses.
- `--from` takes what could follow the `@` of a sender, with no wildcards. It never matches a bounce.
- An empty `--note` is no note. A note may be any UTF-8 without control characters, line separators or
  marks that change the direction of text.
- A rule has lapsed from the moment of its `until`. If the gate's time goes back before it has been
  removed, which takes up to a minute, it's in force again.
- The same rule can be given twice, and each has to be revoked. A rule stays when its mailbox leaves
  the list, and then covers it as a wrong address, with no tag.
- Mail that gets past a block by a narrower allow earns nothing, even from a known sender or as a retry
  inside its window. Its wait stays open, and its time among the known isn't renewed.
- A wrong address that both an allow and a known domain excuse is explained by the allow.
- A pardon clears the score of one IPv4 address or IPv6 /64, so the same wrong recipient is scored
  again. Pardoning a caller who has no score succeeds, with 0 points.
- The same wrong recipient is scored once, until that offence has faded.
- A caller who is shut out gains no more points, and its attempts start no wait. It can still finish
  a message for the recipients who were already accepted, unless it names one, which gets 421. A
  new recipient after the 100th gets 452 first, and that doesn't end the call.
- A repeat of an accepted recipient is judged again, even in a full message, and adds no line to it. If
  it's refused, it still gets the message.
- Each offence's points are rounded up as it fades.
- A message takes 100 recipients, and a command 2,048 bytes. A caller may be silent for five minutes,
  and take an hour over a message.
- Only CR LF, a dot and CR LF end a message. A command may end with a bare LF.
- A caller who opens with an HTTP request, a control byte (as TLS does) or a line that's too long gets
  421 and is cut off, for the points of something that isn't a command. Any other bad line gets 500.
- VRFY gives the same answer for every address.
- 2,000 strangers may wait from one network, and 500,000 in all. Beyond that only a caller who holds
  fewer than 10 waits may begin one, up to 5,000 from the network and 600,000 in all. The others get
  451, and no wait begins. They're never let in unchecked, and no wait is dropped to make room. A
  wait is held by the caller who first began it.
- 20,000 combinations are known for one network, and 500,000 in all, and 500,000 callers have
  scores. Beyond that the oldest is forgotten.
- A refusal is kept for 30 days, if there's room. Once a network has 10,000, a caller who has 20 or
  more loses its own oldest for each new one. The network's oldest goes only at 16,000, which a /24
  can't reach, and the oldest of all at 500,000, or when memory is short.
- A refusal's record has the HELO name and the addresses, and nothing else that the caller sent. A
  malformed address is kept as it was written, if it's printable ASCII of at most 254 bytes. If not, the
  plain address inside its extra brackets is kept, if that one is. A name before the first `<` is left
  out. A refusal at the greeting comes before any address, so it's found only by IP address or
  reference.
