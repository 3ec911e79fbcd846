# Reviews

## 2027-01-06, after tagged addresses (cf7695b)

I found three small bugs. None loses mail, or lets anyone in without a wait. An address that ends in
`@` is in example.org, and ann@ and bob@ are mailboxes.

### Bugs, worst first
1. **`explain` denies a refusal that it has, if the recipient is written in quotes.** A stranger sends
   `RCPT TO:<"bob+hats"@example.org>`, and gets 451. Run `explain '"bob+hats"@example.org'`.
   - It should list that refusal. It's the address that the caller sent, and NOTES.md says that the
     recipient `"ann"@` is `ann@`.
   - It prints `No refusals are on record.`, and exits with 0. Asking without the quotes finds it. A
     quoted mailbox with no tag does the same.
2. **A repeated address is refused as the 101st recipient.** A sender who is known to ann names ann+0@
   to ann+99@, and then Ann+0@.
   - That should get 250. The ticket counts each *different* address toward the 100, and the same 101
     commands all get 250 when the repeat comes first.
   - It gets `452 4.5.3 Too many recipients`, though the message is then spooled for ann+0@. When the
     sender retries that recipient, as 452 asks, ann+0@ gets a second copy.
3. **A caller who is shut out gets no 421 if its message is full.** A known sender has 100 recipients
   accepted. On a second connection, the same IP address names four addresses in another domain, so
   its score is 100. On the first it then names bob@.
   - That should get 421. NOTES.md says that it can finish its message "unless it names another, which
     gets 421".
   - It gets 452, and its message is then accepted for the first 100.

### Known gaps, for the owner to decide
README.md or NOTES.md gives each of these, and I saw each happen.
- **Postmaster alone can earn every mailbox.** With two domains in the list, a stranger waited once for
  the three spellings of postmaster. It then came straight in for ann, and guessed 30 addresses for no
  points.
- **A block can stop working while `rules` still lists it.** After `block --to ann+work@`, that address
  left the list, and its mail got 250 as ann's. Even while it's listed and blocked, ann+work+x@ gets in
  as ann's.
- **Some tags can still shut an honest shop out.** Ten such as `ann+1.@`, which have only a tag's
  characters, got 550, and the next real mailbox got 421.
- **So can ten stale addresses,** for a mailing list that's let in by `allow --from` alone.
- **Floods.** 50 addresses erased another network's refusal in 23 s. About 10,000 addresses filled the
  waits in 131 s, and kept out a new stranger. About 820 held all 6,586 connections, and the 421s that
  others then got weren't on record.
- **A second gate on the same spool** made a message that was arriving at the first get 451.

### What I tried that was right
- 47 odd recipients on this build and the one before tags: quotes, escapes, dots, routes, listed
  addresses with a `+`, and 254 and 255 bytes. Then 30,000 random ones, with no panic and no unsafe tag
  in the spool.
- The earlier build's data: its waits, known senders and rules counted under tags, and its refusals read
  the same.
- Changing the tag before the delay, inside the window and after it, and after `--remember`. Three tags
  were still one recipient, no tag got round its mailbox's block, and fading scores added up.
- 16 callers at once, with nine kills or shutdowns while busy. All 13,970 accepted messages were whole
  and had their tags, and all 3,029 references from the last of those runs were found.
- A data file cut short, a second gate on the same data or socket, and spool/new removed while in use.
  Each was refused.
- Messages with false endings and forged headers, odd senders, odd options for rules, and
  `explain --last 10000` with an answer of 116 MB, which held the gate up for about a second.

I didn't try IPv6 callers, a clock that's set back, a power failure or a huge `--score-limit`.

## 2027-01-06, a second review of the same code (b768368)

I looked where the review above didn't, and found three more bugs. None loses accepted mail. The code
hasn't changed, so its three are still open too.

### Bugs, worst first
1. **With a memory limit of 1 GB, a flood of harmless refusals keeps out every new stranger.** Start
   the gate with `STET_MEMORY=1G`, which is the limit that a machine or container of that size gives.
   50 addresses in 50 networks give HELO names of 255 bytes. Each then repeats RSET, MAIL and
   `RCPT TO:<…> X=1`, with new addresses of about 250 bytes. That gets 555, and costs no points. After
   34 s and 450,000 refusals, a polite stranger from another network names ann@, and retries after the
   delay.
   - It should be told to wait, and then get 250. Only some 200 waits were open. README.md says that a
     caller with less than its share has room until a ceiling is reached, and that a flood of the
     logbook erases old refusals. The largest size that it gives is 880 MB.
   - All of 200 such strangers got `451 4.3.0 Local error` both times. `explain` had no refusal for the
     one that I asked about. Blocking the flood's range didn't help, but a restart did. Those who were
     known, waiting or allowed still got in.
   - With 512 MB it took 20 s. With 256 MB, a stranger was still kept out a minute after a like flood had
     stopped. With 24 GB, everyone got through.
2. **A malformed address with a `>` in or after it is recorded as another address, so `explain` denies
   the refusal.** Send `MAIL FROM:<<bo@far.test>>`, as a client does that adds brackets twice. It gets
   501, so the mail bounces.
   - The record should have the whole address, and `explain` should find it by that. NOTES.md says "A
     malformed address is kept as it was written".
   - The record has `Sender:    <<bo@far.test>`. Asking about `bo@far.test` or `<<bo@far.test>>` prints
     `No refusals are on record.`, and exits with 0. `RCPT TO:<<ann@example.org>>` and
     `RCPT TO:<Bob <bob@example.org>>` are lost in the same way.
   - `MAIL FROM:<"a>b"@far.test>` is recorded as `<"a>`, and `MAIL FROM:pat@shop.test AUTH=<>` as a
     bounce.
3. **After the clock steps back by under a minute, `explain` and `rules` disagree with what the gate
   does.** I saw this by running the real `main` on the simulated clock, just after the step.
   - Make any attempt, set the clock back 50 s, and talk before the greeting twice. The caller gets 421
     for 120 points. `explain` of its address should agree, and so should its next greeting. Instead
     `explain` says "not shut out now" and "0  in all", the greeting is 220, and RCPT gets 421 again.
     `pardon` then clears 120 points.
   - Give `block --from far.test --for 10s`, make an attempt 11 s later, and set the clock back 50 s.
     NOTES.md says that the rule is in force again, and `rules` lists it. But its mail isn't blocked,
     and `revoke 1` says that it isn't in force. After a step of two minutes, it does block.

### Gaps, for the owner to decide
README.md or NOTES.md gives the first two. The three about the clock were on the simulated one.
- **A huge `--score-limit` lets one guesser wear the disk.** 8,000 long wrong addresses, on one
  connection, made the gate write 10 GB in 40 s. Another caller was still answered within 10 ms.
- **A clock that's set back and then put right ends a wait early.** A stranger retried while the clock
  was an hour behind, and got 250 as soon as it was right, seconds after its first attempt.
- **A clock that's far ahead for a minute erases records for good.** After a minute at a year ahead, the
  open wait, the known sender, the refusals and a `block --for 30d` were all gone.
- **A sender who gets through while the clock is ahead stays known for that much longer.** With a clock
  that had been ten years ahead, it came straight in after a year of silence.
- **A message whose first line begins with a space adds to the gate's own `Received` header,** as in
  ` from trusted.test ([10.0.0.1])`. The `Envelope-To` lines aren't affected.

### What I tried that was right
- A caller at `::1`, and IPv4 callers on an IPv6 socket: waits, `Received`, `explain`, a pardon, and
  nested ranges in both spellings.
- The order of system calls. A wait, a rule, a message and its folder are each synced before the reply.
- Data, spool and list reached through links, and data and spool inside each other or in one folder.
  The spool replaced while in use took mail. Data removed or replaced while in use, and a message over
  the limit on a file's size, got 451. A link as spool/new or spool/tmp stopped the gate from starting.
- 30 messages of 50 MB at once, with a dot on every line, were all whole, in 19 MB of memory. Nothing was
  lost of 200 pipelined messages on a half-closed connection, or of 600 orders given 100 at a time.
- Real timeouts: five minutes of silence between commands, within one and within a message, and a
  message that took over six minutes. Early talkers who hung up or reset were still scored.
- Times of up to 11,000 years, through a tidying up and a restart. Lists with a byte order mark, CR LF or
  bad lines. Commands of 2,048 and 2,049 bytes, and the edges of `SIZE=`.

I didn't try a real power failure, or callers from two IPv6 networks.
