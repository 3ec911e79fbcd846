# Reviews

## 2027-01-06, after tagged addresses (cf7695b)

I found three small bugs. None loses mail, or lets anyone in without a wait. An address that ends in
`@` is in example.org, and ann@ and bob@ are mailboxes.

### Bugs, worst first
1. **`explain` denies a refusal that it has, if the recipient is written in quotes.** A stranger sends
   `RCPT TO:<"bob+hats"@example.org>`, and gets 451. Run `explain '"bob+hats"@example.org'`.
   - It should list that refusal. It's the address that the caller sent, and NOTES.md says that the
     recipient `"ann"@` is `ann@`.
   - It prints `No refusals are on record.`, and exits with 0. Asking without the quotes finds it. A
     quoted mailbox with no tag does the same.
2. **A repeated address is refused as the 101st recipient.** A sender who is known to ann names ann+0@
   to ann+99@, and then Ann+0@.
   - That should get 250. The ticket counts each *different* address toward the 100, and the same 101
     commands all get 250 when the repeat comes first.
   - It gets `452 4.5.3 Too many recipients`, though the message is then spooled for ann+0@. When the
     sender retries that recipient, as 452 asks, ann+0@ gets a second copy.
3. **A caller who is shut out gets no 421 if its message is full.** A known sender has 100 recipients
   accepted. On a second connection, the same IP address names four addresses in another domain, so
   its score is 100. On the first it then names bob@.
   - That should get 421. NOTES.md says that it can finish its message "unless it names another, which
     gets 421".
   - It gets 452, and its message is then accepted for the first 100.

### Known gaps, for the owner to decide
README.md or NOTES.md gives each of these, and I saw each happen.
- **Postmaster alone can earn every mailbox.** With two domains in the list, a stranger waited once for
  the three spellings of postmaster. It then came straight in for ann, and guessed 30 addresses for no
  points.
- **A block can stop working while `rules` still lists it.** After `block --to ann+work@`, that address
  left the list, and its mail got 250 as ann's. Even while it's listed and blocked, ann+work+x@ gets in
  as ann's.
- **Some tags can still shut an honest shop out.** Ten such as `ann+1.@`, which have only a tag's
  characters, got 550, and the next real mailbox got 421.
- **So can ten stale addresses,** for a mailing list that's let in by `allow --from` alone.
- **Floods.** 50 addresses erased another network's refusal in 23 s. About 10,000 addresses filled the
  waits in 131 s, and kept out a new stranger. About 820 held all 6,586 connections, and the 421s that
  others then got weren't on record.
- **A second gate on the same spool** made a message that was arriving at the first get 451.

### What I tried that was right
- 47 odd recipients on this build and the one before tags: quotes, escapes, dots, routes, listed
  addresses with a `+`, and 254 and 255 bytes. Then 30,000 random ones, with no panic and no unsafe tag
  in the spool.
- The earlier build's data: its waits, known senders and rules counted under tags, and its refusals read
  the same.
- Changing the tag before the delay, inside the window and after it, and after `--remember`. Three tags
  were still one recipient, no tag got round its mailbox's block, and fading scores added up.
- 16 callers at once, with nine kills or shutdowns while busy. All 13,970 accepted messages were whole
  and had their tags, and all 3,029 references from the last of those runs were found.
- A data file cut short, a second gate on the same data or socket, and spool/new removed while in use.
  Each was refused.
- Messages with false endings and forged headers, odd senders, odd options for rules, and
  `explain --last 10000` with an answer of 116 MB, which held the gate up for about a second.

I didn't try IPv6 callers, a clock that's set back, a power failure or a huge `--score-limit`.
