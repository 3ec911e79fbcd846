# Greylisting Front Door

This is an SMTP gate for a mail administrator who wants less junk without reading anyone's mail. It
asks a stranger to try again in five minutes, which proper mail systems do and much junk doesn't, and
it remembers those who come back. That is called greylisting. It also scores bad manners, and shuts a
caller out until a high score has faded. Accepted mail goes to a spool folder. The operator can ask why
anything was refused, and can allow, block or pardon callers.

## Running it

Build the gate, and start it with one mailbox. This example shortens the wait to 30 seconds.

```sh
stet build && cp tmp/main tmp/frontdoor
echo ann@example.org > tmp/mailboxes
tmp/frontdoor serve --listen 127.0.0.1:2525 --hostname mx.example.org --mailboxes tmp/mailboxes --delay 30s
```

The first time, it warns that it has no data yet and no backup. It's ready when it prints
`listening on 127.0.0.1:2525`, and it runs until you press Ctrl-C. In another terminal, in the same
folder, send it some mail as a stranger:

```sh
cat > tmp/send.py <<'EOF'
import smtplib
with smtplib.SMTP("127.0.0.1", 2525, "far.test") as gate:
    try:
        gate.sendmail("bo@far.test", "ann@example.org", "Subject: Hi\n\nHello, Ann.")
        print("Accepted")
    except smtplib.SMTPRecipientsRefused as refusal:
        code, text = refusal.recipients["ann@example.org"]
        print(code, text.decode())
EOF
python3 tmp/send.py
```

The gate refuses it for now. Your times and reference will differ.

    451 4.7.1 Greylisted, please try again from 2027-01-06T06:12:34.512Z (ref 0657f7a3c1e2409b52d6e0a4c7f1835d)

Ask the gate why:

```sh
tmp/frontdoor explain bo@far.test
```

    Refusal 0657f7a3c1e2409b52d6e0a4c7f1835d at 2027-01-06T06:12:04.512Z
      Caller:    127.0.0.1, calling itself far.test
      Sender:    <bo@far.test>
      Recipient: <ann@example.org>
      Reply:     451 4.7.1 Greylisted, please try again from 2027-01-06T06:12:34.512Z
      Why:       This sender and recipient weren't known from 127.0.0.0/24, so a wait began.
                 A retry from 127.0.0.0/24 gets through from 2027-01-06T06:12:34.512Z to 2027-01-08T06:12:04.512Z.

After 30 seconds, run `python3 tmp/send.py` again. It prints `Accepted`, and the message is in spool/new.

| Option of `serve` | Default | What it sets |
|-|-|-|
| `--listen` | required | Where callers connect |
| `--hostname` | required | The gate's own name |
| `--mailboxes` | required | A file with an address on each line, and `#` before a comment line. It's read at the start |
| `--data`, `--spool` | `data`, `spool` | The folders for the gate's records and for accepted mail |
| `--socket` | `frontdoor.sock` | The operator's socket, which has to be outside those folders |
| `--delay`, `--window` | `5m`, `48h` | When a retry gets through, counted from the first attempt |
| `--remember` | `840h` (35 days) | How long a caller stays known after it last got through. It can't be shorter than `--window` |
| `--pause` | `2s` | How long the gate listens for early talk before its greeting |
| `--score-limit`, `--fade` | `100`, `24h` | The score that shuts a caller out, and how long an offence takes to fade |
| `--max-size` | `52428800` | The largest message, in bytes |

There's no TLS and no sign-in. The gate has to see its callers' own addresses, so don't put a proxy
in front of it.

## Who gets in

A stranger is a combination of network, sender and recipient that the gate doesn't know. A network is
an IPv4 /24 or an IPv6 /48, so a provider that retries from further away starts a new wait. Once a
combination has got through, it's known, and comes straight in. A sender who is known to three
recipients, from one network, comes straight in for every mailbox. Bounces have no sender, so they wait
for each recipient, and never earn every mailbox.

Each IPv4 address or IPv6 /64 has a score, which these offences add to. A caller whose score is at or
over the limit is shut out, and gets 421.

| Offence | Points |
|-|-:|
| Talking before the greeting | 60 |
| Giving the gate's own name in HELO | 30 |
| Trying to relay to another domain | 25 |
| Sending MAIL before HELO | 20 |
| Guessing at an address | 10 |
| Sending something that isn't a command | 10 |

Each offence fades in a straight line to nothing, and its points are rounded up as it does. Retrying
early costs no points, and nor do harmless commands, such as HELP and STARTTLS.

Every real mailing list has stale addresses. So a wrong address in one of our domains costs no points
while the sender's domain is known from the caller's network, which means that some sender at that
domain is known from there to a mailbox other than postmaster. The address still gets 550, and
`explain` says why it cost nothing. Being excused skips no wait, keeps nobody known for longer, and
takes away no earlier points.

The gate can't tell an honest list from a guesser by the addresses alone, so there are two limits,
unless the operator gives a rule:

- A list that has never got through is still scored, and ten stale addresses can shut it out.
- A sender who has got through can guess freely, as can anyone in its network who uses its domain.

## Tagged addresses

Mail for ann+shoes@example.org is ann's, unless that whole address is in the list, which makes it a
mailbox of its own. The tag is what lies between the first `+` and the `@`. It may be empty, and holds
only letters, digits and `.`, `_`, `-`, `+` or `=`. An address with anything else there has no tag, and
nor has one with no domain, or one that needs quotes, as `ann+..@` does.

A tagged address shares its mailbox's waits, known senders and rules, and the mailbox is just one of a
sender's three recipients. Each different address counts toward a message's 100 recipients, and a
repeat doesn't. Senders and wrong addresses are compared whole.

## The operator

`explain` asks the running gate, as its own user or root. It takes the gate's `--socket`, and
`--last N` to list other than ten refusals.

| `explain` and | Prints |
|-|-|
| the reference that ends a refusal, as in `(ref 0657…)` | that refusal, with the facts as they were then |
| a mail address, with or without angle brackets, or `'<>'` for bounces | the latest refusals with that sender or recipient. For a mailbox, that includes its tagged mail |
| an IP address | its score now, reason by reason, the rules in force whose range holds it, its own latest refusals, and those of the rest of its network |
| nothing | the latest refusals |

Any spelling that the gate reads as an address finds what that address does, so `'"bob"@example.org'`
and `@relay.test:bob@example.org` both find bob's refusals. A sender's quotes are part of its address,
so one that has them is found only with them. Each refusal is listed once, newest first.

A refusal is kept for 30 days, if there's room.

A malformed address is recorded whole, and without parameters. It's found as it was written, and by the
plain address inside any extra brackets, so `bo@far.test` finds `<<bo@far.test>>` and
`<Bo <bo@far.test>>`.

**Where its end is in doubt,** an address runs from the first `<` to the last `>` before the parameters,
so a name before the first `<` is left out. Without both brackets it's one word. The parameters begin at
the first `NAME=` that starts a word or follows a `>`, unless that runs on into the first `@`, as in
`prvs=1=bo@far.test`. Brackets and spaces inside quotes don't count. There's no doubt if the gate could
read the address, and refused only what followed.

## Allowing, blocking and pardoning

These reach the running gate as `explain` does. A change is on disk before its command succeeds, and
applies from the next RCPT, even on an open connection. Recipients already accepted still get the
message.

    tmp/frontdoor allow --ip 192.0.2.0/24 --from bank.test --note "sign-in codes"

    1 allow ip=192.0.2.0/24 from=bank.test note=sign-in codes

| Command | What it does |
|-|-|
| `allow`, `block` | Adds a rule, and prints its line. Numbers are never reused, and 10,000 rules may be in force |
| `rules` | Prints the lines of the rules in force |
| `revoke NUMBER` | Removes that rule |
| `pardon IP` | Clears that caller's score, and prints how many points went. Its refusals stay on record |

A rule needs at least one of the first three options, and matches when all of those that it has hold.

| Option | What it takes |
|-|-|
| `--ip` | The caller's IPv4 or IPv6 address, or a range with no host bits set |
| `--from` | The sender's domain, in any case. A subdomain is another domain |
| `--to` | One of our mailboxes, with no tag. The rule covers all of its tags |
| `--for` | How long until the rule lapses, such as `15m` |
| `--note` | One printable line of up to 200 bytes, which callers never see |

Rules cover our mailboxes and wrong addresses in our domains. Other offences cost what they did, and
a caller who is shut out still gets 421.

- **A block** gets `550 5.7.1 Refused by local policy`, whether or not the mailbox exists, and even for
  a known sender. It costs no points, and changes no wait. It never matches postmaster, so that people
  can complain.
- **Only a narrower allow lifts a block,** whichever came first. That's one with each of the block's
  conditions, with the same or a smaller range, and either a smaller range or a further condition.
- **An allow** lets mail for a mailbox straight in. That makes nobody known and touches no wait, unless
  it would have got through without any allow.
- **A wrong address** still gets 550, and costs no points if a matching allow has `--ip`. Senders can be
  forged, so other allows excuse nothing. A new list that's let in by `--from` alone never becomes
  known, so its stale addresses can shut it out. Give it `--ip` too.

`explain` gives the line of the lowest-numbered rule that blocked or excused a recipient, even after
that rule has gone.

## The spool

Each message is a file, `new/ID.eml`, which appears whole and is on disk before the sender is told
250. It has `Return-Path`, an `Envelope-To` for each accepted recipient and `Received`, and then the
message, byte for byte. Deliver by the `Envelope-To` lines above the first `Received`, and remove
them, since they show blind copies. Each is in lower case and keeps its tag, so a mailbox may have
several. Only the gate's user can read the files, and removing them is the reader's job.
Nothing limits the spool's size. Give each gate a spool of its own, since one that
starts up removes the messages that are still arriving, and their senders have to try again.

## Limits

- **An address that isn't printable ASCII, or has over 254 bytes, isn't recorded** unless there's a plain
  one inside its extra brackets, as in `<Zoë <zoe@odd.test>>`. That one is then recorded in its place.
  Otherwise the refusal is found by its reference, its IP address or the mail's other address.
- **A clock that's set back and put right can end a wait early.** A retry while the clock is behind
  begins the wait again, and the delay has passed as soon as the clock is right.
- **A clock that's far ahead erases records and timed rules** for good, since they seem to have expired.
  A sender who gets through then stays known for that much longer.
- **A message whose first line begins with a space adds to the gate's own `Received` header.** The
  `Envelope-To` lines aren't affected.

### Floods

A flood from many addresses can use up the gate's room, but it gets nobody in without a wait or
an allow.

- **Waits.** 10,000 addresses in 250 networks can fill them, and keep out every new stranger with 451
  until those waits expire. 300 /64s can do that to their own /48. Those who are already waiting,
  known or allowed still get through.
- **A small memory.** Each first attempt begins a wait, and no wait is dropped to make room. So a flood
  of first attempts can fill a small memory with waits, and keep strangers out until those expire. With
  256 MB, that has been done from 200 networks.
- **The logbook.** Harmless commands and blocked recipients cost no points, and a full logbook loses
  its oldest refusal. So 50 addresses in 50 networks can erase every earlier refusal in half a minute,
  and fewer can if memory is short. No mail is lost, and nobody is kept out.
- **Connections.** A caller may stay connected, with a NOOP every five minutes. With 20,000 file
  descriptors there are about 6,600 places, and some 820 addresses can hold them all. Everyone else
  then gets a 421, which isn't recorded.

### Memory

Give the gate at least 256 MB. Its limit is `STET_MEMORY`, as in `STET_MEMORY=1G`, or else its
container's or its machine's.

Refusals get what the other records leave of half the limit, and never less than a 32nd of it. Beyond
that the oldest go, before their 30 days are up. Each counts as 250 bytes, plus its HELO name and any
rule's line, plus 50 bytes and twice the length of each address that it's found by. So 256 MB holds
some 250,000 ordinary refusals, or 80,000 with the longest name, sender and recipient. Starting
the gate with a lower limit removes those that no longer fit.

The other records don't make way. They can have 70% of the limit, and not far beyond that nothing new
is saved, so that strangers get `451 4.3.0 Local error` until some expire. These sizes were measured by
hand, with a short mailbox:

| Record | Most that are kept | Each, with ordinary addresses | With the longest |
|-|-:|-:|-:|
| Wait | 600,000 | 0.35 KB | 0.65 KB |
| Known combination | 500,000 | 0.4 KB | 1.4 KB |
| Score | 500,000 | 0.5 KB, for one guess | 3.8 KB, for ten |
| Rule | 10,000 | under 1 KB | 1.2 KB |

So with every table full they need about 700 MB, which takes a limit of 1 GB. With the longest
addresses it's 3 GB, which takes a limit of 4.5 GB, and more if callers go on guessing as their scores
fade. `explain` needs memory for its answer too, and fails if `--last` asks for more than there is.

## What's proved

`stet prove` proves the gate's decisions for any state, options, addresses and times. The proofs take
the store's word for its tables. They don't cover the conversation or the operator's commands, which
call those decisions. Where they speak of waiting, being known or rules, a tagged recipient is its
mailbox.

### The main promises

The first four hold over any history of attempts, offences, refusals, rules, pardons and tidying up,
while the options and the list of mailboxes stay the same. They're in src/promises.stet.

1. **A stranger who retries gets through.** Once it has been told to wait, a retry inside the window is
   accepted, from any address in its network and under any tag, however many early ones were refused. The
   exceptions are a caller who is shut out, a block that holds, and a clock that's set back in between.
   The promise ends with the first retry that gets through.
2. **Nobody skips the wait.** A network and sender who are known to nobody, and have no wait open, get
   nothing through until the delay has passed. The exceptions are an allow that matches at that moment,
   and a clock that's set back.
3. **A block holds.** Until it's revoked or has lapsed, it keeps out the mail that it matches, unless a
   narrower allow matches too.
4. **A caller who behaves gains no points,** whatever its neighbours do. If it had no record, it's never
   shut out.
5. **A score adds up, and fades.** Its reasons come to exactly its total. Once their dates have come,
   the same offences never score more, and they score nothing after the fade time.
6. **Mail is accepted only for our mailboxes.** An address reaches one exactly when it's in the list,
   either whole or without its tag.
7. **A message is decoded unchanged.** One that's read to its closing dot comes out byte for byte,
   however it was split, and nothing after that dot is taken as part of it.

### In more detail

**Who gets in.** A recipient is accepted exactly when its mailbox is in the list, the caller isn't shut
out, no block holds, and one of these is so:

- An allow matches.
- This is a retry inside the window.
- The network, sender and recipient are known.
- The network and sender are known to three recipients, and it isn't a bounce.

The spool takes no other recipient. An accepted one keeps its tag, in lower case, and no tag is `.` or
`..`, or has a slash. A message gets its ID, which the 250 quotes, only after the step that moves its
file has succeeded.

**Waits.** If none of those four is so, such a caller is given the times of a wait that's on record,
unless there's no room for one. A new wait counts from now, and an open one is never moved. Only getting
through makes anyone known. Two addresses share a network exactly when they're in one IPv4 /24 or IPv6
/48.

**Scores.** An offence adds its full points to its own caller's score and nobody else's, unless it
repeats a wrong address that still counts, or the caller is shut out. It then fades in a straight line,
rounded up. An attempt for a real mailbox changes no score. A caller who is shut out is refused for its
conduct, whichever recipient is judged. A pardon clears one caller's score, changes nothing else, and
counts what that score was. Two addresses share a score exactly when they're one IPv4 address or in one
IPv6 /64.

**Stale addresses.** A wrong address is excused exactly when it's in one of our domains, the caller isn't
shut out or blocked, and either a matching allow has `--ip` or the sender's domain is known from the
caller's network. It's refused, and changes no score, no wait and nobody's time among the known.

Say that a list has got through, with no allow, to a mailbox other than postmaster, and that nobody else
calls. Until `--remember` has passed, its stale addresses change no score, whichever sender at its domain
and server in its network names them. It then gets through to that mailbox again, unless its earlier
points shut it out or a block holds.

**Blocks.** A caller who isn't shut out is blocked exactly when the recipient is a mailbox or in one of
our domains, isn't postmaster, and a block matches with no narrower allow that does. The rules' numbers
make no difference to that. Being blocked changes no score, no wait and nobody's time among the known. A
refusal that a block or an allow decided has the line of the lowest-numbered such rule.

**Allows.** Getting in only by an allow changes no wait and nobody's time among the known. So a network
and sender who are known to nobody, and have no wait on record, earn nothing by allows. Until they're told
to wait, they get in only while an allow matches. Mail that would have got through without any allow
counts as it does with no rules.

**Keeping rules.** The rulebook gives a new rule the next number, and refuses it exactly when it's full.
That count never goes back. Adding, revoking and tidying up remove no other rule that's in force.

**Room.** A caller who holds less than its share of waits has room for another, until its network or the
gate reaches a ceiling. NOTES.md has the sizes. An attempt makes nobody forgotten while there's room. A
new refusal goes in the logbook, and pushes out another caller's only if their network is at its ceiling,
or the whole logbook is full or over its share of memory.

That share is at least a 32nd of the limit, and at least what the other records leave of half. While they
take up to 70%, they and that share come to under three quarters, which is where the store stops saving.

**Tidying up.** It never removes an open wait, someone who's still known, or an offence that hasn't
faded. It removes a refusal from the last 30 days only if the logbook is over its share of memory.

## What's only tested

`stet test --scripts` runs these tests. Those in src/scenes/ run the whole server on a simulated network,
disk and clock, and the scripts in test/ drive the built gate with a real client from many addresses.

- **The conversation** gives the decisions the right options, addresses and clock. The running server is
  compared with a plain model of the greylist, across restarts. A malformed recipient, or a new one after
  a message's 100th, is refused before it's judged, and a repeat takes no room in a full message.
- **Commands and the list of mailboxes are read correctly.** Any sender that the standard allows is
  taken, apart from those that NOTES.md rules out, and a mailbox is the same in quotes.
- **Offences** other than a wrong address are noticed. Each costs the points in the table, and is listed
  and printed under the right reason. The conversation adds none for a block or an excused address.
- **A message reaches the spool.** Reading doesn't stop before its closing dot, and its bytes and its
  `Envelope-To` lines go to a file that's in spool/new, and on disk, before the 250.
- **Accepted mail, waits and rules survive** crashes, disk faults, and callers and operators who race.
- **Each refusal is recorded, and `explain` finds it** by any spelling of its addresses, even malformed
  ones. What `explain` says is tested too.
- **The operator's commands** make the change that was asked for, and a bad one fails and changes
  nothing. Other users can't give them. Rules are listed, their lines are written as shown, and lapsed
  ones take no room.
- **The greeting, RCPT and the operator's commands agree** when the clock is set back.
- **Tidying up** removes the records that have expired.
- **A /24 can't reach its ceiling,** so a stranger gets through, and a refusal is kept, when its 255
  neighbours flood the gate. The limits for the whole gate are tested only at small sizes.
- **The logbook measures the memory, and keeps to its share,** so a stranger gets through after a flood of
  refusals that would have filled it. slow/memory.py tries that with 256 MB. Run it from an empty folder,
  with the gate's path in `PROGRAM` and a free port in `PORT`.
- **Decisions stay quick** when a network has 20,000 known combinations, or there are 10,000 rules.

Measured by hand, the gate took 5 s to start with 600,000 waits and 500,000 refusals on record, and 3 s
with 500,000 known combinations. A recipient took 0.2 to 0.4 ms with 10,000 rules, and 1.5 ms at worst,
when an allow and a block matched at every IPv6 prefix length.
