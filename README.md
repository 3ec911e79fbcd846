# Greylisting Front Door

An SMTP gate that cuts down junk without reading anyone's mail. It asks a stranger to try again in
five minutes, which proper mail systems do, and then remembers them. It scores bad manners, and
shuts a caller out until a high score has faded. Accepted mail goes to a spool folder, and the
operator can ask why anything was refused.

## Running it

    stet build && cp tmp/main tmp/frontdoor
    echo ann@example.org > tmp/mailboxes
    tmp/frontdoor serve --listen 127.0.0.1:2525 --hostname mx.example.org --mailboxes tmp/mailboxes

In another terminal, in the same folder, call as a stranger and then ask what happened:

    python3 -c 'import smtplib; smtplib.SMTP("127.0.0.1", 2525).sendmail("bo@far.test", "ann@example.org", "Hi")'
    tmp/frontdoor explain bo@far.test

    Refusal 0657f7a3c1e2409b52d6e0a4c7f1835d at 2027-01-06T06:12:04.512Z
      Caller:    127.0.0.1, calling itself [127.0.0.1]
      Sender:    <bo@far.test>
      Recipient: <ann@example.org>
      Reply:     451 4.7.1 Greylisted, please try again from 2027-01-06T06:17:04.512Z
      Why:       This sender and recipient weren't known from 127.0.0.0/24, so a wait began.
                 A retry from 127.0.0.0/24 gets through from 2027-01-06T06:17:04.512Z to 2027-01-08T06:12:04.512Z.

Five minutes later, the same call puts the message in spool/new.

| Option of `serve` | Default | What it sets |
|-|-|-|
| `--listen` | required | Where callers connect |
| `--hostname` | required | The gate's own name |
| `--mailboxes` | required | A file with an address on each line, and `#` before a comment line. It's read at the start |
| `--data`, `--spool` | `data`, `spool` | The folders for the gate's records and for accepted mail |
| `--socket` | `frontdoor.sock` | The operator's socket, which has to be outside those folders |
| `--delay`, `--window` | `5m`, `48h` | When a retry gets through, counted from the first attempt |
| `--remember` | `840h` (35 days) | How long a caller stays known after it last got through |
| `--pause` | `2s` | How long the gate listens for early talk before its greeting |
| `--score-limit`, `--fade` | `100`, `24h` | The score that shuts a caller out, and how long an offence takes to fade |
| `--max-size` | `52428800` | The largest message, in bytes |

There's no TLS and no sign-in. The gate has to see its callers' own addresses, so don't put a proxy
in front of it.

## Who gets in

A network, sender and recipient that got through once come straight in from then on. A sender who is
known to three recipients, from one network, comes straight in for every mailbox.

| Offence | Points |
|-|-:|
| Talking before the greeting | 60 |
| Giving the gate's own name in HELO | 30 |
| Trying to relay to another domain | 25 |
| Sending MAIL before HELO | 20 |
| Guessing at an address | 10 |
| Sending something that isn't a command | 10 |

Each offence fades in a straight line to nothing. Retrying early costs no points.

## The operator

`explain` asks the running gate, as its own user or root. It takes the gate's `--socket`, and
`--last N` to list other than ten refusals.

| `explain` and | Prints |
|-|-|
| the reference that ends a refusal, as in `(ref 0657…)` | that refusal, with the facts as they were then |
| a mail address | the latest refusals with that sender or recipient |
| an IP address | its score now, reason by reason, its own latest refusals, and those of the rest of its network |
| nothing | the latest refusals |

## The spool

Each message is a file, `new/ID.eml`, which appears whole and is on disk before the sender is told
250. It has `Return-Path`, an `Envelope-To` for each accepted recipient and `Received`, and then the
message, byte for byte. Deliver by the `Envelope-To` lines above the first `Received`, and remove
them, since they show blind copies. Only the gate's user can read the files, and removing them is
the reader's job.

## What's proved

- A recipient is accepted exactly when the caller's score is under the limit, the mailbox is in the
  list, and either the network, sender and recipient are familiar or this is a retry inside their
  window. Reading the list, finding an address's network and deciding who is familiar are only
  tested.
- An early retry never restarts or moves a wait, and nor does an attempt for anything else, unless
  the clock was set back to before it began. Tidying up never removes a wait that's still open.
  No wait ends more than the delay from now.
- An attempt makes a network, sender and recipient known only if it gets through.
- An attempt for a real mailbox never changes anyone's score.
- The reasons in any score add up to it exactly. Printing them is only tested.
- As time goes on, the same offences never score more, and they score nothing once the fade time
  has passed. Recording offences is only tested.
- A message gets its ID, which the 250 quotes, only after its file has been moved into the spool.

The rest is only tested: the SMTP conversation, that messages arrive unchanged, the explanations, the
quotas, callers who race, and that accepted mail and waits survive crashes and disk faults.
test/run.py drives the built gate with a real client from many addresses.

With 500,000 waits and 500,000 refusals on record, the gate took about 500 MB, and 4 s to start.
