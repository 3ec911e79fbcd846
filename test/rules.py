#!/usr/bin/env python3
"""Drives the built gate while the operator allows, blocks and pardons callers in several networks,
and then with as many rules as it takes."""
import concurrent.futures
import json
import re
import socket
import statistics
import time

from helpers.gate import (ANN, BOB, DELAY, GONE, attempt, call, code, codes, deliver, explain, failure,
                          is_shut_out, kill, name, reference, run, running_gate, score, spooled_for)

BIG, JUNK, PAT = "a@big.test", "x@junk.test", "pat@shop.test"
LONG_DOMAIN = ".".join(["x" * 61] * 4) + ".test"
LONG_MAILBOX, LONG_NOTE = f"a@{LONG_DOMAIN}", '"' * 200


def replies(address, sender, recipients):
    with call(address, sender) as client:
        return [name(client, recipient) for recipient in recipients]


def rule_numbers(text):
    return [int(number) for number in re.findall(r"^ *(\d+) (?:allow|block) ", text, re.MULTILINE)]


def blocker(reply):
    """Returns the number of the rule that explains a reply, which has to be a block's."""
    assert re.fullmatch(r"550 5\.7\.1 Refused by local policy \(ref \w+\)", reply), reply
    [number] = rule_numbers(explain(reference(reply)))
    return number


def blockers(address, sender, recipients):
    return [blocker(reply) for reply in replies(address, sender, recipients)]


def check_allowed_provider():
    assert attempt("127.20.1.1", BIG, [ANN]) == [451]
    line = run("allow", "--ip", "127.20.0.0/16", "--note", "Big Mail")
    assert line == "1 allow ip=127.20.0.0/16 note=Big Mail\n"
    with call("127.20.2.1", BIG) as client:
        assert codes(client, [ANN]) == [250]
        stale = [name(client, recipient) for recipient in GONE]
        assert all(reply.startswith("550 5.1.1") for reply in stale)
        assert spooled_for(deliver(client)) == [ANN]
    assert score("127.20.2.1") == 0 and line in explain(reference(stale[-1]))
    assert attempt("127.20.2.1", BIG, ["cy@else.test"]) == [550]
    assert score("127.20.2.1") == 25


def check_blocked_domain():
    assert run("block", "--from", "JUNK.test") == "2 block from=junk.test\n"
    assert blockers("127.20.3.1", JUNK, [ANN, GONE[0]]) == [2, 2]
    assert score("127.20.3.1") == 0
    assert attempt("127.20.3.1", JUNK, ["postmaster"]) == [250]
    assert attempt("127.21.0.1", JUNK, ["postmaster"]) == [451]
    for sender in ["x@mail.junk.test", ""]:
        assert attempt("127.21.0.1", sender, [ANN]) == [451]


def check_narrower_rules():
    assert rule_numbers(run("allow", "--ip", "127.20.3.0/24", "--from", "junk.test")) == [3]
    assert run("block", "--ip", "127.20.3.9") == "4 block ip=127.20.3.9\n"
    assert attempt("127.20.3.1", JUNK, [ANN]) == [250]
    assert blockers("127.20.4.1", JUNK, [ANN]) == [2]
    assert blockers("127.20.3.9", JUNK, [ANN]) == [4]
    assert rule_numbers(run("block", "--ip", "127.20.3.0/24", "--from", "junk.test")) == [5]
    assert blockers("127.20.3.1", JUNK, [ANN]) == [5]


def check_lapsing_rule():
    with call("127.22.0.1", "code@bank.test") as client:
        assert run("allow", "--to", BOB, "--for", "3s").startswith(f"6 allow to={BOB} until=")
        assert codes(client, [BOB, ANN, GONE[0]]) == [250, 451, 550]
    assert score("127.22.0.1") == 10
    time.sleep(4)
    assert rule_numbers(run("rules")) == [1, 2, 3, 4, 5]
    [reply] = replies("127.22.0.1", "code@bank.test", [BOB])
    assert code(reply) == 451 and "a wait began" in explain(reference(reply))


def block_by_mistake():
    assert attempt("127.23.0.1", PAT, [ANN]) == [451]
    assert rule_numbers(run("block", "--ip", "127.23.0.0/24", "--note", "by mistake")) == [7]


def check_revoking():
    time.sleep(DELAY)
    [reply] = replies("127.23.0.1", PAT, [ANN])
    assert blocker(reply) == 7
    run("revoke", "7")
    assert attempt("127.23.0.1", PAT, [ANN]) == [250]
    assert "7 block ip=127.23.0.0/24 note=by mistake\n" in explain(reference(reply))


def check_open_connection():
    with call("127.23.0.1", PAT) as client:
        assert codes(client, [ANN]) == [250]
        assert rule_numbers(run("block", "--from", "shop.test")) == [8]
        assert blocker(name(client, BOB)) == 8
        assert spooled_for(deliver(client)) == [ANN]
        assert client.mail(PAT)[0] == 250
        assert blocker(name(client, ANN)) == 8


def check_pardon():
    relayed = replies("127.20.5.1", BIG, [f"r{n}@else.test" for n in range(1, 6)])
    assert [code(reply) for reply in relayed] == [550] * 4 + [421]
    assert is_shut_out("127.20.5.1")
    assert run("pardon", "127.20.5.1") == "Cleared 100 points.\n"
    assert attempt("127.20.5.1", BIG, [ANN]) == [250]
    assert " 100  tried to relay to another domain (4 times)" in explain(reference(relayed[-1]))


def check_bad_orders():
    for order in ["allow", "allow --ip 127.20.0.1/16", "allow --to gone1@example.org",
                  "block --to Postmaster@example.org", "block --from a.test --for 0s", "revoke 7"]:
        failure(*order.split())
    assert rule_numbers(run("rules")) == [1, 2, 3, 4, 5, 8]
    assert run("block", "--ip", "2001:DB8::/32") == "9 block ip=2001:db8::/32\n"
    assert rule_numbers(explain("2001:db8::1")) == [9]


def add_quickly(draft):
    """Does what `allow` and `block` do, without starting a process."""
    with socket.socket(socket.AF_UNIX) as gate:
        gate.connect("frontdoor.sock")
        gate.sendall(json.dumps({"change": {"add_rule": draft}}).encode() + b"\n")
        assert gate.makefile().readline().strip().isdigit()


def fill_with_rules():
    """The rules are of the greatest length, and all match one call. The last outranks the blocks."""
    for n in range(9_999):
        effect, span = ("block", "127.24.0.0/24") if n % 2 else ("allow", "127.24.0.0/16")
        add_quickly({"effect": effect, "ip": span, "from": LONG_DOMAIN, "to": LONG_MAILBOX,
                     "note": LONG_NOTE})
    line = run("allow", "--ip", "127.24.0.1", "--from", LONG_DOMAIN, "--to", LONG_MAILBOX,
               "--for", "300000000h", "--note", LONG_NOTE)
    assert line.startswith("10000 allow") and line.endswith(f"note={LONG_NOTE}\n")


def seconds_for_a_recipient(address, sender, recipient, expected):
    times = []
    with call(address, sender) as client:
        for _ in range(51):
            start = time.monotonic()
            assert code(name(client, recipient)) == expected
            times.append(time.monotonic() - start)
    return statistics.median(times)


def check_full_rulebook():
    sender = f"x@{LONG_DOMAIN}"
    assert "10,000 rules are in force" in failure("block", "--from", "one-more.test").stderr
    assert rule_numbers(run("rules")) == list(range(1, 10_001))

    # Relaying is refused without a look at the rules, so it shows what this machine needs.
    unruled = seconds_for_a_recipient("127.25.0.1", sender, "cy@else.test", 550)
    for address, expected in [("127.24.0.1", 250), ("127.24.0.2", 550)]:
        assert seconds_for_a_recipient(address, sender, LONG_MAILBOX, expected) < 5 * unruled + 0.003

    def be_blocked(_):
        assert attempt("127.24.0.2", sender, [LONG_MAILBOX] * 200) == [550] * 200

    with concurrent.futures.ThreadPoolExecutor(50) as pool:
        list(pool.map(be_blocked, range(50)))
    listing = explain("127.24.0.2", "--last", "10000")
    assert rule_numbers(listing) == list(range(1, 10_000)) + [2] * 10_000

    run("revoke", "10000")
    assert blockers("127.24.0.1", sender, [LONG_MAILBOX]) == [2]
    assert rule_numbers(run("block", "--from", "one-more.test")) == [10_001]


with running_gate([ANN, BOB], ending=kill):
    check_allowed_provider()
    check_blocked_domain()
    check_narrower_rules()
    check_lapsing_rule()
    block_by_mistake()
with running_gate([ANN, BOB], ending=kill):
    check_revoking()
    check_open_connection()
    check_pardon()
    check_bad_orders()
with running_gate([LONG_MAILBOX], "--data", "full", ending=kill):
    fill_with_rules()
with running_gate([LONG_MAILBOX], "--data", "full", ending=kill):
    check_full_rulebook()
