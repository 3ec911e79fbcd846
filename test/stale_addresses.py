#!/usr/bin/env python3
"""Drives the built gate as mailing lists and guessers in several networks, and then with a network
that has all of its known combinations."""
import concurrent.futures
import os
import time

from helpers.gate import (ANN, BOB, DELAY, GONE, attempt, call, code, codes, deliver, explain,
                          get_through, is_shut_out, name, reference, running_gate, score, shut_down,
                          spooled_for)

NEWS = "news@list.test"
STAFF = [f"user{n}@example.org" for n in range(100)]


def check_known_list():
    get_through("127.3.0.1", NEWS, [ANN])
    with call("127.3.0.1", NEWS) as client:
        assert codes(client, [ANN] + GONE) == [250] + [550] * 30
        assert spooled_for(deliver(client)) == [ANN]
    assert len(os.listdir("spool/new")) == 1
    assert score("127.3.0.1") == 0


def check_sender_for_each_recipient():
    for n, recipient in enumerate(GONE, 1):
        with call("127.3.0.2", f"b-{n}@LIST.test") as client:
            reply = name(client, recipient)
            assert code(reply) == 550
    assert score("127.3.0.2") == 0
    assert "cost no points, since list.test is known from 127.3.0.0/24" in explain(reference(reply))
    assert attempt("127.3.0.2", "b-1@LIST.test", [BOB]) == [451]


def check_guessers():
    for address, sender in [
            ("127.3.1.1", NEWS), ("127.3.0.3", "news@mail.list.test"), ("127.3.0.4", "")]:
        assert attempt(address, sender, GONE[:11]) == [550] * 10 + [421]
    assert is_shut_out("127.3.0.3")


def check_relaying():
    assert attempt("127.3.0.5", NEWS, ["cy@else.test"]) == [550]
    assert score("127.3.0.5") == 25


def check_postmaster():
    get_through("127.4.0.1", "x@spam.test", ["postmaster", "Postmaster@example.org"])
    assert attempt("127.4.0.1", "x@spam.test", [GONE[0]]) == [550]
    assert score("127.4.0.1") == 10


def check_newcomer():
    assert attempt("127.5.0.1", "pat@new.test", [ANN, GONE[0]]) == [451, 550]
    assert score("127.5.0.1") == 10
    time.sleep(DELAY)
    assert attempt("127.5.0.1", "pat@new.test", [ANN, GONE[1]]) == [250, 550]
    assert ".\n  10  guessed at an address (1 time)\n  10  in all" in explain("127.5.0.1")


def check_full_network():
    """200 senders of the greatest length get through to 100 mailboxes each."""
    domain = ".".join(["x" * 60] * 4) + ".test"
    get_through("127.6.0.1", NEWS, [ANN])
    with concurrent.futures.ThreadPoolExecutor(50) as pool:
        def mail_the_staff(n):
            address, sender = f"127.6.0.{n + 2}", f"b-{n:03}@{domain}"
            get_through(address, sender, STAFF[:3])
            assert attempt(address, sender, STAFF) == [250] * 100

        list(pool.map(mail_the_staff, range(200)))

    stale = [f"gone{n}@example.org" for n in range(300)]
    assert attempt("127.6.0.250", f"other@{domain}", stale) == [550] * 300
    assert score("127.6.0.250") == 0

    # The network's oldest made way for the last of them.
    assert attempt("127.6.0.1", NEWS, GONE[:11]) == [550] * 10 + [421]


with running_gate([ANN, BOB], ending=shut_down):
    check_known_list()
with running_gate([ANN, BOB], ending=shut_down):
    check_sender_for_each_recipient()
    check_guessers()
    check_relaying()
    check_postmaster()
    check_newcomer()
with running_gate([ANN] + STAFF, ending=shut_down):
    check_full_network()
