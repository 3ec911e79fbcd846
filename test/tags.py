#!/usr/bin/env python3
"""Drives the built gate with tagged addresses from several networks, and then with a message that
has as many of the longest tags as it may."""
import time

from helpers.gate import (NO_REFUSALS, call, codes, deliver, explain, full, kill, name, reference,
                          running_gate, score, spooled_for)

LONG_DELAY = 3  # A second tag has to be tried before the wait is over.
MAX_SIZE = 100
OPTIONS = ["--max-size", str(MAX_SIZE)]
PAT = "pat@store.test"


def check_delivery(client, recipients):
    assert spooled_for(deliver(client)) == list(map(full, recipients))


def check_shared_wait():
    with call("127.30.0.1", PAT) as client:
        shoes, hats = name(client, "ann+shoes@"), name(client, "ann+hats@")
    assert shoes.startswith("451 4.7.1 Greylisted") and shoes.split("(")[0] == hats.split("(")[0]
    assert score("127.30.0.1") == 0
    time.sleep(LONG_DELAY)
    with call("127.30.0.2", PAT) as client:
        assert codes(client, ["ann+shoes@"]) == [250]
        check_delivery(client, ["ann+shoes@"])


def check_known_sender():
    with call("127.30.0.2", PAT) as client:
        assert codes(client, ["Ann+Hats@", '"ann+hats"@', "ann+a+b@", "ann+@", "ann@"]) == [250] * 5
        reply = name(client, "bob+hats@")
        assert reply.startswith("451")
        check_delivery(client, ["ann+hats@", "ann+a+b@", "ann+@", "ann@"])
    record = explain(reference(reply))
    assert "Recipient: <bob+hats@example.org>" in record
    assert explain("bob+hats@") == explain("bob@") == record
    assert explain("bob+shoes@") == NO_REFUSALS


def check_guesser():
    with call("127.31.0.1", "x@guess.test") as client:
        for recipient in ["gone1+a@", "gone1+b@", "+ann@", "ann+a/b@"]:
            assert name(client, recipient).startswith("550 5.1.1")
        assert score("127.31.0.1") == 40
        assert name(client, "ann+a@else.test").startswith("550 5.7.1 Relaying denied")
        assert score("127.31.0.1") == 65


def check_tagged_sender():
    with call("127.30.0.1", "pat+news@store.test") as client:
        assert codes(client, ["ann@"]) == [451]


def check_listed_addresses():
    with call("127.30.0.1", PAT) as client:
        assert codes(client, ["ann+socks@", "ann+work@"]) == [250, 451]
    with call("127.32.0.1", "y@buyer.test") as client:
        assert codes(client, ["sales+eu@", "sales+us@"]) == [451, 550]
    assert score("127.32.0.1") == 10


def check_most_and_longest_tags():
    longest = [f"ann+{n:0238}@" for n in range(101)]
    assert len(full(longest[0])) == 254
    with call("127.30.0.1", PAT) as client:
        assert codes(client, longest) == [250] * 100 + [452]
        check_delivery(client, longest[:100])
        assert client.mail(PAT)[0] == 250
        assert codes(client, longest[:100]) == [250] * 100
        assert client.data(b"x" * MAX_SIZE + b"\r\n")[0] == 552
    too_large, too_many = explain(longest[99]), explain(longest[100])
    assert too_large.count("Recipient: ") == 100 and "452 4.5.3" in too_many
    assert explain("ann@").startswith(f"{too_large}\n{too_many}")


with running_gate(["ann@", "bob@"], *OPTIONS, delay=LONG_DELAY, ending=kill):
    check_shared_wait()
    check_known_sender()
    check_guesser()
    check_tagged_sender()
with running_gate(["ann@", "bob@", "ann+work@", "sales+eu@"], *OPTIONS, delay=LONG_DELAY, ending=kill):
    check_listed_addresses()
    check_most_and_longest_tags()
