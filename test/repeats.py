#!/usr/bin/env python3
"""Drives the built gate with recipients that are named again in a message that's full."""
from helpers.gate import (ANN, BOB, call, codes, deliver, get_through, kill, name, run, running_gate,
                          score, spooled_for)

PAT = "pat@store.test"
HUNDRED = [f"ann+{n}@example.org" for n in range(100)]


def check_repeats_take_no_room():
    with call("127.30.0.1", PAT) as client:
        assert codes(client, [*HUNDRED, "Ann+0@", '"ann+1"@']) == [250] * 102
        assert codes(client, ["ann+100@", "bob@", "gone1@"]) == [452] * 3
        assert spooled_for(deliver(client)) == HUNDRED
    assert score("127.30.0.1") == 0


def check_repeats_are_judged_again():
    with call("127.30.0.3", PAT) as client:
        assert codes(client, HUNDRED) == [250] * 100
        run("block", "--from", "store.test")
        assert name(client, "ann+0@").startswith("550 5.7.1 Refused by local policy")
        assert codes(client, ["ann+100@"]) == [452]
        run("revoke", "1")
        with call("127.30.0.3", PAT) as other:
            assert codes(other, [f"r{n}@else.test" for n in range(1, 5)]) == [550] * 4
        assert score("127.30.0.3") == 100
        assert codes(client, ["bob@", "ann+0@"]) == [452, 421]


with running_gate([ANN, BOB], ending=kill):
    get_through("127.30.0.1", PAT, [ANN])
    check_repeats_take_no_room()
    check_repeats_are_judged_again()
