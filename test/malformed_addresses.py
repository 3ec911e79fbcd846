#!/usr/bin/env python3
"""Drives the built gate with addresses that are malformed or oddly spelled, and asks about them."""
from helpers.gate import ANN, BOB, call, explain, kill, name, reference, running_gate, score


def check_longest_spellings():
    """Each of these fills a command, and is found both as it was written and by its mailbox."""
    room = 2_048 - len("RCPT TO:<>")
    with call("127.50.0.1", "x@twice.test") as client:
        for recipient, expected in [
            ("bob+deep@example.org".center(room, "<").rstrip("<").ljust(room, ">"), "501"),
            ('@:"bob+far"@example.org'.replace(":", "r" * (room - 23) + ":"), "451"),
            ("<bob+named@example.org>".rjust(room, "n"), "501"),
        ]:
            reply = name(client, recipient)
            assert len(recipient) == room and reply.startswith(expected), reply
            for question in [recipient, f"<{recipient}>", "bob@"]:
                assert explain(question).count(reference(reply)) == 1, question
    assert score("127.50.0.1") == 0


with running_gate([ANN, BOB], ending=kill):
    check_longest_spellings()
