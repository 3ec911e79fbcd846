#!/usr/bin/env python3
"""Drives the built gate with addresses that are malformed or oddly spelled, and asks about them."""
from helpers.gate import (ANN, BOB, NO_REFUSALS, call, code, connect, explain, kill, name, reference,
                          running_gate, say, score)


def refuse_sender(client, path):
    """Names a sender that has to get 501, and returns the record of that."""
    reply = say(client, f"MAIL FROM:{path}")
    assert code(reply) == 501
    return explain(reference(reply))


def check_odd_senders():
    with connect("127.82.0.1") as client:
        client.ehlo()
        record = refuse_sender(client, "<zoë@odd.test>")
        assert "Sender:" not in record and record in explain("127.82.0.1")
        assert explain("zoë@odd.test") == NO_REFUSALS

        record = refuse_sender(client, "<Zoë <zoe@odd.test>>")
        assert "Sender:    <zoe@odd.test>\n" in record and explain("zoe@odd.test") == record

        record = refuse_sender(client, "<a@pair.test>,<b@pair.test>")
        assert "Sender:    <a@pair.test>,<b@pair.test>\n" in record
        assert explain("a@pair.test") == explain("b@pair.test") == record
    assert score("127.82.0.1") == 0


def check_longest_spellings():
    """Each of these fills a command, and is found both as it was written and by its mailbox."""
    room = 2_048 - len("RCPT TO:<>")
    with call("127.50.0.1", "x@twice.test") as client:
        for recipient, expected in [
            ("bob+deep@example.org".center(room, "<").rstrip("<").ljust(room, ">"), "501"),
            ('@:"bob+far"@example.org'.replace(":", "r" * (room - 23) + ":"), "451"),
            ("<bob+named@example.org>".rjust(room, "n"), "501"),
        ]:
            reply = name(client, recipient)
            assert len(recipient) == room and reply.startswith(expected), reply
            for question in [recipient, f"<{recipient}>", "bob@"]:
                assert explain(question).count(reference(reply)) == 1, question
    assert score("127.50.0.1") == 0


with running_gate([ANN, BOB], ending=kill):
    check_odd_senders()
    check_longest_spellings()
