#!/usr/bin/env python3
"""Drives the built gate at the edges of what it takes: bounces, bare line feeds, the longest command
and question, and a second gate on the same data."""
import re
import time

from helpers.gate import (DELAY, PORT, attempt, code, codes, connect, deliver, explain, failure, kill,
                          run, running_gate, say, score, serve_arguments)

BOUNCE, JO = "", "jo@three.test"
THREE = ["ann@", "bob@", "ann+work@"]


def check_bounces_never_earn_every_mailbox():
    for sender in [BOUNCE, JO]:
        assert attempt("127.80.0.1", sender, THREE) == [451] * 3
    time.sleep(DELAY)
    for sender in [BOUNCE, JO]:
        assert attempt("127.80.0.1", sender, THREE) == [250] * 3
    assert attempt("127.80.0.1", BOUNCE, ["sales+eu@"]) == [451]
    assert attempt("127.80.0.1", JO, ["sales+eu@"]) == [250]


def check_bare_line_feeds():
    with connect("127.80.0.1") as client:
        for line in ["HELO far.test", "MAIL FROM:<>", "RCPT TO:<ann@example.org>"]:
            assert code(say(client, line, end="\n")) == 250
        assert code(say(client, "EHLO far.test")) == 250
        assert code(say(client, "DATA")) == 503

        assert code(say(client, "MAIL FROM:<>")) == 250
        assert codes(client, ["bob@"]) == [250]
        contents = deliver(client, b" folded\r\n").read_bytes()
    assert contents.startswith(b"Return-Path: <>\r\nEnvelope-To: <bob@example.org>\r\n"
                               b"Received: from far.test ([127.80.0.1])\r\n")
    assert re.search(rb"\d\d:\d\d:\d\d \+0000\r\n folded\r\n\Z", contents)
    assert score("127.80.0.1") == 0


def check_longest_command():
    with connect("127.81.0.1") as client:
        client.ehlo()
        assert code(say(client, "NOOP ".ljust(2_048, "x"))) == 250
        assert say(client, "NOOP ".ljust(2_049, "x")).startswith("500 5.5.2 Line too long")
        assert code(say(client, "NOOP")) == 250
    assert score("127.81.0.1") == 10


def check_questions():
    run("explain", "--last", "10000")
    for count in ["0", "10001"]:
        assert failure("explain", "--last", count).returncode == 2
    explain("x" * 2_046 + "@x")
    assert failure("explain", "x" * 2_047 + "@x").returncode == 2
    assert failure("explain", "nobody").returncode == 1


def check_second_gate():
    second = serve_arguments("--socket", "second.sock", port=PORT + 1)
    assert failure(*second).returncode == 3
    forgetful = failure(*second, "--remember", "1h")
    assert forgetful.returncode == 2 and "--remember can't be shorter than --window" in forgetful.stderr
    assert attempt("127.80.0.1", JO, ["ann@"]) == [250]


with running_gate([*THREE, "sales+eu@"], ending=kill):
    check_bounces_never_earn_every_mailbox()
    check_bare_line_feeds()
    check_longest_command()
    check_questions()
    check_second_gate()
