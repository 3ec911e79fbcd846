#!/usr/bin/env python3
"""Drives the built gate with a real SMTP client, for what a simulation can't show: callers at
different addresses, file modes, and the largest sizes."""
import concurrent.futures
import os
import socket
import subprocess
import time

from helpers.gate import (DELAY, PROGRAM, attempt, call, code, codes, deliver, explain, name, reference,
                          running_gate, say, shut_down)

BO = "bo@far.test"
MAX_SIZE = 50 << 20
MAILBOXES = [f"user{n}@example.org" for n in range(2001)]
FIRST = MAILBOXES[0]
SOCKET = ["--socket", "gate.sock"]


def check_neighbours():
    assert attempt("127.0.1.1", BO, [FIRST]) == [451]
    guesser = call("127.0.1.1", BO)
    assert codes(guesser, [f"guess{n}@" for n in range(11)]) == [550] * 10 + [421]
    assert " 100  guessed at an address (10 times)\n 100  in all" in explain("127.0.1.1", *SOCKET)
    time.sleep(DELAY)
    assert attempt("127.0.2.1", BO, [FIRST]) == [451]
    assert attempt("127.0.1.2", BO, [FIRST]) == [250]


def check_largest_message():
    with call("127.0.3.1", BO) as client:
        assert codes(client, MAILBOXES[:3]) == [451] * 3
        time.sleep(DELAY)
        assert codes(client, MAILBOXES[:101]) == [250] * 100 + [452]

        message = b".\xff" + b"x" * (MAX_SIZE - 4) + b"\r\n"
        file = deliver(client, message)
        contents = file.read_bytes()
        assert contents.endswith(b"+0000\r\n" + message) and contents.count(b"Envelope-To") == 100
        for private in [file, "data"]:
            assert os.stat(private).st_mode & 0o077 == 0, private

        client.mail(BO)
        name(client, FIRST)
        assert client.data(b"x" + message)[0] == 552
        assert os.listdir("spool/tmp") == []


def check_many_callers():
    def send_one(n):
        with call(f"127.1.{n}.1", BO) as client:
            assert codes(client, [FIRST]) == [451]
            time.sleep(DELAY)
            assert codes(client, [FIRST]) == [250]
            message = f"message {n}\r\n".encode()
            assert deliver(client, message).read_bytes().endswith(b"+0000\r\n" + message)

    with concurrent.futures.ThreadPoolExecutor(100) as pool:
        list(pool.map(send_one, range(100)))


def check_flood():
    def knock(mailboxes):
        with call("127.0.4.1", BO) as client:
            return [name(client, mailbox) for mailbox in mailboxes]

    with concurrent.futures.ThreadPoolExecutor(50) as pool:
        replies = sum(pool.map(knock, [MAILBOXES[n::50] for n in range(50)]), [])
    assert sum("Greylisted" in reply for reply in replies) == 2000
    assert sum("Too many strangers" in reply for reply in replies) == 1
    listing = explain("127.0.4.1", "--last", "10000", *SOCKET)
    assert listing.count("Refusal ") == 2001 and "no room for another wait" in listing

    assert attempt("127.0.4.2", "di@far.test", [FIRST]) == [451]
    time.sleep(DELAY)
    assert attempt("127.0.4.2", "di@far.test", [FIRST]) == [250]


def check_flood_of_refusals():
    with call("127.0.5.2", BO) as neighbour:
        wait = reference(name(neighbour, FIRST))

    def pester(_):
        with call("127.0.5.1", BO) as client:
            assert {code(say(client, "HELP")) for _ in range(201)} == {502}

    with concurrent.futures.ThreadPoolExecutor(50) as pool:
        list(pool.map(pester, range(50)))
    assert "so a wait began" in explain(wait, *SOCKET)
    own, neighbours = explain("127.0.5.2", *SOCKET).split("From the rest of its network")
    assert wait in own and neighbours.count("Caller:    127.0.5.1,") == 10


def check_wrong_socket():
    with socket.socket(socket.AF_UNIX) as impostor:
        impostor.bind("other.sock")
        impostor.listen()
        impostor.settimeout(60)
        asker = subprocess.Popen([PROGRAM, "explain", "--socket", "other.sock"], stderr=subprocess.PIPE)
        with impostor.accept()[0] as connection:
            connection.sendall(b"2036854775807\n")
            complaint = asker.communicate(timeout=60)[1]
        assert asker.returncode == 1 and b"reply is malformed" in complaint, complaint


with running_gate(MAILBOXES, *SOCKET, ending=shut_down):
    check_neighbours()
    check_largest_message()
    check_many_callers()
    check_flood()
    check_flood_of_refusals()
    check_wrong_socket()
