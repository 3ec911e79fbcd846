#!/usr/bin/env python3
"""Drives the built gate with a real SMTP client, for what a simulation can't show: callers at
different addresses, file modes, and the largest sizes."""
import concurrent.futures
import os
import pathlib
import smtplib
import socket
import subprocess
import time

PROGRAM, PORT = os.environ["PROGRAM"], int(os.environ["PORT"])
DELAY = 1
MAX_SIZE = 50 << 20
MAILBOXES = [f"user{n}@example.org" for n in range(2001)]


def call(address, sender="bo@far.test"):
    client = smtplib.SMTP("127.0.0.1", PORT, "far.test", 60, (address, 0))
    client.ehlo()
    assert client.mail(sender)[0] == 250
    return client


def attempt(address, sender="bo@far.test"):
    with call(address, sender) as client:
        return client.rcpt(MAILBOXES[0])[0]


def explain(*arguments):
    command = [PROGRAM, "explain", "--socket", "gate.sock", *arguments]
    return subprocess.run(command, check=True, stdout=subprocess.PIPE, text=True).stdout


def spooled(reply):
    assert reply[0] == 250, reply
    return pathlib.Path("spool/new", reply[1].decode().split()[-1] + ".eml")


def check_neighbours():
    assert attempt("127.0.1.1") == 451
    guesser = call("127.0.1.1")
    codes = [guesser.rcpt(f"guess{n}@example.org")[0] for n in range(11)]
    assert codes == [550] * 10 + [421], codes
    assert " 100  guessed at an address (10 times)\n 100  in all" in explain("127.0.1.1")
    time.sleep(DELAY)
    assert attempt("127.0.2.1") == 451
    assert attempt("127.0.1.2") == 250


def check_largest_message():
    with call("127.0.3.1") as client:
        assert {client.rcpt(mailbox)[0] for mailbox in MAILBOXES[:3]} == {451}
        time.sleep(DELAY)
        codes = [client.rcpt(mailbox)[0] for mailbox in MAILBOXES[:101]]
        assert codes == [250] * 100 + [452], codes

        message = b".\xff" + b"x" * (MAX_SIZE - 4) + b"\r\n"
        file = spooled(client.data(message))
        contents = file.read_bytes()
        assert contents.endswith(b"+0000\r\n" + message) and contents.count(b"Envelope-To") == 100
        for private in [file, "data"]:
            assert os.stat(private).st_mode & 0o077 == 0, private

        client.mail("bo@far.test")
        client.rcpt(MAILBOXES[0])
        assert client.data(b"x" + message)[0] == 552
        assert os.listdir("spool/tmp") == []


def check_many_callers():
    def deliver(n):
        with call(f"127.1.{n}.1") as client:
            assert client.rcpt(MAILBOXES[0])[0] == 451
            time.sleep(DELAY)
            assert client.rcpt(MAILBOXES[0])[0] == 250
            message = f"message {n}\r\n".encode()
            assert spooled(client.data(message)).read_bytes().endswith(b"+0000\r\n" + message)

    with concurrent.futures.ThreadPoolExecutor(100) as pool:
        list(pool.map(deliver, range(100)))


def check_flood():
    def knock(mailboxes):
        with call("127.0.4.1") as client:
            return [client.rcpt(mailbox)[1] for mailbox in mailboxes]

    with concurrent.futures.ThreadPoolExecutor(50) as pool:
        replies = sum(pool.map(knock, [MAILBOXES[n::50] for n in range(50)]), [])
    assert sum(b"Greylisted" in reply for reply in replies) == 2000
    assert sum(b"Too many strangers" in reply for reply in replies) == 1
    listing = explain("127.0.4.1", "--last", "10000")
    assert listing.count("Refusal ") == 2001 and "no room for another wait" in listing

    assert attempt("127.0.4.2", "di@far.test") == 451
    time.sleep(DELAY)
    assert attempt("127.0.4.2", "di@far.test") == 250


def check_flood_of_refusals():
    with call("127.0.5.2") as neighbour:
        reference = neighbour.rcpt(MAILBOXES[0])[1].decode().split()[-1].rstrip(")")

    def pester(_):
        with call("127.0.5.1") as client:
            assert {client.docmd("HELP")[0] for _ in range(201)} == {502}

    with concurrent.futures.ThreadPoolExecutor(50) as pool:
        list(pool.map(pester, range(50)))
    assert "so a wait began" in explain(reference)
    own, neighbours = explain("127.0.5.2").split("From the rest of its network")
    assert reference in own and neighbours.count("Caller:    127.0.5.1,") == 10


def check_wrong_socket():
    with socket.socket(socket.AF_UNIX) as impostor:
        impostor.bind("other.sock")
        impostor.listen()
        impostor.settimeout(60)
        asker = subprocess.Popen([PROGRAM, "explain", "--socket", "other.sock"], stderr=subprocess.PIPE)
        with impostor.accept()[0] as connection:
            connection.sendall(b"2036854775807\n")
            complaint = asker.communicate(timeout=60)[1]
        assert asker.returncode == 1 and b"reply is malformed" in complaint, complaint


pathlib.Path("mailboxes").write_text("\n".join(MAILBOXES))
gate = subprocess.Popen(
    [PROGRAM, "serve", "--listen", f"127.0.0.1:{PORT}", "--hostname", "mx.example.org",
     "--mailboxes", "mailboxes", "--socket", "gate.sock", "--delay", f"{DELAY}s", "--pause", "50ms"],
    stdout=subprocess.PIPE)
try:
    assert gate.stdout.readline().startswith(b"listening")
    check_neighbours()
    check_largest_message()
    check_many_callers()
    check_flood()
    check_flood_of_refusals()
    check_wrong_socket()
    gate.terminate()
    assert gate.wait(20) == 0
finally:
    gate.kill()
