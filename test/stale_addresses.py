#!/usr/bin/env python3
"""Drives the built gate as mailing lists and guessers in several networks, and then with a network
that has all of its known combinations."""
import concurrent.futures
import contextlib
import os
import pathlib
import re
import smtplib
import subprocess
import time

PROGRAM, PORT = os.environ["PROGRAM"], int(os.environ["PORT"])
DELAY = 1
ANN, BOB, NEWS = "ann@example.org", "bob@example.org", "news@list.test"
GONE = [f"gone{n}@example.org" for n in range(1, 31)]
STAFF = [f"user{n}@example.org" for n in range(100)]


@contextlib.contextmanager
def running_gate(mailboxes):
    pathlib.Path("mailboxes").write_text("\n".join(mailboxes))
    gate = subprocess.Popen(
        [PROGRAM, "serve", "--listen", f"127.0.0.1:{PORT}", "--hostname", "mx.example.org",
         "--mailboxes", "mailboxes", "--delay", f"{DELAY}s", "--pause", "50ms"],
        stdout=subprocess.PIPE)
    try:
        assert gate.stdout.readline().startswith(b"listening")
        yield
        gate.terminate()
        assert gate.wait(20) == 0
    finally:
        gate.kill()


def call(address, sender):
    client = smtplib.SMTP("127.0.0.1", PORT, "far.test", 60, (address, 0))
    client.ehlo()
    assert client.mail(sender)[0] == 250
    return client


def codes(address, sender, recipients):
    with call(address, sender) as client:
        return [client.rcpt(recipient)[0] for recipient in recipients]


def get_through(address, sender, recipients):
    assert codes(address, sender, recipients) == [451] * len(recipients)
    time.sleep(DELAY)
    assert codes(address, sender, recipients) == [250] * len(recipients)


def explain(question):
    command = [PROGRAM, "explain", question]
    return subprocess.run(command, check=True, stdout=subprocess.PIPE, text=True).stdout


def score(address):
    return int(re.search(r"(\d+)  in all", explain(address))[1])


def check_known_list():
    get_through("127.3.0.1", NEWS, [ANN])
    with call("127.3.0.1", NEWS) as client:
        assert [client.rcpt(recipient)[0] for recipient in [ANN] + GONE] == [250] + [550] * 30
        assert client.data(b"hello\r\n")[0] == 250
    [file] = pathlib.Path("spool/new").iterdir()
    assert re.findall(r"Envelope-To: <(.*)>", file.read_text()) == [ANN]
    assert score("127.3.0.1") == 0


def check_sender_for_each_recipient():
    for n, recipient in enumerate(GONE, 1):
        with call("127.3.0.2", f"b-{n}@LIST.test") as client:
            code, text = client.rcpt(recipient)
            assert code == 550
    assert score("127.3.0.2") == 0
    reference = text.decode().split()[-1].rstrip(")")
    assert "cost no points, since list.test is known from 127.3.0.0/24" in explain(reference)
    assert codes("127.3.0.2", "b-1@LIST.test", [BOB]) == [451]


def check_guessers():
    for address, sender in [
            ("127.3.1.1", NEWS), ("127.3.0.3", "news@mail.list.test"), ("127.3.0.4", "")]:
        assert codes(address, sender, GONE[:11]) == [550] * 10 + [421]
    try:
        call("127.3.0.3", NEWS)
    except smtplib.SMTPConnectError as refusal:
        assert refusal.smtp_code == 421
    else:
        raise AssertionError("a guesser was greeted")


def check_relaying():
    assert codes("127.3.0.5", NEWS, ["cy@else.test"]) == [550]
    assert score("127.3.0.5") == 25


def check_postmaster():
    get_through("127.4.0.1", "x@spam.test", ["postmaster", "Postmaster@example.org"])
    assert codes("127.4.0.1", "x@spam.test", [GONE[0]]) == [550]
    assert score("127.4.0.1") == 10


def check_newcomer():
    assert codes("127.5.0.1", "pat@new.test", [ANN, GONE[0]]) == [451, 550]
    assert score("127.5.0.1") == 10
    time.sleep(DELAY)
    assert codes("127.5.0.1", "pat@new.test", [ANN, GONE[1]]) == [250, 550]
    assert ".\n  10  guessed at an address (1 time)\n  10  in all" in explain("127.5.0.1")


def check_full_network():
    """200 senders of the greatest length get through to 100 mailboxes each."""
    domain = ".".join(["x" * 60] * 4) + ".test"
    get_through("127.6.0.1", NEWS, [ANN])
    with concurrent.futures.ThreadPoolExecutor(50) as pool:
        def mail_the_staff(n):
            address, sender = f"127.6.0.{n + 2}", f"b-{n:03}@{domain}"
            get_through(address, sender, STAFF[:3])
            assert codes(address, sender, STAFF) == [250] * 100

        list(pool.map(mail_the_staff, range(200)))

    stale = [f"gone{n}@example.org" for n in range(300)]
    assert codes("127.6.0.250", f"other@{domain}", stale) == [550] * 300
    assert score("127.6.0.250") == 0

    # The network's oldest made way for the last of them.
    assert codes("127.6.0.1", NEWS, GONE[:11]) == [550] * 10 + [421]


with running_gate([ANN, BOB]):
    check_known_list()
with running_gate([ANN, BOB]):
    check_sender_for_each_recipient()
    check_guessers()
    check_relaying()
    check_postmaster()
    check_newcomer()
with running_gate([ANN] + STAFF):
    check_full_network()
