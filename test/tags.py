#!/usr/bin/env python3
"""Drives the built gate with tagged addresses from several networks, and then with a message that
has as many of the longest tags as it may. Then come repeats in a full message, and addresses that are
malformed or oddly spelled."""
import contextlib
import os
import pathlib
import re
import smtplib
import subprocess
import time

PROGRAM, PORT = os.environ["PROGRAM"], int(os.environ["PORT"])
DELAY = 3
MAX_SIZE = 100
PAT = "pat@store.test"


def full(address):
    return address + "example.org" if address.endswith("@") else address


@contextlib.contextmanager
def running_gate(mailboxes):
    pathlib.Path("mailboxes").write_text("\n".join(map(full, mailboxes)))
    gate = subprocess.Popen(
        [PROGRAM, "serve", "--listen", f"127.0.0.1:{PORT}", "--hostname", "mx.example.org",
         "--mailboxes", "mailboxes", "--delay", f"{DELAY}s", "--pause", "50ms",
         "--max-size", str(MAX_SIZE)],
        stdout=subprocess.PIPE)
    try:
        assert gate.stdout.readline().startswith(b"listening")
        yield
    finally:
        gate.kill()
        gate.wait()


def call(address, sender):
    client = smtplib.SMTP("127.0.0.1", PORT, "far.test", 60, (address, 0))
    client.ehlo()
    assert client.mail(sender)[0] == 250
    return client


def name(client, recipient):
    """Returns the reply to a recipient, which is sent just as it's written."""
    code, text = client.docmd("RCPT", f"TO:<{full(recipient)}>")
    return f"{code} {text.decode()}"


def codes(client, recipients):
    return [int(name(client, recipient)[:3]) for recipient in recipients]


def reference(reply):
    return reply.split()[-1].rstrip(")")


def run(*arguments):
    return subprocess.run([PROGRAM, *arguments], check=True, stdout=subprocess.PIPE, text=True).stdout


def explain(question):
    return run("explain", full(question))


def score(address):
    return int(re.search(r"(\d+)  in all", explain(address))[1])


def check_delivery(client, recipients):
    code, text = client.data(b"hello\r\n")
    assert code == 250
    file = pathlib.Path("spool/new", text.decode().split()[-1] + ".eml")
    assert re.findall(r"Envelope-To: <(.*)>", file.read_text()) == list(map(full, recipients))


def check_shared_wait():
    with call("127.30.0.1", PAT) as client:
        shoes, hats = name(client, "ann+shoes@"), name(client, "ann+hats@")
    assert shoes.startswith("451 4.7.1 Greylisted") and shoes.split("(")[0] == hats.split("(")[0]
    assert score("127.30.0.1") == 0
    time.sleep(DELAY)
    with call("127.30.0.2", PAT) as client:
        assert codes(client, ["ann+shoes@"]) == [250]
        check_delivery(client, ["ann+shoes@"])


def check_known_sender():
    with call("127.30.0.2", PAT) as client:
        assert codes(client, ["Ann+Hats@", '"ann+hats"@', "ann+a+b@", "ann+@", "ann@"]) == [250] * 5
        reply = name(client, "bob+hats@")
        assert reply.startswith("451")
        check_delivery(client, ["ann+hats@", "ann+a+b@", "ann+@", "ann@"])
    record = explain(reference(reply))
    assert "Recipient: <bob+hats@example.org>" in record
    assert explain("bob+hats@") == explain("bob@") == record
    assert explain("bob+shoes@") == "No refusals are on record.\n"


def check_guesser():
    with call("127.31.0.1", "x@guess.test") as client:
        for recipient in ["gone1+a@", "gone1+b@", "+ann@", "ann+a/b@"]:
            assert name(client, recipient).startswith("550 5.1.1")
        assert score("127.31.0.1") == 40
        assert name(client, "ann+a@else.test").startswith("550 5.7.1 Relaying denied")
        assert score("127.31.0.1") == 65


def check_tagged_sender():
    with call("127.30.0.1", "pat+news@store.test") as client:
        assert codes(client, ["ann@"]) == [451]


def check_listed_addresses():
    with call("127.30.0.1", PAT) as client:
        assert codes(client, ["ann+socks@", "ann+work@"]) == [250, 451]
    with call("127.32.0.1", "y@buyer.test") as client:
        assert codes(client, ["sales+eu@", "sales+us@"]) == [451, 550]
    assert score("127.32.0.1") == 10


def check_most_and_longest_tags():
    longest = [f"ann+{n:0238}@" for n in range(101)]
    assert len(full(longest[0])) == 254
    with call("127.30.0.1", PAT) as client:
        assert codes(client, longest) == [250] * 100 + [452]
        check_delivery(client, longest[:100])
        assert client.mail(PAT)[0] == 250
        assert codes(client, longest[:100]) == [250] * 100
        assert client.data(b"x" * MAX_SIZE + b"\r\n")[0] == 552
    too_large, too_many = explain(longest[99]), explain(longest[100])
    assert too_large.count("Recipient: ") == 100 and "452 4.5.3" in too_many
    assert explain("ann@").startswith(f"{too_large}\n{too_many}")


def check_repeats_in_full_message():
    hundred = [f"ann+{n}@" for n in range(100)]
    with call("127.30.0.1", PAT) as client:
        assert codes(client, [*hundred, "Ann+0@", '"ann+1"@']) == [250] * 102
        assert codes(client, ["ann+100@", "bob@", "gone1@"]) == [452] * 3
        check_delivery(client, hundred)
    assert score("127.30.0.1") == 0

    with call("127.30.0.3", PAT) as client:
        assert codes(client, hundred) == [250] * 100
        run("block", "--from", "store.test")
        assert name(client, "ann+0@").startswith("550 5.7.1 Refused by local policy")
        assert codes(client, ["ann+100@"]) == [452]
        run("revoke", "1")
        with call("127.30.0.3", PAT) as other:
            assert codes(other, [f"r{n}@else.test" for n in range(1, 5)]) == [550] * 4
        assert score("127.30.0.3") == 100
        assert codes(client, ["bob@", "ann+0@"]) == [452, 421]


def check_longest_spellings():
    """Each of these fills a command, and is found both as it was written and by its mailbox."""
    room = 2_048 - len("RCPT TO:<>")
    with call("127.50.0.1", "x@twice.test") as client:
        for recipient, code in [
            ("bob+deep@example.org".center(room, "<").rstrip("<").ljust(room, ">"), "501"),
            ('@:"bob+far"@example.org'.replace(":", "r" * (room - 23) + ":"), "451"),
            ("<bob+named@example.org>".rjust(room, "n"), "501"),
        ]:
            reply = name(client, recipient)
            assert len(recipient) == room and reply.startswith(code), reply
            for question in [recipient, f"<{recipient}>", "bob@"]:
                assert explain(question).count(reference(reply)) == 1, question
    assert score("127.50.0.1") == 0


with running_gate(["ann@", "bob@"]):
    check_shared_wait()
    check_known_sender()
    check_guesser()
    check_tagged_sender()
with running_gate(["ann@", "bob@", "ann+work@", "sales+eu@"]):
    check_listed_addresses()
    check_most_and_longest_tags()
    check_repeats_in_full_message()
    check_longest_spellings()
