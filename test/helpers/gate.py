"""Starts the built gate, calls it with a real SMTP client, and runs the operator's commands.

Wherever these take a mail address, one that ends in `@` is in example.org."""
import contextlib
import os
import pathlib
import re
import smtplib
import subprocess
import time

PROGRAM, PORT = os.environ["PROGRAM"], int(os.environ["PORT"])
DELAY = 1
ANN, BOB = "ann@example.org", "bob@example.org"
GONE = [f"gone{n}@example.org" for n in range(1, 31)]
NO_REFUSALS = "No refusals are on record.\n"


def full(address):
    return address + "example.org" if address.endswith("@") else address


# The gate

def serve_arguments(*options, port=PORT, delay=DELAY, pause="50ms"):
    return ["serve", "--listen", f"127.0.0.1:{port}", "--hostname", "mx.example.org",
            "--mailboxes", "mailboxes", "--delay", f"{delay}s", "--pause", pause, *options]


def kill(gate):
    """Gives the gate no chance to save anything."""
    gate.kill()
    gate.wait()


def shut_down(gate):
    """Asks the gate to stop, which it has to do cleanly."""
    gate.terminate()
    assert gate.wait(20) == 0


@contextlib.contextmanager
def running_gate(mailboxes, *options, ending, memory=None, **times):
    """`ending` is `kill` or `shut_down`, and `times` may give another `delay` or `pause`."""
    pathlib.Path("mailboxes").write_text("\n".join(map(full, mailboxes)))
    gate = subprocess.Popen([PROGRAM, *serve_arguments(*options, **times)], stdout=subprocess.PIPE,
                            env={**os.environ, "STET_MEMORY": memory} if memory else None)
    try:
        assert gate.stdout.readline().startswith(b"listening")
        yield
        ending(gate)
    finally:
        kill(gate)


# Callers. A reply is one string, as in "250 2.1.5 OK".

def connect(address):
    return smtplib.SMTP("127.0.0.1", PORT, "far.test", 60, (address, 0))


def call(address, sender):
    """Calls from that IP address, and goes as far as naming the sender."""
    client = connect(address)
    client.ehlo()
    assert client.mail(sender)[0] == 250
    return client


def is_shut_out(address):
    try:
        connect(address).close()
    except smtplib.SMTPConnectError as refusal:
        assert refusal.smtp_code == 421
        return True
    return False


def say(client, line, end="\r\n"):
    """Sends a line just as it's written, and returns the reply."""
    client.send((line + end).encode())
    number, text = client.getreply()
    return f"{number} {text.decode()}"


def name(client, recipient):
    return say(client, f"RCPT TO:<{full(recipient)}>")


def code(reply):
    return int(reply[:3])


def reference(reply):
    return re.search(r"\(ref (\w+)\)$", reply)[1]


def codes(client, recipients):
    return [code(name(client, recipient)) for recipient in recipients]


def attempt(address, sender, recipients):
    """Makes a new call, and returns the code of the reply to each recipient."""
    with call(address, sender) as client:
        return codes(client, recipients)


def get_through(address, sender, recipients):
    """Takes a stranger through its wait for each recipient."""
    assert attempt(address, sender, recipients) == [451] * len(recipients)
    time.sleep(DELAY)
    assert attempt(address, sender, recipients) == [250] * len(recipients)


def deliver(client, message=b"hello\r\n"):
    """Sends a message, which has to be accepted, and returns its file in the spool."""
    number, text = client.data(message)
    assert number == 250, text
    file = pathlib.Path("spool/new", text.decode().split()[-1] + ".eml")
    assert file.exists()
    return file


def spooled_for(file):
    return re.findall(r"Envelope-To: <(.*)>", file.read_text())


# The operator

def run(*arguments):
    """Runs a command that has to succeed, and returns what it printed."""
    return subprocess.run([PROGRAM, *arguments], check=True, stdout=subprocess.PIPE, text=True).stdout


def failure(*arguments):
    """Runs a command that has to fail with a message, and returns how it ended."""
    outcome = subprocess.run([PROGRAM, *arguments], capture_output=True, text=True, timeout=60)
    assert outcome.returncode != 0 and outcome.stderr and not outcome.stdout, outcome
    return outcome


def explain(question, *options):
    return run("explain", full(question), *options)


def score(address):
    return int(re.search(r"(\d+)  in all", explain(address))[1])
