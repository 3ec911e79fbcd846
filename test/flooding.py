"""What the scripts that flood the built gate with refusals have in common."""
import asyncio
import contextlib
import os
import pathlib
import random
import smtplib
import socket
import subprocess
import time

PROGRAM, PORT = os.environ["PROGRAM"], int(os.environ["PORT"])
DELAY = 1
ANN = "ann@example.org"
LONGEST_NAME = ".".join(["h" * 63] * 4)


@contextlib.contextmanager
def running_gate(data, memory):
    pathlib.Path("mailboxes").write_text(ANN)
    gate = subprocess.Popen(
        [PROGRAM, "serve", "--listen", f"127.0.0.1:{PORT}", "--hostname", "mx.example.org",
         "--mailboxes", "mailboxes", "--data", data, "--delay", f"{DELAY}s", "--pause", "200ms",
         "--max-size", "9"],
        stdout=subprocess.PIPE, env={**os.environ, "STET_MEMORY": memory})
    try:
        assert gate.stdout.readline().startswith(b"listening")
        yield
    finally:
        gate.kill()
        gate.wait()


def run(*arguments):
    return subprocess.run([PROGRAM, *arguments], check=True, stdout=subprocess.PIPE, text=True).stdout


def longest(name, domain):
    return f"{name}@{domain}".rjust(254, "x")


def flood(rounds, kinds, callers=20):
    """Callers in different networks each draw that many refusals from `kinds`. Every one has to get
    its reply and a reference."""
    async def pester(network):
        replies, line = await asyncio.open_connection(
            "127.0.0.1", PORT, local_addr=(f"127.60.{network}.1", 0))
        assert (await replies.readline()).startswith(b"220")
        line.write(f"HELO {LONGEST_NAME}\r\n".encode())
        assert (await replies.readline()).startswith(b"250")
        drawn = random.Random(network).choices(kinds, k=rounds)
        refusals = [kind(f"{kind.__name__}-{network}-{n}") for n, kind in enumerate(drawn)]
        line.write("".join("\r\n".join(commands) + "\r\n" for commands, _ in refusals).encode())
        for n, (commands, expected) in enumerate(refusals):
            last = [await replies.readline() for _ in commands][-1].decode()
            assert last.startswith(expected) and "(ref " in last, (n, last)
        line.close()

    async def pester_together():
        await asyncio.wait_for(asyncio.gather(*map(pester, range(callers))), 600)

    asyncio.run(pester_together())


def begin_mail(name, domain="flood.test"):
    return ["RSET", f"MAIL FROM:<{longest(name, domain)}>"]


# Each kind of refusal is the lines that lead to it, and how the last reply begins.

def smallest(_):
    return ["RSET", "HELO h", "HELP"], "502"


def bad_parameter(name):
    return [*begin_mail(name), f"RCPT TO:<{longest(name, 'example.org')}> X=1"], "555"


def malformed(name):
    return [*begin_mail(name), f"RCPT TO:<<{longest(name, 'example.org')[2:]}>>"], "501"


def blocked(name):
    return [*begin_mail(name, "junk.test"), f"RCPT TO:<{ANN}>"], "550 5.7.1"


def greylisted(name):
    return [*begin_mail(name), f"RCPT TO:<{ANN}>"], "451 4.7.1 Greylisted"


def largest(name):
    recipients = [f"RCPT TO:<ann+{longest(f'{name}-{n}', 'example.org')[4:]}>" for n in range(100)]
    return [*begin_mail(name, "bulk.test"), *recipients, "DATA", "too large\r\n."], "552"


def give_rules():
    run("allow", "--from", "bulk.test")
    run("block", "--from", "junk.test", "--note", "n" * 200)


def check_newcomers():
    """A polite stranger gets its wait and then gets through, and a rude one gets its points."""
    with smtplib.SMTP("127.0.0.1", PORT, "far.test", 60, ("127.62.0.1", 0)) as client:
        client.ehlo()
        client.mail("bo@far.test")
        code, text = client.rcpt(ANN)
        assert code == 451 and text.startswith(b"4.7.1 Greylisted"), text
        assert "so a wait began" in run("explain", text.decode().split()[-1].rstrip(")"))
        time.sleep(DELAY)
        assert client.rcpt(ANN)[0] == 250
        code, text = client.data(b"hello\r\n")
        assert code == 250 and pathlib.Path("spool/new", text.decode().split()[-1] + ".eml").exists()

    with socket.create_connection(("127.0.0.1", PORT), 60, ("127.63.0.1", 0)) as line:
        line.sendall(b"NOOP\r\n")
        assert line.recv(100).startswith(b"220")
    assert "  60  in all" in run("explain", "127.63.0.1")
