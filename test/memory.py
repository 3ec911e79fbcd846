#!/usr/bin/env python3
"""Floods the built gate with refusals, in the least memory that it's meant to work in."""
import concurrent.futures
import contextlib
import os
import pathlib
import smtplib
import socket
import subprocess
import time

PROGRAM, PORT = os.environ["PROGRAM"], int(os.environ["PORT"])
DELAY = 1
ANN = "ann@example.org"
LONGEST_NAME = ".".join(["h" * 63] * 4)


@contextlib.contextmanager
def running_gate(data, memory="256M"):
    pathlib.Path("mailboxes").write_text(ANN)
    gate = subprocess.Popen(
        [PROGRAM, "serve", "--listen", f"127.0.0.1:{PORT}", "--hostname", "mx.example.org",
         "--mailboxes", "mailboxes", "--data", data, "--delay", f"{DELAY}s", "--pause", "200ms"],
        stdout=subprocess.PIPE, env={**os.environ, "STET_MEMORY": memory})
    try:
        assert gate.stdout.readline().startswith(b"listening")
        yield
    finally:
        gate.kill()
        gate.wait()


def run(*arguments):
    return subprocess.run([PROGRAM, *arguments], check=True, stdout=subprocess.PIPE, text=True).stdout


def longest(name, domain):
    return f"{name}@{domain}".rjust(254, "x")


def flood(rounds, script, expected):
    """Fifty callers in fifty networks each send `script(name)` that many times, with a new name each
    time. Its last line has to get the `expected` reply, with a reference."""
    def pester(network):
        with socket.create_connection(("127.0.0.1", PORT), 60, (f"127.60.{network}.1", 0)) as line:
            replies = line.makefile("rb")
            assert replies.readline().startswith(b"220")
            line.sendall(f"HELO {LONGEST_NAME}\r\n".encode())
            assert replies.readline().startswith(b"250")
            for n in range(rounds):
                commands = script(f"{network}-{n}")
                line.sendall("".join(f"{command}\r\n" for command in commands).encode())
                last = [replies.readline() for _ in commands][-1].decode()
                assert last.startswith(expected) and "(ref " in last, (n, last)

    with concurrent.futures.ThreadPoolExecutor(50) as pool:
        list(pool.map(pester, range(50)))


def begin_mail(name):
    return ["RSET", f"MAIL FROM:<{longest(name, 'flood.test')}>"]


def bad_parameter(name):
    return [*begin_mail(name), f"RCPT TO:<{longest(name, 'example.org')}> X=1"]


def check_newcomers():
    """A polite stranger gets its wait and then gets through, and a rude one gets its points."""
    with smtplib.SMTP("127.0.0.1", PORT, "far.test", 60, ("127.62.0.1", 0)) as client:
        client.ehlo()
        client.mail("bo@far.test")
        code, text = client.rcpt(ANN)
        assert code == 451 and text.startswith(b"4.7.1 Greylisted"), text
        assert "so a wait began" in run("explain", text.decode().split()[-1].rstrip(")"))
        time.sleep(DELAY)
        assert client.rcpt(ANN)[0] == 250
        code, text = client.data(b"hello\r\n")
        assert code == 250 and pathlib.Path("spool/new", text.decode().split()[-1] + ".eml").exists()

    with socket.create_connection(("127.0.0.1", PORT), 60, ("127.63.0.1", 0)) as line:
        line.sendall(b"NOOP\r\n")
        assert line.recv(100).startswith(b"220")
    assert "  60  in all" in run("explain", "127.63.0.1")


with running_gate("long"):
    flood(4_000, bad_parameter, "555")
    check_newcomers()
