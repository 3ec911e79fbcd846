"""Floods the built gate with refusals, and checks that it still takes newcomers."""
import asyncio
import random
import socket
import time

from .gate import (ANN, DELAY, PORT, call, codes, deliver, explain, kill, name, reference, run,
                   running_gate, score)

LONGEST_NAME = ".".join(["h" * 63] * 4)


def gate_to_flood(data, memory):
    return running_gate([ANN], "--data", data, "--max-size", "9", pause="200ms", memory=memory,
                        ending=kill)


def longest(label, domain):
    return f"{label}@{domain}".rjust(254, "x")


def flood(rounds, kinds, callers=20):
    """Callers in different networks each draw that many refusals from `kinds`. Every one has to get
    its reply and a reference."""
    async def pester(network):
        replies, line = await asyncio.open_connection(
            "127.0.0.1", PORT, local_addr=(f"127.60.{network}.1", 0))
        assert (await replies.readline()).startswith(b"220")
        line.write(f"HELO {LONGEST_NAME}\r\n".encode())
        assert (await replies.readline()).startswith(b"250")
        drawn = random.Random(network).choices(kinds, k=rounds)
        refusals = [kind(f"{kind.__name__}-{network}-{n}") for n, kind in enumerate(drawn)]
        line.write("".join("\r\n".join(commands) + "\r\n" for commands, _ in refusals).encode())
        for n, (commands, expected) in enumerate(refusals):
            last = [await replies.readline() for _ in commands][-1].decode()
            assert last.startswith(expected) and "(ref " in last, (n, last)
        line.close()

    async def pester_together():
        await asyncio.wait_for(asyncio.gather(*map(pester, range(callers))), 600)

    asyncio.run(pester_together())


def begin_mail(label, domain="flood.test"):
    return ["RSET", f"MAIL FROM:<{longest(label, domain)}>"]


# Each kind of refusal is the lines that lead to it, and how the last reply begins.

def smallest(_):
    return ["RSET", "HELO h", "HELP"], "502"


def bad_parameter(label):
    return [*begin_mail(label), f"RCPT TO:<{longest(label, 'example.org')}> X=1"], "555"


def malformed(label):
    return [*begin_mail(label), f"RCPT TO:<<{longest(label, 'example.org')[2:]}>>"], "501"


def blocked(label):
    return [*begin_mail(label, "junk.test"), f"RCPT TO:<{ANN}>"], "550 5.7.1"


def greylisted(label):
    return [*begin_mail(label), f"RCPT TO:<{ANN}>"], "451 4.7.1 Greylisted"


def largest(label):
    recipients = [f"RCPT TO:<ann+{longest(f'{label}-{n}', 'example.org')[4:]}>" for n in range(100)]
    return [*begin_mail(label, "bulk.test"), *recipients, "DATA", "too large\r\n."], "552"


def give_rules():
    run("allow", "--from", "bulk.test")
    run("block", "--from", "junk.test", "--note", "n" * 200)


def check_newcomers():
    """A polite stranger gets its wait and then gets through, and a rude one gets its points."""
    with call("127.62.0.1", "bo@far.test") as client:
        reply = name(client, ANN)
        assert reply.startswith("451 4.7.1 Greylisted"), reply
        assert "so a wait began" in explain(reference(reply))
        time.sleep(DELAY)
        assert codes(client, [ANN]) == [250]
        deliver(client)

    with socket.create_connection(("127.0.0.1", PORT), 60, ("127.63.0.1", 0)) as line:
        line.sendall(b"NOOP\r\n")
        assert line.recv(100).startswith(b"220")
    assert score("127.63.0.1") == 60
