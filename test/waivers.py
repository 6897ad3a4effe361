#!/usr/bin/env python3
"""Tries the largest waivers in the built server, and checks that a thousand don't slow a question.

It compares the processor time of a server with them and one without, so the machine's speed doesn't matter.
"""
import json
import os
import sys

sys.path.insert(0, os.path.join(os.path.dirname(os.path.abspath(__file__)), "lib"))
from harness import PORT, Server, date, report, sign
from timing import cost_of, is_within


def try_largest(server):
    """The value fills a datagram, each of its bytes needs six, and the reason fills the line."""
    role, setting = "r" * 253, "s"
    server.deliver(part for host in "abc" for part in report(host, 1, date(), f"snapshot {role}", [""]))
    value = "\0" * (8192 - len(sign("a", f"report a 2 1/1 {date(days=1)} change\nset {setting} ")))
    server.deliver(report("a", 2, date(days=1), "change", [f"set {setting} {value}"]))

    start = f"accept {role} a {setting} {json.dumps(value)} from {date()} "
    command = start + json.dumps("x" * (65_536 - len(start) - 2))
    numbers = server.waive([command] * 100)
    server.kill()
    server.start()
    assert server.ask("unusual a")[2:] == [f"waiver {numbers[0]} hides 1"]
    listed = [line.partition(' by "ann" ')[0] for line in server.ask(f"waivers {role}")]
    assert listed == [f"waiver {number} active {command}" for number in numbers]


HOSTS, SETTINGS = 3_000, 20

# Each is a thousand waivers that nearly all miss, which is the most work for the least saving.
SHAPES = {
    "names": lambda role, n: f"ignore {role} package/library-{n + SETTINGS}",
    "prefixes": lambda role, n: f"ignore {role} {('package/library-' + 'x' * 500)[:n % 500]}{n // 500}!*",
    "hosts": lambda role, n: f'accept {role} {role}-{n} package/library-0 "{n // 2 % 2}"',
    "clusters": lambda role, n: f'accept {role} {(role + "-" + "x" * 250)[:n % 250]}_* package/library-{n // 250} "1"',
    "values": lambda role, n: f'accept {role} * package/library-{n % SETTINGS} "{n + 9}"',
}


def fleet(role):
    """Three hosts in five differ in every setting."""
    for index in range(HOSTS):
        lines = "".join(f"set package/library-{n} {index % 5 % 4}\n" for n in range(SETTINGS))
        yield from report(f"{role}-{index}", 1, date(), f"snapshot {role}", [lines])


with Server() as server, Server(port=PORT + 1, data="plain") as plain:
    try_largest(server)
    too_slow = []
    for role, shape in SHAPES.items():
        server.deliver(fleet(role))
        plain.deliver(fleet(role))
        server.waive(f'{shape(role, n)} "expected"' for n in range(1000))
        if not is_within(2, role, lambda: cost_of(server, f"drift {role}") / cost_of(plain, f"drift {role}")):
            too_slow.append(role)
    assert not too_slow, too_slow
    server.stop()
    plain.stop()
