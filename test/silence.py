#!/usr/bin/env python3
"""Checks that --silent-after doesn't slow a question much, even if hosts fall silent after every report.

It compares the processor time of a server with it and one without, so the machine's speed doesn't matter.
"""
import os
import sys

sys.path.insert(0, os.path.join(os.path.dirname(os.path.abspath(__file__)), "lib"))
from fleets import package_parts
from harness import PORT, Server, date, report
from timing import cost_of, is_within

HOSTS, PACKAGES, ROUNDS = 200, 1000, 40


def date_of(turn, index):
    """Each host reports every other day, at its own minute."""
    return date(days=2 * turn, minutes=index)


def fleet():
    """web0 differs in every package, and the last ten hosts never report again."""
    usual = package_parts(PACKAGES, "3.0.2")
    odd = [part.replace("\n", "-old\n") for part in usual]
    for turn in range(ROUNDS):
        for index in range(HOSTS if turn == 0 else HOSTS - 10):
            kind, parts = ("change", [""]) if turn > 0 else ("snapshot web", usual if index > 0 else odd)
            yield from report(f"web{index}", turn + 1, date_of(turn, index), kind, parts)


AT = f"at {date_of(ROUNDS - 1, HOSTS)}"

with Server("--silent-after", "1") as server, Server(port=PORT + 1, data="plain") as plain:
    server.deliver(fleet())
    plain.deliver(fleet())
    lines = server.ask(f"unusual web0 {AT}")
    assert lines[1] == f"role web voters {HOSTS - 10} uncertain 0 silent 10"
    assert len(lines) == 2 + PACKAGES
    assert all(line.endswith(f" since {date_of(ROUNDS - 1, 2)} vote-changed") for line in lines[2:])

    too_slow = []
    for question in [f"hosts {AT}", f"drift web {AT}", f"unusual web0 {AT}"]:
        if not is_within(2, question, lambda: cost_of(server, question) / cost_of(plain, question)):
            too_slow.append(question)
    assert not too_slow, too_slow
    server.stop()
    plain.stop()
