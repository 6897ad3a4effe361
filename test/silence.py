#!/usr/bin/env python3
"""Checks that --silent-after doesn't slow a question much, even if hosts fall silent after every report.

It compares the server's processor time with and without it, so the machine's speed doesn't matter.
"""
import os
import sys

sys.path.insert(0, os.path.join(os.path.dirname(os.path.abspath(__file__)), "lib"))
from fleets import package_parts
from harness import Server, ask, date, deliver, report

HOSTS, PACKAGES, ROUNDS = 200, 1000, 40


def date_of(turn, index):
    """Each host reports every other day, at its own minute."""
    return date(days=2 * turn, minutes=index)


def fleet():
    """web0 differs in every package, and the last ten hosts never report again."""
    usual = package_parts(PACKAGES, "3.0.2")
    odd = [part.replace("\n", "-old\n") for part in usual]
    for turn in range(ROUNDS):
        for index in range(HOSTS if turn == 0 else HOSTS - 10):
            kind, parts = ("change", [""]) if turn > 0 else ("snapshot web", usual if index > 0 else odd)
            yield from report(f"web{index}", turn + 1, date_of(turn, index), kind, parts)


def cost_of(server, question, repeats):
    """Takes the best of three, since other work on the machine can slow any one."""
    costs = []
    for _ in range(3):
        began = server.processor_seconds()
        for _ in range(repeats):
            ask(question)
        costs.append(server.processor_seconds() - began)
    return min(costs)


AT = f"at {date_of(ROUNDS - 1, HOSTS)}"
QUESTIONS = {f"hosts {AT}": 20, f"drift web {AT}": 2, f"unusual web0 {AT}": 2}

with Server() as server:
    deliver(fleet())
    without = {question: cost_of(server, question, repeats) for question, repeats in QUESTIONS.items()}
    server.stop()

    server.start("--silent-after", "1")
    lines = ask(f"unusual web0 {AT}")
    assert lines[1] == f"role web voters {HOSTS - 10} uncertain 0 silent 10"
    assert len(lines) == 2 + PACKAGES
    assert all(line.endswith(f" since {date_of(ROUNDS - 1, 2)} vote-changed") for line in lines[2:])

    too_slow = []
    for question, repeats in QUESTIONS.items():
        cost = cost_of(server, question, repeats)
        print(f"{question}: {cost:.2f} s with the option, {without[question]:.2f} s without")
        if cost > 2 * without[question]:
            too_slow.append(question)
    assert not too_slow, too_slow
    server.stop()
