#!/usr/bin/env python3
"""Checks that dating a host's differences costs about as much as reading its role's history.

It compares the server's processor time for two hosts, so the machine's speed doesn't matter.
"""
import os
import sys

sys.path.insert(0, os.path.join(os.path.dirname(os.path.abspath(__file__)), "lib"))
from harness import Server, date, in_parts, report
from timing import cost_of, is_within


def snapshot(host, number, when, role, values):
    return report(host, number, date(seconds=when), f"snapshot {role}", in_parts(values, 200))


def is_marked(index, n):
    """Picks other hosts for each setting, since settings with the same history are dated together."""
    return index >= 10 and n >> (index - 10) & 1


def own_values(role):
    """Each host joins at its own time, with its own ids, except that two are clones."""
    for index in range(20_000):
        ids = {f"id{n}": max(index, 1) for n in range(20) if not is_marked(index, 1 << n)}
        yield from snapshot(f"{role}{index}", 1, index, role, {**ids, "port": 2222 if index == 0 else 22})


def packages(index):
    versions = {f"package/library-{n}": 1 if index == 2 else 3 if is_marked(index, n) else 2 for n in range(1000)}
    return {**versions, "port": 2222 if index == 0 else 22}


def gaps(role):
    """Each host loses a change after every snapshot."""
    for day in range(20):
        for index in range(150):
            host, when = f"{role}{index}", day * 86_400 + index
            yield from snapshot(host, 3 * day + 1, when, role, packages(index))
            yield from report(host, 3 * day + 2, date(seconds=when + 3600), "change", [""])


def strays(role):
    """One host has packages that the others lack."""
    for index in range(20_000):
        values = {f"package/library-{n}": 1 for n in range(300 if index < 20 else 0) if index == 2 or is_marked(index, n)}
        yield from snapshot(f"{role}{index}", 1, index, role, {**values, "port": 2222 if index == 0 else 22})


# In each fleet, host 0 differs only in its port, and host 2 in many settings.
with Server() as server:
    too_slow = []
    for fleet, differences in [(own_values, 20), (gaps, 1000), (strays, 300)]:
        role = fleet.__name__
        server.deliver(fleet(role))
        one, many = f"unusual {role}0", f"unusual {role}2"
        assert [len(server.ask(question)) for question in (one, many)] == [2 + 1, 2 + differences]

        # These questions are slow, so they get fewer rounds.
        if not is_within(4, role, lambda: cost_of(server, many) / cost_of(server, one), rounds=9):
            too_slow.append(role)
    assert not too_slow, too_slow
    server.stop()
