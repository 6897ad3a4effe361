#!/usr/bin/env python3
"""Checks that dating a host's differences costs about as much as reading its role's history.

It compares the server's processor time for two hosts, so the machine's speed doesn't matter.
"""
import datetime
import os
import sys

sys.path.insert(0, os.path.join(os.path.dirname(os.path.abspath(__file__)), "lib"))
from harness import Server, ask, deliver, report


def second(n):
    return f"{(datetime.datetime(2025, 1, 1) + datetime.timedelta(seconds=n)).isoformat()}Z"


def snapshot(host, number, when, role, values):
    lines = [f"set {setting} {value}\n" for setting, value in values.items()]
    parts = ["".join(lines[at:at + 200]) for at in range(0, len(lines), 200)]
    return report(host, number, second(when), f"snapshot {role}", parts)


def own_values(role):
    """Each host joins at its own time, with its own ids, except that two are clones."""
    for index in range(20_000):
        ids = {f"id{n}": max(index, 1) for n in range(20)}
        yield from snapshot(f"{role}{index}", 1, index, role, {**ids, "port": 2222 if index == 0 else 22})


def cost_of_dating(server, host, differences):
    began = server.processor_seconds()
    assert len(ask(f"unusual {host}")) == 2 + differences
    return server.processor_seconds() - began


# In each fleet, host 0 differs only in its port, and host 2 in many settings.
with Server() as server:
    for fleet, differences in [(own_values, 20)]:
        role = fleet.__name__
        deliver(fleet(role))
        one = cost_of_dating(server, f"{role}0", 1)
        many = cost_of_dating(server, f"{role}2", differences)
        assert many <= 4 * one, f"{role}: {many:.2f} s for {differences} differences, {one:.2f} s for one"
    server.stop()
