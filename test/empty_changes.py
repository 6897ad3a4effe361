#!/usr/bin/env python3
"""Checks that empty changes add to a question at most five times what `hosts` takes after them.

It compares the server's processor time for the two, so the machine's speed doesn't matter.
"""
import os
import random
import sys

sys.path.insert(0, os.path.join(os.path.dirname(os.path.abspath(__file__)), "lib"))
from fleets import adds_little, try_empty_changes
from harness import Server, date, report

HOSTS, CHANGES = 8, 2_500

# What a host does each minute is drawn from one of these lists.
SHAPES = {
    "only-empty": ["empty"],
    "among-edits": ["empty", "empty", "edit"],
    "in-two-parts": ["empty", "empty-in-two"],
    "in-many-parts": ["empty"] * 7 + ["empty-in-sixteen"],
    "some-lost": ["empty"] * 4 + ["lost"],
    "everything": ["empty"] * 100 + ["empty-in-two", "edit", "lost"] * 10 + ["half-lost"],
}
PART_COUNTS = {"empty-in-two": 2, "empty-in-sixteen": 16, "half-lost": 2}


def history(role, index, steps):
    """Host 0 differs, and loses nothing, so that it has a `since` to find. Each ends with a snapshot."""
    host, number = f"{role}{index}", 1
    snapshot = [f"set port {2222 if index == 0 else 22}\n"]
    yield from report(host, 1, date(), f"snapshot {role}", snapshot)
    for at, step in steps:
        if index == 0 and step in ("lost", "half-lost"):
            continue
        number += 1
        parts = [f"set backup {at}\n"] if step == "edit" else [""] * PART_COUNTS.get(step, 1)
        datagrams = list(report(host, number, date(minutes=at), "change", parts))
        yield from datagrams[:{"lost": 0, "half-lost": 1}.get(step)]
    yield from report(host, number + 1, date(minutes=CHANGES + 1), f"snapshot {role}", snapshot)


def too_slow_for(name, choices):
    """The role `lean` has the same histories as `full`, less the empty changes."""
    print(name, flush=True)
    drawn = random.Random(name)
    steps = [(at, drawn.choice(choices)) for at in range(1, CHANGES + 1)]
    lean = [(at, step) for at, step in steps if not step.startswith("empty")]
    with Server("--silent-after", "1", data=name) as server:
        for index in range(HOSTS):
            server.deliver(history("full", index, steps))
            server.deliver(history("lean", index, lean))

        before, after = f"at {date(minutes=CHANGES)}", f"at {date(minutes=CHANGES + 1)}"
        assert server.ask(f"unusual full0 {after}")[-1].startswith('differs port "2222"')
        topics = [f"normal ROLE {before}", f"drift ROLE {before}", f"unusual ROLE0 {before}", f"unusual ROLE0 {after}"]
        pairs = [(topic.replace("ROLE", "full"), topic.replace("ROLE", "lean")) for topic in topics]
        slow = [(name, full) for full, lean in pairs if not adds_little(server, full, lean, f"hosts {before}")]
        server.stop()

    return slow


too_slow = [found for name, choices in SHAPES.items() for found in too_slow_for(name, choices)]
assert not too_slow, too_slow

with Server("--silent-after", "7") as server:
    try_empty_changes(server, minutes_apart=20)
    server.stop()
