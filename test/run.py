#!/usr/bin/env python3
"""Tries the built server with real sockets: a fleet, the largest report, conflicts, a kill and a shutdown."""
import os
import sys

sys.path.insert(0, os.path.join(os.path.dirname(os.path.abspath(__file__)), "lib"))
from fleets import try_fleet
from harness import Server, ask, date, deliver, report, reuse, sign


def largest_parts(number):
    """Fills 1,000 datagrams to 8,192 bytes each, with as many settings as fit."""
    for position in range(1, 1001):
        room = 8192 - len(sign("big", f"report big {number} {position}/1000 {date()} snapshot huge\n"))
        lines = "".join(f"set {position:03x}{i + number * 300:03x}\n" for i in range(720))
        yield lines + f"set pad{position} ".ljust(room - len(lines), "x")


with Server() as server:
    try_fleet(hosts=50, packages=1000, days=5)
    for number in (1, 2):
        deliver(report("big", number, date(days=number), "snapshot huge", list(largest_parts(number))))
    # Each conflict is dated before all of the snapshots, so thousands hold at each one.
    many = 20_000
    deliver(part for n in range(1, many + 1) for part in report("reset", n, date(days=n // 100 + 1), "snapshot odd", [""]))
    deliver(part for n in range(1, many + 1) for part in reuse("reset", n, date(), many))
    before = ask("drift web")

    server.kill()
    server.start()
    assert ask("drift web") == before
    assert len(ask("settings big")) == 1 + 721_000
    assert ask("unusual big") == ["big huge certain", "role huge voters 1 uncertain 0"]
    assert ask("history big 0013fc") == [f"{date(days=1)} huge absent", f'{date(days=2)} huge ""']
    assert ask(f"settings reset at {date(days=1)}") == [f"reset odd uncertain conflict 99-{many}"]
    assert ask("unusual reset") == [f"reset odd uncertain conflict {many}"]
    assert ask("history reset a") == [f"{date()} - uncertain", f"{date(days=1)} odd uncertain"]
    server.stop()
