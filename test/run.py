#!/usr/bin/env python3
"""Tries the built server with real sockets: a fleet, the largest report, conflicts, a second
server, a kill and a shutdown.
"""
import os
import subprocess
import sys

sys.path.insert(0, os.path.join(os.path.dirname(os.path.abspath(__file__)), "lib"))
from fleets import try_fleet
from harness import ENVIRONMENT, PORT, Server, date, report, reuse, sign


def largest_parts(number):
    """Fills 1,000 datagrams to 8,192 bytes each, with as many settings as fit."""
    for position in range(1, 1001):
        room = 8192 - len(sign("big", f"report big {number} {position}/1000 {date()} snapshot huge\n"))
        lines = "".join(f"set {position:03x}{i + number * 300:03x}\n" for i in range(720))
        yield lines + f"set pad{position} ".ljust(room - len(lines), "x")


with Server() as server:
    try_fleet(server, hosts=50, packages=1000, days=5)
    for number in (1, 2):
        server.deliver(report("big", number, date(days=number), "snapshot huge", list(largest_parts(number))))
    # Each conflict is dated before all of the snapshots, so thousands hold at each one.
    many = 20_000
    server.deliver(part for n in range(1, many + 1) for part in report("reset", n, date(days=n // 100 + 1), "snapshot odd", [""]))
    server.deliver(part for n in range(1, many + 1) for part in reuse("reset", n, date(), many))
    before = server.ask("drift web")

    # A second server on the same data gives up, and the first carries on.
    assert subprocess.run(Server(port=PORT + 1).command, env=ENVIRONMENT, timeout=60).returncode == 3
    assert server.ask("drift web") == before

    server.kill()
    server.start()
    assert server.ask("drift web") == before
    assert len(server.ask("settings big")) == 1 + 721_000
    assert server.ask("unusual big") == ["big huge certain", "role huge voters 1 uncertain 0"]
    assert server.ask("history big 0013fc") == [f"{date(days=1)} huge absent", f'{date(days=2)} huge ""']
    assert server.ask(f"settings reset at {date(days=1)}") == [f"reset odd uncertain conflict 99-{many}"]
    assert server.ask("unusual reset") == [f"reset odd uncertain conflict {many}"]
    assert server.ask("history reset a") == [f"{date()} - uncertain", f"{date(days=1)} odd uncertain"]
    server.stop()
