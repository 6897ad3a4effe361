#!/usr/bin/env python3
"""Times a month of a large role, and the most hosts that the register holds.

Run it in an empty folder, with the built server's path in PROGRAM and a free port in PORT.
"""
import os
import sys

sys.path.insert(0, os.path.join(os.path.dirname(os.path.abspath(__file__)), "..", "test", "lib"))
from fleets import try_fleet
from harness import Server, date, report
from timing import cost_of

with Server() as server:
    try_fleet(server, hosts=1000, packages=2000, days=30)

    server.deliver(
        datagram
        for index in range(99_000)
        for datagram in report(f"edge{index}", 1, date(), "snapshot edge", [f"set id {max(index, 1)}\n"])
    )
    assert len(server.ask("hosts")) == 100_000
    assert len(server.ask("drift edge")) == 1 + 2 * 98_998
    assert server.ask("unusual edge7")[2].endswith(f"since {date()} joined")

    for question in ["drift web", "unusual web0", "normal web", "history web1 backup", "hosts", "drift edge", "unusual edge7"]:
        print(f"{cost_of(server, question):6.2f} s  {question}")

    with open(f"/proc/{server.process.pid}/status") as status:
        print(*(line for line in status if line.startswith("VmHWM")), end="")
    server.stop()
