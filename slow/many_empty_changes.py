#!/usr/bin/env python3
"""Times questions after a month in which each host sent an empty change every five minutes.

Run it in an empty folder, with the built server's path in PROGRAM and a free port in PORT.
"""
import os
import sys

sys.path.insert(0, os.path.join(os.path.dirname(os.path.abspath(__file__)), "..", "test", "lib"))
from fleets import try_empty_changes
from harness import Server

with Server("--silent-after", "7") as server:
    try_empty_changes(server, minutes_apart=5)
    server.stop()
