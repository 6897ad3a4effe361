#!/usr/bin/env python3
"""Checks that empty changes add to a question at most five times what `hosts` takes after them.

It compares the server's processor time for the two, so the machine's speed doesn't matter.
"""
import os
import sys

sys.path.insert(0, os.path.join(os.path.dirname(os.path.abspath(__file__)), "lib"))
from harness import Server, try_empty_changes

with Server("--silent-after", "7") as server:
    try_empty_changes(server, minutes_apart=20)
    server.stop()
