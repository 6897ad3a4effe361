#!/usr/bin/env python3
"""Runs README.md's example twice, and checks that it prints just what README.md shows."""
import os
import pathlib
import re
import subprocess

readme = (pathlib.Path(__file__).resolve().parent.parent / "README.md").read_text()
example, shown = (re.search(f"```{kind}\n(.*?)```", readme, re.DOTALL)[1] for kind in ("bash", "text"))
example = example.replace("tmp/main", '"$PROGRAM"').replace("7400", os.environ["PORT"])

for _ in range(2):
    ran = subprocess.run(["bash", "-c", example], stdout=subprocess.PIPE, stderr=subprocess.STDOUT, text=True, timeout=300)
    assert (ran.returncode, ran.stdout) == (0, shown), ran.stdout
