#!/usr/bin/env python3
"""Runs the example in README.md, and checks that it prints the replies that it shows."""
import os
import pathlib
import re
import subprocess

from service import ADMIN, PORT, running

readme = (pathlib.Path(__file__).parent.parent / "README.md").read_text(encoding="utf-8")
example = re.search(r"## An example.*?```sh\n(.*?)```", readme, re.DOTALL)[1]
shown = re.findall(r"#> (.*)", example)

with running():
    output = subprocess.check_output(
        ["bash", "-eu", "-c", example.replace(":8080", f":{PORT}")],
        env=dict(os.environ, ADMIN_TOKEN=ADMIN), text=True)

replies = [line for line in output.splitlines() if line]
assert shown and len(replies) == len(shown), output
for expected, reply in zip(shown, replies):
    assert re.fullmatch(".*".join(map(re.escape, expected.split("…"))), reply), (expected, reply)
