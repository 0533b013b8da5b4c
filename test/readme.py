#!/usr/bin/env python3
"""Runs README.md's example with the built program, $PROGRAM, and checks that it prints as shown."""
import os
import pathlib
import re
import subprocess

readme = (pathlib.Path(__file__).resolve().parent.parent / "README.md").read_text()
commands, shown = re.search(r"```sh\n(.*?)```.*?```\n(.*?)```", readme, re.DOTALL).groups()

os.mkdir("tmp")
os.symlink(os.environ["PROGRAM"], "tmp/main")
example = subprocess.run(["sh", "-e", "-c", commands], capture_output=True, text=True)
assert (example.returncode, example.stdout, example.stderr) == (3, shown, ""), example
