#!/usr/bin/env python3
"""Runs the commands in README.md's console blocks, and checks that they print what's shown."""
import os
import re
import shutil
import subprocess
from pathlib import Path

project = Path(__file__).resolve().parent.parent
for folder in ["example", "example-biennials"]:
    shutil.copytree(project / folder, folder)
os.mkdir("tmp")
os.symlink(os.environ["PROGRAM"], "tmp/main")

readme = (project / "README.md").read_text(encoding="utf-8")
blocks = re.findall(r"^```console\n(.*?)^```$", readme, re.DOTALL | re.MULTILINE)
assert blocks, "README.md shows no commands"
for block in blocks:
    for step in re.split(r"^\$ ", block, flags=re.MULTILINE)[1:]:
        command, shown = step.split("\n", 1)
        printed = subprocess.check_output(command, shell=True, text=True)
        assert printed == shown, f"{command} printed:\n{printed}"
