#!/usr/bin/env python3
"""Runs README.md's examples in order with the built program, $PROGRAM.

No `sh` block may fail or warn, and a `text` block is how the output of the one before it ends.
"""
import os
import pathlib
import re
import subprocess

readme = (pathlib.Path(__file__).resolve().parent.parent / "README.md").read_text()
blocks = re.findall(r"^```(sh|text)\n(.*?)^```$", readme, re.MULTILINE | re.DOTALL)
assert blocks

os.mkdir("bin")
os.symlink(os.environ["PROGRAM"], "bin/dumpsort")
os.environ["PATH"] = os.path.abspath("bin") + os.pathsep + os.environ["PATH"]

for kind, block in blocks:
    if kind == "sh":
        result = subprocess.run(["sh", "-ec", block], capture_output=True, text=True, timeout=60)
        assert (result.returncode, result.stderr) == (0, ""), f"{block}\n{result.stderr}"
    else:
        assert result.stdout.endswith(block), result.stdout
