#!/usr/bin/env python3
"""Has the built program, $PROGRAM, list files with awkward names, and bash read those names back."""
import os
import subprocess
import unicodedata


def run(*command):
    return subprocess.run(command, capture_output=True, check=True, timeout=60).stdout


middles = [bytes([byte]) for byte in range(1, 256) if byte != ord("/")]
middles += [c.encode() for c in "\x85\x9bé\u2028\u202e\u2066\ufffd\U0010fe41\U0010fe80\U0010feff"]
middles += [b"\xe2\x80", b"\xed\xa0\x80", b"\xc0\xaf"]

# Each comes before a hexadecimal digit, both alone and in a name that's sure to be quoted.
names = [start + middle + b"a" for start in [b"f", b"$'"] for middle in middles]

program = os.environ["PROGRAM"]
run(program, "sample", "--out", "samples", "--count", str(len(names)), "--bugs", "1")
for sample, name in zip(os.listdir(b"samples"), names):
    os.rename(b"samples/" + sample, name)

groups = int(run(program, "add", *names).split()[3])
listing = b"".join(run(program, "members", f"G{n + 1}") for n in range(groups)).decode()
lines = listing.splitlines()
assert not [c for line in lines for c in line if unicodedata.category(c) == "Cc"]

plain = [line.encode() for line in lines if not line.startswith("$'")]
quoted = [line for line in lines if line.startswith("$'")]
unquoted = run("bash", "-c", f"printf '%s\\0' {' '.join(quoted)}".encode()).split(b"\0")[:-1]
assert sorted(plain + unquoted) == sorted(names)
