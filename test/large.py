#!/usr/bin/env python3
"""Runs the built program, $PROGRAM, on many dumps and on huge ones.

The dumps are written here from the format's description, and not by the program's own writer.
"""
import os
import random
import struct
import subprocess
import sys
import time
import zlib

DUMPS = int(sys.argv[1]) if len(sys.argv) > 1 else 20_000
BAD_READ, STACK_OVERFLOW = 0, 5
STACK = 0xC000_0000
rng = random.Random(1)


def write_dump(path, functions, fault=BAD_READ, size=0x4000_0000):
    base = rng.randrange(1, 0x4000) * 0x10000
    body = b"WRN1" + struct.pack("<IQIIII", fault, rng.getrandbits(64), base, STACK, STACK, 1)
    body += struct.pack("<16sII", b"app", base, size)
    links = [STACK + 12 * depth for depth in range(1, len(functions))] + [0]
    body += b"".join(struct.pack("<III", link, base + 16 * f, 0) for link, f in zip(links, functions))
    with open(path, "wb") as file:
        file.write(body + struct.pack("<I", zlib.crc32(body)))


def add(folder, expected, catalog=None):
    start = time.monotonic()
    command = [os.environ["PROGRAM"], "add", folder, "--catalog", catalog or folder + ".catalog"]
    result = subprocess.run(command, capture_output=True, text=True, check=True, timeout=60)
    heading = result.stdout.partition("\n")[0]
    print(f"{folder}: {heading}, in {time.monotonic() - start:.2f} s")
    assert heading.startswith(expected), f"expected {expected}"
    return result.stdout


# Every dump faults in the same function and starts a group, so only the index saves comparing each
# pair. The second and third frames are the dump's own, and the rest are common.
os.mkdir("distinct")
for n in range(DUMPS):
    write_dump(f"distinct/{n}", [0, 100 + 2 * n, 101 + 2 * n] + rng.sample(range(1, 100), 13))
add("distinct", f"{DUMPS:,} dumps in {DUMPS:,} groups")

# Every dump is replaced by another at its path, and is then found again where it was moved to.
os.rename("distinct", "moved")
os.mkdir("distinct")
for n in range(DUMPS):
    write_dump(f"distinct/{n}", [1])
heading = f"{2 * DUMPS:,} dumps in {DUMPS + 1:,} groups, 1 new"
assert add("distinct", heading).count(" [replaced] ") == DUMPS
ranking = add("moved", heading, "distinct.catalog")
assert ranking.count("typical: moved/") == DUMPS and "[replaced]" not in ranking

# The index's worst case: no frame is rare.
os.mkdir("common")
for n in range(DUMPS):
    write_dump(f"common/{n}", [0] + rng.sample(range(1, 300), 15))
add("common", f"{DUMPS:,} dumps in ")

# Each stack of a million calls lands with a shallow one.
os.mkdir("deep")
write_dump("deep/recursion", [1] + [2, 3] * 500_000 + [4])
write_dump("deep/recursion-shallow", [1, 2, 4])
write_dump("deep/overflow", [6] + [5, 6] * 500_000 + [4], STACK_OVERFLOW)
write_dump("deep/overflow-shallow", [5, 6, 4], STACK_OVERFLOW)
write_dump("deep/no-recursion", list(range(10, 1_000_010)))
write_dump("deep/no-recursion-shallow", list(range(10, 26)))
add("deep", "6 dumps in 3 groups")

# The first helper matches only the outermost of a million calls, and the second matches none.
matched, idle = f"app+{16 * 1_000_009:#x}", "app+0x1"
command = [os.environ["PROGRAM"], "add", "deep", "--helper", matched, "--helper", idle]
warnings = subprocess.run(command, capture_output=True, text=True, check=True, timeout=60).stderr
assert len(warnings.splitlines()) == 1 and f" {idle} " in warnings

# Two releases have 200,000 functions each, in opposite orders, and each crash happens in both.
FUNCTIONS = 200_000
releases = {0x1000_0000: range(FUNCTIONS), 0x2000_0000: range(FUNCTIONS)[::-1]}
os.mkdir("mapped")
with open("app.map", "w") as file:
    for size, places in releases.items():
        file.write(f"module app {size:#x}\n")
        file.writelines(f"{16 * place:#x} function_{n}\n" for n, place in enumerate(places))
        for n in range(DUMPS // 2):
            write_dump(f"mapped/{size}-{n}", [places[n + 1], places[0]], size=size)

# A catalog is first given stale maps, with other names, and then corrected.
with open("app.map") as right, open("stale.map", "w") as stale:
    stale.write(right.read().replace("function_", "stale_"))

for arguments in [["stale.map"], ["stale.map"], ["--replace", "app.map"], ["app.map"]]:
    start = time.monotonic()
    command = [os.environ["PROGRAM"], "symbols", *arguments, "--catalog", "mapped.catalog"]
    listed = subprocess.run(command, capture_output=True, text=True, check=True, timeout=60).stdout
    print(f"{' '.join(arguments)}: in {time.monotonic() - start:.2f} s")
    assert listed == "app 0x10000000  200,000 functions\napp 0x20000000  200,000 functions\n"

ranking = add("mapped", f"{DUMPS:,} dumps in {DUMPS // 2:,} groups")
assert ranking.count(" 2 dumps ") == ranking.count(" < app:function_0\n") == DUMPS // 2
