#!/usr/bin/env python3
"""Uploads, tests and downloads builds whose offsets need more than 32 bits: large_files.py [GIB].

Run it in an empty folder, with the built server's path in PROGRAM and a free port in PORT.
"""
import os
import random
import sys

sys.path.insert(0, os.path.join(os.path.dirname(__file__), "..", "test"))
from harness import *

MIB = 1 << 20
BLOCKS = int(sys.argv[1]) << 10 if len(sys.argv) > 1 else 5 << 10
NOISE = random.Random(1).randbytes(MIB - 8)


def block(number):
    return number.to_bytes(8, "big") + NOISE


def patch_of(numbers):
    return b"PAT1" + b"".join(copy(number * MIB, MIB) for number in numbers)


backward = list(reversed(range(BLOCKS)))

with server() as process:
    with timed(f"uploading two builds of {BLOCKS} MiB"):
        upload_build("1", map(block, range(BLOCKS)))
        upload_build("2", map(block, backward))
    with timed("testing a right patch"):
        right = after_test(upload_patch("1", "2", patch_of(backward)))
        assert (right["status"], right["shift_bytes"]) == ("verified", (BLOCKS - 1) * MIB)
    (step,) = get(f"/route?from=1&to=2&in_place=true&free_bytes={right['bytes'] + right['shift_bytes']}")["steps"]
    assert (step["kind"], step["shift_bytes"]) == ("patch_in_place", right["shift_bytes"])
    with timed("testing one whose last copy is wrong"):
        flaw = after_test(upload_patch("1", "2", patch_of(backward[:-1] + [1])))["flaw"]
        assert flaw == f"the output differs from the target at byte {(BLOCKS - 1) * MIB + 7}"

    last_block = {"range": f"bytes={(BLOCKS - 1) * MIB}-"}
    assert fetch("GET", "/builds/2/file", status=206, headers=last_block) == block(0)

    for name in os.listdir("data/files"):
        if os.path.getsize(f"data/files/{name}") == BLOCKS * MIB:
            with open(f"data/files/{name}", "r+b") as file:
                file.seek(-1, os.SEEK_END)
                file.write(bytes([NOISE[-1] ^ 1]))
    with timed("checking both builds, whose last bytes are wrong"):
        fetch("POST", "/check", token=MANAGER, status=202)
        assert after_check() == {"running": False, "damaged_builds": ["1", "2"], "damaged_patches": []}
    print(peak_memory(process))
