#!/usr/bin/env python3
"""Plays a build machine and a player's launcher against the built server, with 32 MiB builds."""
import hashlib
import os
import random
import socket
import struct

from harness import *

SIZE = 32 << 20
rng = random.Random(1)


def edited(source, pieces):
    """Returns a new build that has the source's pieces shuffled and a few replaced, and its patch."""
    length = len(source) // pieces
    offsets = list(range(0, len(source), length))
    rng.shuffle(offsets)
    target, patch = [], [b"PAT1"]
    for offset in offsets:
        is_new = rng.random() < 0.05
        target.append(rng.randbytes(length) if is_new else source[offset : offset + length])
        patch.append(insert(target[-1]) if is_new else copy(offset, length))
    return b"".join(target), b"".join(patch)


def apply(patch, source):
    assert patch[:4] == b"PAT1"
    at, output = 4, bytearray()
    while at < len(patch):
        if patch[at : at + 1] == b"C":
            offset, length = struct.unpack_from(">QQ", patch, at + 1)
            output += source[offset : offset + length]
            at += 17
        else:
            (length,) = struct.unpack_from(">Q", patch, at + 1)
            output += patch[at + 9 : at + 9 + length]
            at += 9 + length
    return bytes(output)


def apply_in_place(patch, source, shift):
    """Returns the new build, and the most that its file held on the way."""
    with open("game.data", "w+b", buffering=0) as file:
        file.write(bytes(shift) + source)
        file.seek(0)
        at = 4
        while at < len(patch):
            if patch[at : at + 1] == b"C":
                offset, length = struct.unpack_from(">QQ", patch, at + 1)
                for done in range(0, length, 4096):
                    file.write(os.pread(file.fileno(), min(4096, length - done), offset + shift + done))
                at += 17
            else:
                (length,) = struct.unpack_from(">Q", patch, at + 1)
                file.write(patch[at + 9 : at + 9 + length])
                at += 9 + length
        longest = os.path.getsize("game.data")
        file.truncate()
        file.seek(0)
        return file.read(), longest


def update(name, installed, free, options=""):
    """Follows a route on a disk with this much free space, and returns its steps and the result."""
    disk = len(installed) + free
    steps = get(f"/route?from={name}&free_bytes={free}{options}")["steps"]
    for step in steps:
        half = step["bytes"] // 2  # Each download breaks off, and is resumed.
        download = b"".join(
            fetch("GET", step["url"], status=206, headers={"range": f"bytes={part}"})
            for part in [f"0-{half - 1}", f"{half}-"]
        )
        assert hashlib.sha256(download).hexdigest() == step["sha256"]
        if step["kind"] == "full":
            assert len(download) <= disk
            installed = download
        elif step["kind"] == "patch_in_place":
            installed, longest = apply_in_place(download, installed, step["shift_bytes"])
            assert len(download) + longest <= disk
        else:
            output = apply(download, installed)
            assert len(installed) + len(download) + len(output) <= disk
            installed = output
        assert hashlib.sha256(installed).hexdigest() == step["build_sha256"]
    return [step["kind"] for step in steps], installed


first = rng.randbytes(SIZE)
second, coarse_patch = edited(first, 64)
third, fine_patch = edited(second, 1 << 17)
last_byte_wrong = b"PAT1" + insert(third[:-1] + bytes([third[-1] ^ 1]))

with server():
    for name, contents in [("1", first), ("2", second), ("3", third)]:
        upload_build(name, contents)
    release("3")
    wrong = upload_patch("1", "3", last_byte_wrong)
    right = [upload_patch("1", "2", coarse_patch), upload_patch("2", "3", fine_patch)]

# The server was killed while it tested those patches.
with server() as process:
    with timed("testing the patches"):
        assert [after_test(patch)["status"] for patch in right] == ["verified", "verified"]
        assert after_test(wrong)["flaw"] == f"the output differs from the target at byte {SIZE - 1}"

    needed = SIZE + max(len(coarse_patch), len(fine_patch))
    assert update("1", first, needed) == (["patch", "patch"], third)
    assert update("1", first, needed - 1) == (["full"], third)
    assert update("1", first, needed - 1, "&in_place=true")[1] == third

    shifts = [get(f"/patches/{patch}", BUILDER)["shift_bytes"] for patch in right]
    needed = max(len(coarse_patch) + shifts[0], len(fine_patch) + shifts[1])
    assert update("1", first, needed, "&in_place=true") == (["patch", "patch_in_place"], third)
    assert update("1", first, needed - 1, "&in_place=true") == (["full"], third)

    # An interrupted step leaves a file that's no build, and a full download takes its place.
    ruined = bytes(shifts[0]) + first
    assert update("", ruined, 0, f"&in_place=true&installed_bytes={len(ruined)}") == (["full"], third)
    assert get("/report", MANAGER) == {"to": "3", "unused_patches": [], "full_downloads": []}

    # An upload that breaks off stores nothing.
    files = sorted(os.listdir("data/files"))
    with socket.create_connection(("127.0.0.1", int(os.environ["PORT"]))) as connection:
        head = f"PUT /builds/4 HTTP/1.1\r\nhost: localhost\r\nauthorization: Bearer {BUILDER}\r\n"
        connection.sendall(f"{head}content-length: {SIZE}\r\n\r\n".encode() + third[:-1])
        connection.shutdown(socket.SHUT_WR)
        connection.recv(1)
    fetch("GET", "/builds/4", token=BUILDER, status=404)

    process.terminate()
    assert process.wait(30) == 0
    assert sorted(os.listdir("data/files")) == files
