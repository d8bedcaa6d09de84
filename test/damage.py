#!/usr/bin/env python3
"""Damages the built server's files in ways that need a real disk, real sockets or a real limit."""
import contextlib
import glob
import http.client
import os
import resource
import shutil
import time
from concurrent.futures import ThreadPoolExecutor

from harness import *

LARGE = bytes(64 << 20)
SMALL = [f"{number:04}" for number in range(1_100)]  # more than one batch of a check


def paths_with_size(size):
    return [path for path in glob.glob("data/files/*") if os.path.getsize(path) == size]


with server() as process:
    upload_build("large", LARGE)
    (large,) = paths_with_size(len(LARGE))

    # A file that's cut short in the middle of a download is marked.
    player = http.client.HTTPConnection("127.0.0.1", int(os.environ["PORT"]))
    player.request("GET", "/builds/large/file")
    download = player.getresponse()
    os.truncate(large, len(LARGE) // 2)
    with contextlib.suppress(http.client.IncompleteRead, ConnectionResetError):
        download.read()
        raise AssertionError("the download should have broken off")
    wait_until(lambda: get("/check", MANAGER)["damaged_builds"] == ["large"], seconds=30)
    fetch("PUT", "/builds/large", LARGE, BUILDER)

    # With no file descriptor to spare, nothing is marked, and a check waits.
    limits = resource.prlimit(process.pid, resource.RLIMIT_NOFILE)
    resource.prlimit(process.pid, resource.RLIMIT_NOFILE, (3, limits[1]))
    fetch("POST", "/check", token=MANAGER, status=202)
    time.sleep(1)
    assert get("/check", MANAGER) == {"running": True, "damaged_builds": [], "damaged_patches": []}
    resource.prlimit(process.pid, resource.RLIMIT_NOFILE, limits)
    assert after_check()["damaged_builds"] == []

    # A sound file that's touched during every try isn't marked, and the check still ends.
    fetch("POST", "/check", token=MANAGER, status=202)
    deadline = time.monotonic() + 120
    while get("/check", MANAGER)["running"]:
        assert time.monotonic() < deadline, "the check didn't end"
        os.utime(large)
        time.sleep(0.002)
    assert get("/check", MANAGER)["damaged_builds"] == []

    # A check marks a patch whose file is a link to itself, and an upload mends that.
    old = os.urandom(1_000)
    patch = b"PAT1" + copy(0, 400) + insert(b"0123456789") + copy(400, 600)
    upload_build("a", old)
    upload_build("b", old[:400] + b"0123456789" + old[400:])
    patch_id = upload_patch("a", "b", patch)
    assert after_test(patch_id)["status"] == "verified"
    (path,) = paths_with_size(len(patch))
    os.remove(path)
    os.symlink(os.path.basename(path), path)
    fetch("POST", "/check", token=MANAGER, status=202)
    assert after_check() == {"running": False, "damaged_builds": [], "damaged_patches": [patch_id]}
    assert b'"damaged_file"' in fetch("GET", f"/patches/{patch_id}/file", status=410)
    assert [step["url"] for step in get("/route?from=a&to=b&free_bytes=2000&in_place=true")["steps"]] == ["/builds/b/file"]
    fetch("POST", "/patches?from=a&to=b", patch, BUILDER)
    assert get("/check", MANAGER)["damaged_patches"] == []
    assert fetch("GET", f"/patches/{patch_id}/file") == patch

    with ThreadPoolExecutor(16) as pool:
        list(pool.map(lambda name: upload_build(name, name.encode()), SMALL))
    for path in paths_with_size(4):
        with open(path, "w") as file:
            file.write("junk")
    os.remove(large)
    os.mkdir(large)
    fetch("POST", "/check", token=MANAGER, status=202)

# The server was killed as that check began.
with server():
    assert after_check()["damaged_builds"] == SMALL + ["large"]

    # An upload makes a lost folder of files again, for the server's user alone.
    shutil.rmtree("data/files")
    fetch("PUT", "/builds/a", old, BUILDER)
    assert fetch("GET", "/builds/a/file") == old
    assert os.stat("data/files").st_mode & 0o777 == 0o700

    # But with the store gone too, a crash would lose the upload, so it isn't accepted.
    shutil.rmtree("data")
    fetch("PUT", "/builds/c", b"abc", BUILDER, 503)
