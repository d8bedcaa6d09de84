#!/usr/bin/env python3
"""Times routes and the report for a game with a long history: long_history.py [BUILDS [PATCHES]].

PATCHES is how many lead into each build. Run it in an empty folder, with the built server's path
in PROGRAM and a free port in PORT.
"""
import itertools
import os
import random
import sys
from concurrent.futures import ThreadPoolExecutor

sys.path.insert(0, os.path.join(os.path.dirname(__file__), "..", "test"))
from harness import *

BUILDS = int(sys.argv[1]) if len(sys.argv) > 1 else 5_000
PATCHES = int(sys.argv[2]) if len(sys.argv) > 2 else 19
rng = random.Random(1)

# This is the report's hard case. The game has been shrinking, so as the room goes down, the old
# patches stop fitting one at a time.
sizes = [60_000 - 30_000 * build // BUILDS + rng.randrange(2_000) for build in range(BUILDS)]
links = [
    (to - distance, to, rng.randrange(4 * distance))
    for to in range(BUILDS)
    for distance in [n * n for n in range(1, PATCHES + 1)]
    if distance <= to
]


def add_patch(link):
    source, target, new_bytes = link
    old_bytes = sizes[target] - new_bytes
    copies = copy(0, old_bytes // 2) + copy(0, old_bytes - old_bytes // 2)
    return upload_patch(source, target, b"PAT1" + insert(bytes(new_bytes)) + copies)


def ask(build, options="free_bytes=100000"):
    route = get(f"/route?from={build}&{options}")
    assert route["steps"][-1]["build"] == route["to"]


with server() as process, ThreadPoolExecutor(16) as pool:
    with timed(f"uploading {BUILDS} builds"):
        list(pool.map(lambda build: upload_build(build, bytes(sizes[build])), range(BUILDS)))
    with timed(f"uploading and testing {len(links)} patches"):
        ids = list(pool.map(add_patch, links))
        assert all(patch["status"] == "verified" for patch in pool.map(after_test, ids))

    release(str(BUILDS - 1))
    with timed("1,000 routes"):
        list(pool.map(ask, [rng.randrange(BUILDS - 1) for _ in range(1_000)]))
    with timed("1,000 routes in place"):
        list(pool.map(lambda _: ask(rng.randrange(BUILDS - 1), "free_bytes=25000&in_place=true"), range(1_000)))
    with timed("1,000 routes for 200 players at once, during uploads"), ThreadPoolExecutor(200) as crowd:
        routes = [crowd.submit(ask, rng.randrange(BUILDS - 1)) for _ in range(1_000)]
        for number in itertools.takewhile(lambda _: not routes[-1].done(), itertools.count()):
            upload_build(f"nightly-{number}", b"x")
        for route in routes:
            route.result()
    with timed("the report, while players keep asking"):
        pending = pool.submit(get, "/report", MANAGER)
        while not pending.done():
            list(pool.map(ask, [rng.randrange(BUILDS - 1) for _ in range(200)]))
        report = pending.result()
    print(len(report["unused_patches"]), "unused patches,", len(report["full_downloads"]), "full downloads")
    with timed("the report for a given free space"):
        limited = get("/report?free_bytes=25000&in_place=true", MANAGER)
        assert limited["unused_patches"] == report["unused_patches"]
    print(len(limited["full_downloads"]), "full downloads")
    with timed("a check, while players keep asking"):
        fetch("POST", "/check", token=MANAGER, status=202)
        while get("/check", MANAGER)["running"]:
            list(pool.map(ask, [rng.randrange(BUILDS - 1) for _ in range(200)]))
        assert after_check() == {"running": False, "damaged_builds": [], "damaged_patches": []}
    print(peak_memory(process))

    os.rename("data/files", "elsewhere")
    with timed("a check that finds every file missing"):
        fetch("POST", "/check", token=MANAGER, status=202)
        assert after_check()["damaged_patches"] == sorted(ids)
    os.rename("elsewhere", "data/files")
    with timed("a check that finds them all again"):
        fetch("POST", "/check", token=MANAGER, status=202)
        assert after_check() == {"running": False, "damaged_builds": [], "damaged_patches": []}
    print(peak_memory(process))
