#!/usr/bin/env python3
"""Goes back through a long order of releases while players keep asking: many_releases.py [BUILDS]."""
import sys
from concurrent.futures import ThreadPoolExecutor

from harness import *

BUILDS = int(sys.argv[1]) if len(sys.argv) > 1 else 5_000
STEPS = 100
names = [str(number) for number in range(BUILDS)]


def step_back():
    for number in range(BUILDS - 1, BUILDS - 1 - STEPS, -1):
        withdraw(names[number])
        assert get("/release") == {"build": names[number - 1]}


with server(), ThreadPoolExecutor(16) as pool:
    list(pool.map(lambda name: upload_build(name, b"game"), names))
    with timed(f"releasing {BUILDS} builds"):
        for name in names:
            release(name)

with server(), ThreadPoolExecutor(16) as pool:
    with timed(f"going back {STEPS} times, while a player keeps asking"):
        manager = pool.submit(step_back)
        while not manager.done():
            assert get("/release")["build"] is not None
            # Every build has the same size, so this holds whichever is the release by now.
            assert get("/route?free_bytes=4")["download_bytes"] == 4
        manager.result()

    *between, last = names[1 : BUILDS - STEPS]
    list(pool.map(withdraw, between))
    assert get("/release") == {"build": last}
    with timed(f"going back past {len(between)} withdrawn builds"):
        withdraw(last)

with server():
    assert get("/route?free_bytes=4")["to"] == names[0]
    withdraw(names[0])
    assert get("/release") == {"build": None}
