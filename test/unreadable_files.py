#!/usr/bin/env python3
"""Times checks of many builds that the built server may not read: unreadable_files.py [BUILDS]."""
import os
import sys
from concurrent.futures import ThreadPoolExecutor
from pathlib import Path

from harness import *

BUILDS = int(sys.argv[1]) if len(sys.argv) > 1 else 5_000
ELSEWHERE = Path("elsewhere").absolute()


def check_without(paths, seconds):
    """Checks while these files are links that lead out of the server's data."""
    names = sorted(path.read_text() for path in paths)
    for path in paths:
        path.symlink_to(path.rename(ELSEWHERE / path.name))
    with timed(f"a check with {len(paths)} of {BUILDS} files unreadable"):
        fetch("POST", "/check", token=MANAGER, status=202)
        assert after_check(seconds)["damaged_builds"] == names
    for path in paths:
        os.replace(ELSEWHERE / path.name, path)


with server():
    with ThreadPoolExecutor(16) as pool:
        list(pool.map(lambda number: upload_build(number, str(number)), range(BUILDS)))
    files = sorted(Path("data/files").iterdir())
    ELSEWHERE.mkdir()

    check_without(files[:: BUILDS // 100], seconds=15)  # Every batch of the check has some of these.
    check_without(files, seconds=60)
    check_without([], seconds=60)
