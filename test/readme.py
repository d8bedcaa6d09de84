#!/usr/bin/env python3
"""Runs README.md's "Try it". A comment after a command there is a part of what it has to print."""
import os
import re
import shutil
import subprocess
import sys
from pathlib import Path

from harness import *

if not shutil.which("curl"):
    Path(os.environ["SKIP_FILE"]).write_text("the example needs curl")
    sys.exit()

readme = (Path(__file__).parent.parent / "README.md").read_text()
_start_server, *blocks = re.findall(r"```sh\n(.*?)```", readme, re.S)
example = "".join(blocks).replace("127.0.0.1:8080", f"127.0.0.1:{os.environ['PORT']}")
checked, count = re.subn(r"^(.*\S) +# (.*)$", r"\1 | grep -F '\2'", example, flags=re.M)
assert count > 0

with server():
    environment = dict(os.environ, TMPDIR=os.getcwd())
    output = subprocess.check_output(["sh", "-ec", checked], env=environment, text=True, timeout=60)
assert '"error"' not in output, output
