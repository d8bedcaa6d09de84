#!/usr/bin/env python3
"""Withdraws a build while a player is downloading it, and sees that their download still ends."""
import http.client
import os

from harness import *

BUILD = os.urandom(64 << 20)  # more than the sockets can hold, so the server is still sending it

with server():
    upload_build("large", BUILD)
    player = http.client.HTTPConnection("127.0.0.1", int(os.environ["PORT"]))
    player.request("GET", "/builds/large/file")
    download = player.getresponse()
    beginning = download.read(1_000)

    withdraw("large")
    fetch("GET", "/builds/large/file", status=410)
    assert beginning + download.read() == BUILD
