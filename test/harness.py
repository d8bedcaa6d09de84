"""Starts the built server for a script, and calls it."""
import contextlib
import http.client
import json
import os
import struct
import subprocess
import threading
import time

BUILDER = "builder-token-0123456789"
MANAGER = "manager-token-0123456789"

_local = threading.local()


@contextlib.contextmanager
def server():
    """Runs the server on the data in the current folder, and kills it at the end."""
    env = dict(os.environ, BUILDER_TOKENS=f"ci:{BUILDER}", MANAGER_TOKENS=f"mia:{MANAGER}")
    with open("server.log", "ab") as log:
        process = subprocess.Popen([env["PROGRAM"]], env=env, stdout=subprocess.PIPE, stderr=log)
    try:
        assert process.stdout.readline(), "the server didn't start: " + open("server.log").read()
        _local.__dict__.clear()
        yield process
    finally:
        process.kill()
        process.wait()


def fetch(method, path, body=None, token=None, status=200, headers={}):
    if not hasattr(_local, "connection"):
        _local.connection = http.client.HTTPConnection("127.0.0.1", int(os.environ["PORT"]))
    if token:
        headers = {**headers, "authorization": f"Bearer {token}"}
    _local.connection.request(method, path, body, headers)
    response = _local.connection.getresponse()
    contents = response.read()
    assert response.status == status, (method, path, response.status, contents[:500])
    return contents


def get(path, token=None):
    return json.loads(fetch("GET", path, token=token))


def upload_build(name, contents):
    fetch("PUT", f"/builds/{name}", contents, BUILDER, 201)


def upload_patch(source, target, patch):
    return json.loads(fetch("POST", f"/patches?from={source}&to={target}", patch, BUILDER, 202))["id"]


def release(name):
    fetch("PUT", "/release", json.dumps({"build": name}), MANAGER, 200, {"content-type": "application/json"})


def withdraw(name):
    fetch("PUT", f"/builds/{name}/withdrawal", token=MANAGER, status=204)


def after_test(patch_id, seconds=600):
    """Waits until the server has tested a patch, and returns it."""
    deadline = time.monotonic() + seconds
    while (patch := get(f"/patches/{patch_id}", BUILDER))["status"] == "pending":
        assert time.monotonic() < deadline, "a patch wasn't tested in time"
        time.sleep(0.02)
    return patch


def wait_until(is_done, seconds=600):
    deadline = time.monotonic() + seconds
    while not is_done():
        assert time.monotonic() < deadline, "the server took too long"
        time.sleep(0.02)


def after_check(seconds=600):
    """Waits until no check is running, and returns the marks."""
    wait_until(lambda: not get("/check", MANAGER)["running"], seconds)
    return get("/check", MANAGER)


def copy(offset, length):
    return b"C" + struct.pack(">QQ", offset, length)


def insert(contents):
    return b"I" + struct.pack(">Q", len(contents)) + contents


@contextlib.contextmanager
def timed(what):
    start = time.monotonic()
    yield
    print(f"{what}: {time.monotonic() - start:.2f} s", flush=True)


def peak_memory(process):
    with open(f"/proc/{process.pid}/status") as status:
        return next(" ".join(line.split()) for line in status if line.startswith("VmHWM"))
