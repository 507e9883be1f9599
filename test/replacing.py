#!/usr/bin/env python3
"""For 30 seconds, three clients replace a file, three download it and one reads its content."""
import os
import pathlib
import time

from harness import Gamer, repeat_at_once, server

uploads = {b"first"}


def replace(ann):
    contents = os.urandom(16) * 20
    uploads.add(contents)
    assert ann.send("PUT", f"{halo}/content", contents)[0] == 200


def download(ann):
    status, contents = ann.send("POST", f"{halo}/download")
    assert status == 200 and contents in uploads, (status, contents)


def read(ann):
    status, contents = ann.send("GET", f"{halo}/content")
    assert status == 200 and contents in uploads, (status, contents)


with server():
    halo = Gamer("ann").upload("Halo", b"first")
    repeat_at_once([replace] * 3 + [download] * 3 + [read], seconds=30)

    # A slow download outlasts its version.
    ann, slow = Gamer("ann", "/login"), Gamer("ann", "/login")
    largest = os.urandom(1 << 20) * 256
    assert ann.send("PUT", f"{halo}/content", largest)[0] == 200
    slow.connection.request("POST", f"{halo}/download", headers=slow.headers)
    response = slow.connection.getresponse()
    for _ in range(2):
        replace(ann)
    time.sleep(1)
    assert response.read() == largest

    # A version that the disk has lost isn't looked for forever.
    for path in list(pathlib.Path("data/blobs").rglob("*")):
        if path.is_file():
            path.unlink(missing_ok=True)
    assert ann.send("GET", f"{halo}/content")[0] == 503
