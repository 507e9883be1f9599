#!/usr/bin/env python3
"""Opens data that an earlier build (292f51c) wrote, and that this one can't make.

Ann uploaded Halo and sent the same bytes again, so both of its versions are `sip = jump`.
"""
import json
import pathlib
import shutil

from harness import Gamer, server

current, earlier = "fc09e8191f354b47fb3a29671abb1b8f", "5fc1a8a1ffddcc5c7ff01396692d6d56"

for lost in [earlier, current]:
    shutil.unpack_archive(pathlib.Path(__file__).with_suffix(".tar.gz"))
    pathlib.Path("data/blobs", lost).unlink()
    with server():
        ann = Gamer("ann", "/login")
        [file] = ann.get(f"{ann.home}/files")["files"]
        halo = f"{ann.home}/files/{file['id']}"
        if lost == current:
            assert ann.send("POST", f"{halo}/download")[0] == 500
            assert ann.send("PUT", f"{halo}/content", "sip = jump")[0] == 200

        for _ in range(2):
            status, reply = ann.send("POST", f"{halo}/restore")
            assert status == 200 and json.loads(reply) == file
            assert ann.send("POST", f"{halo}/download") == (200, b"sip = jump")
    shutil.rmtree("data")
