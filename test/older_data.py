#!/usr/bin/env python3
"""Opens data that an earlier build (420f00c) wrote, and that this one can't make.

Ann moved A from [0] to [9], and then uploaded a save named U+2800, which went on [0].
"""
import json
import pathlib
import shutil

from harness import Gamer, server

shutil.unpack_archive(pathlib.Path(__file__).with_suffix(".tar.gz"))

with server():
    ann = Gamer("ann", "/login")
    files = ann.send("GET", f"{ann.home}/files")
    a, blank = (f"{ann.home}/files/{file['id']}" for file in json.loads(files[1])["files"])
    assert ann.send("POST", f"{a}/download") == (200, b"a")
    proposal = ann.create(f"{ann.home}/proposal")

    status, reply = ann.send("POST", f"{ann.home}/undo")
    assert status == 409 and json.loads(reply)["error"] == "blocked"
    assert ann.send("GET", f"{ann.home}/files") == files
    assert ann.get(f"{ann.home}/proposal") == proposal

    top = ann.get(f"{ann.home}/menus")["menus"][0]
    assert top["choices"][0]["label"] == "\u2800"
    assert ann.send("PUT", f"{blank}/content", "new")[0] == 200
    assert ann.send("POST", f"{blank}/download") == (200, b"new")

    assert ann.send("DELETE", blank)[0] == 204
    ann.upload("B", "b")
    assert [move["to"] for move in ann.create(f"{ann.home}/undo")["moves"]] == [[0]]
