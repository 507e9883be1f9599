#!/usr/bin/env python3
"""A helper tries to use up the gamer's 4 GiB, at its real size."""
import json
import time

from harness import Gamer, connect, server

largest = bytes(256 << 20)


def expect_over_quota(reply):
    status, body = reply
    assert status == 403 and json.loads(body)["error"] == "over_quota", reply


def begin_offer(helper):
    connection = connect()
    connection.request("POST", offers, b"x", helper.headers | {"Content-Length": len(largest)})
    return connection


with server():
    ann, bo, cy = Gamer("ann"), Gamer("bo"), Gamer("cy")
    for name in ["bo", "cy"]:
        ann.create(f"{ann.home}/helpers", json.dumps({"name": name}))

    halo = ann.upload("Halo", "1")
    offers = f"{halo}/offers"
    unfinished = [begin_offer(helper) for helper in [bo, cy] * 8]
    time.sleep(1)
    assert ann.send("PUT", f"{halo}/content", "my progress")[0] == 200
    assert ann.send("GET", f"{halo}/content") == (200, b"my progress")

with server():
    ann, bo = Gamer("ann", "/login"), Gamer("bo", "/login")
    assert ann.send("DELETE", halo)[0] == 204

    halo = ann.upload("Halo", "1")
    offers, new_file = f"{halo}/offers", f"{ann.home}/files?kind=save&name=Doom"
    for _ in range(13):
        assert bo.send("POST", offers, largest)[0] == 201
    expect_over_quota(bo.send("POST", offers, largest))
    assert bo.send("POST", offers, largest[1:])[0] == 201  # That makes exactly 3.5 GiB.
    expect_over_quota(bo.send("POST", new_file, "1"))

    assert ann.send("PUT", f"{halo}/content", largest)[0] == 200
    forza = ann.upload("Forza", largest)  # That makes exactly 4 GiB.
    expect_over_quota(ann.send("POST", new_file, "1"))
    expect_over_quota(ann.send("POST", offers, "1"))
    expect_over_quota(ann.send("PUT", f"{forza}/content", "1"))
    waiting = ann.get(f"{ann.home}/offers")["offers"]
    assert len(waiting) == 14
    assert len(ann.get(f"{ann.home}/files")["files"]) == 2

    # None of these adds to the total, and the last makes room.
    assert ann.send("PUT", f"{forza}/content", largest)[0] == 200
    assert ann.send("PUT", f"{halo}/content", "2")[0] == 200
    assert ann.send("POST", f"{ann.home}/offers/{waiting[0]['id']}/accept")[0] == 200
    expect_over_quota(bo.send("POST", new_file, "1"))
    assert ann.send("POST", new_file, "1")[0] == 201
