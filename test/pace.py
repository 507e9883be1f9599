#!/usr/bin/env python3
"""Asks for proposals for 1,000 files at several paces, each of which has five seconds."""
import json
import time

from harness import Gamer, server


def propose(max_moves, relearn):
    ann.put(f"{ann.home}/pace", max_moves=max_moves, relearn=relearn)
    began = time.monotonic()
    status, reply = ann.send("POST", f"{ann.home}/proposal")
    seconds = time.monotonic() - began
    assert seconds < 5, (max_moves, relearn, seconds)
    if status == 201:
        proposal = json.loads(reply)
        choices = [choice for menu in proposal["menus"] for choice in menu["choices"]]
        assert len({choice["id"] for choice in choices if choice["type"] == "file"}) == 1000
        assert len(proposal["moves"]) <= max_moves and proposal["net_saving"] > 0
    return status


with server():
    ann = Gamer("ann")
    files = [ann.upload(number, "ann's") for number in range(1000)]
    ann.download(files[-50:] * 20)
    assert [propose(10, 0), propose(1000, 1), propose(1000, 1_000_000)] == [201, 201, 204]

    # The largest menus that can be made by hand have a long chain of submenus for each file.
    for number, file in enumerate(files):
        route = [30 + number // 100, number // 10 % 10, number % 10] + [1] * 36
        ann.put(f"{file}/route", route=route + [100 - sum(route)])
    assert [propose(1, 0), propose(1000, 0), propose(1000, 1_000_000)] == [201, 201, 204]
