#!/usr/bin/env python3
"""Undoes proposals for 1,000 files, each of which has five seconds."""
import time

from harness import Gamer, server


def accept_and_undo():
    menus = ann.send("GET", f"{ann.home}/menus")
    proposal = ann.accept_proposal()
    began = time.monotonic()
    undone = ann.create(f"{ann.home}/undo")
    seconds = time.monotonic() - began
    assert seconds < 5, seconds
    assert undone["moves"] == [m | {"from": m["to"], "to": m["from"]} for m in proposal["moves"]]
    assert menus[0] == 200 and ann.send("GET", f"{ann.home}/menus") == menus
    print(f"{len(undone['moves'])} moves in {seconds:.2f} s")


with server():
    ann = Gamer("ann")
    files = [ann.upload(number, "ann's") for number in range(1000)]
    ann.download(files[-50:] * 20)
    accept_and_undo()

    # Here every file goes back to a route of 40 positions, which is the most that an undo can do.
    ann.download(files)
    for number, file in enumerate(files):
        route = [50] + [0] * 36 + [number // 100, number // 10 % 10, number % 10]
        ann.put(f"{file}/route", route=route)
    accept_and_undo()

    # The last upload that there's room for has to keep off 999 of those routes.
    assert ann.send("DELETE", files[0])[0] == 204
    proposal = ann.accept_proposal()
    began = time.monotonic()
    ann.upload("newest", "ann's")
    print(f"an upload in {time.monotonic() - began:.2f} s")
    assert len(ann.create(f"{ann.home}/undo")["moves"]) == len(proposal["moves"]) == 999
