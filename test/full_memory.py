#!/usr/bin/env python3
"""Deletes a large account from a server whose memory is full, which is when room is most needed."""
from harness import Gamer, count_uploads, fill_memory, server, wait_for_removal

with server(memory="32M"):
    ann = Gamer("ann")
    for number in range(1000):
        file = ann.upload(number, "ann's")
        ann.create(f"{file}/offers", "ann's")
        ann.download([file])
    ann.create(f"{ann.home}/proposal")
    assert count_uploads(b"ann's") == 2000

    # Bo's history is empty, so his download adds a row.
    bo = Gamer("bo")
    halo = bo.upload("halo", "bo's")
    fill_memory()
    assert bo.send("POST", f"{halo}/download") == (200, b"bo's")

    # So does his first move by hand.
    assert bo.send("PUT", f"{halo}/route", '{"route": [9]}')[0] == 200
    assert bo.send("POST", f"{bo.home}/undo")[0] == 200

    assert ann.send("DELETE", "/me")[0] == 204
    wait_for_removal(b"ann's")
