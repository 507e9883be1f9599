#!/usr/bin/env python3
"""Deletes an account with the deepest menus from a server whose memory is full."""
from harness import Gamer, count_uploads, fill_memory, server, wait_for_removal

with server(memory="64M"):
    ann = Gamer("ann")
    ann.set_costs(switches=1, wait=1000, press=1)
    for number in range(1000):
        ann.download([ann.upload(number, "ann's")])
    proposal = ann.accept_proposal()
    assert max(len(move["to"]) for move in proposal["moves"]) == 40
    ann.connection.close()
    assert count_uploads(b"ann's") == 1000

    fill_memory()
    assert ann.send("DELETE", "/me")[0] == 204
    wait_for_removal(b"ann's")
