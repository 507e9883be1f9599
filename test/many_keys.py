#!/usr/bin/env python3
"""A stranger floods a small server with downloads, each under a new idempotency key."""
from harness import Gamer, key, server


def play(save, progress):
    ann = Gamer("ann", "/login")
    assert ann.send("PUT", f"{save}/content", progress)[0] == 200
    assert ann.send("POST", f"{save}/download") == (200, progress)


with server(memory="32M"):
    save = Gamer("ann").upload("Halo", "level 1")
    eve = Gamer("eve")
    file = eve.upload("Doom", "eve's")
    statuses = [eve.send("POST", f"{file}/download", headers=key(n))[0] for n in range(90_000)]
    play(save, b"level 2")
    assert statuses == [200] * 1000 + [429] * 89_000

with server(memory="32M"):
    play(save, b"level 3")
