#!/usr/bin/env python3
"""A stranger has a small server undo 1,000 large changes, each under a new idempotency key."""
from harness import Gamer, key, server

with server(memory="32M"):
    save = Gamer("ann").upload("Halo", "level 1")
    eve = Gamer("eve")
    files = [eve.upload("%F0%9F%8E%AE" * 97 + str(number), "eve's") for number in range(100)]
    eve.download(files[-50:])
    for number in range(1000):
        eve.accept_proposal()
        status, reply = eve.send("POST", f"{eve.home}/undo", headers=key(number))
        assert status == 200 and len(reply) > 30_000, (number, status, len(reply))

    ann = Gamer("ann", "/login")
    assert ann.send("PUT", f"{save}/content", "level 2")[0] == 200
