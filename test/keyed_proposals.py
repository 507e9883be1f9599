#!/usr/bin/env python3
"""A stranger asks a small server for 1,000 proposals, each under a new idempotency key."""
import shutil

from harness import Gamer, key, server

# The first replies are too long to keep, and the second are about the longest that are kept.
for count, downloaded, sizes in [(200, 20, range(30_000, 99_000)), (13, 1, range(3_800, 4_097))]:
    with server(memory="32M"):
        save = Gamer("ann").upload("Halo", "level 1")
        eve = Gamer("eve")
        files = [eve.upload(str(number).rjust(95, "x"), "eve's") for number in range(count)]
        eve.download(files[-downloaded:])
        for number in range(1000):
            status, reply = eve.send("POST", f"{eve.home}/proposal", headers=key(number))
            assert status == 201 and len(reply) in sizes, (status, len(reply))

        ann = Gamer("ann", "/login")
        assert ann.send("PUT", f"{save}/content", "level 2")[0] == 200
    shutil.rmtree("data")
