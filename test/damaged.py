#!/usr/bin/env python3
"""Damages one byte near the end of the largest file, and of an offer, on a small server."""
import http.client
import os
import pathlib
import time

from harness import Gamer, server

largest = os.urandom(1 << 20) * 256


def damage_copies():
    for path in pathlib.Path("data/blobs").iterdir():
        if path.stat().st_size > len(largest):
            with path.open("r+b") as stored:
                stored.seek(len(largest) - 1000)
                stored.write(bytes([stored.read(1)[0] ^ 1]))


def status_of(method, path, body=None):
    began = time.monotonic()
    status, _ = ann.send(method, path, body)
    print(f"{status} in {time.monotonic() - began:.2f} s")
    return status


def is_cut_off(path):
    """Damage this far in is found only after the reply has begun."""
    try:
        ann.send("GET", f"{path}/content")
    except http.client.IncompleteRead:
        ann.connection.close()
        return True
    return False


with server(memory="32M"):
    ann = Gamer("ann")
    halo = ann.upload("Halo", "first")
    assert status_of("PUT", f"{halo}/content", largest) == 200
    offer = f"{ann.home}/offers/{ann.create(f'{halo}/offers', largest)['id']}"

    damage_copies()
    assert is_cut_off(offer)
    assert status_of("PUT", f"{halo}/content", largest) == 200
    assert ann.send("POST", f"{halo}/download") == (200, largest)

    # The damaged offer takes the good copy's place, until the bytes are sent again.
    assert status_of("POST", f"{offer}/accept") == 200
    assert is_cut_off(halo)
    assert status_of("PUT", f"{halo}/content", largest) == 200
    assert ann.send("POST", f"{halo}/download") == (200, largest)
    assert status_of("POST", f"{halo}/restore") == 200
    assert ann.send("POST", f"{halo}/download") == (200, b"first")
