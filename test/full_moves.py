#!/usr/bin/env python3
"""Moves a file by hand on a full server, for a gamer with as many files as that's promised for."""
from harness import Gamer, fill_memory, server

with server(memory="32M"):
    ann = Gamer("ann")
    files = [ann.upload("%F0%9F%8E%AE" * 97 + str(number), "ann's") for number in range(200)]
    ann.download(files * 5)
    ann.connection.close()

    fill_memory()
    for route in [[61], [0]]:
        ann.put(f"{files[4]}/route", route=route)
