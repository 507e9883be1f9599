#!/usr/bin/env python3
"""A stranger reads a small server's downloads slowly, and then its proposals not at all.

Each goes on for 20 seconds, or for as many as the argument says.
"""
import shutil
import sys

from harness import Gamer, ask_without_reading, play_during, server

seconds = int(sys.argv[1]) if sys.argv[1:] else 20


def download_slowly(stop):
    connection = eve.begin("POST", f"{files[0]}/download")
    response = connection.getresponse()
    while response.read(10_000) and not stop.wait(0.1):
        pass
    return response.status


def upload_files(first):
    return [eve.upload(f"{number:0100}", "eve's" if number else first) for number in range(1000)]


with server(memory="32M"):
    save, eve = Gamer("ann").upload("Halo", "level 0"), Gamer("eve")
    files = upload_files(first=bytes(32 << 20))
    statuses = play_during(save, [download_slowly] * 96, seconds)
    assert sorted(statuses) == [200] * 8 + [429] * 88, statuses

shutil.rmtree("data")
with server(memory="32M"):
    save, eve = Gamer("ann").upload("Halo", "level 0"), Gamer("eve")
    eve.download(upload_files(first="eve's")[-20:])
    play_during(save, [ask_without_reading(eve, "POST", pause=0.5, is_keyed=True)], seconds)
