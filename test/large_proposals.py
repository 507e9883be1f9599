#!/usr/bin/env python3
"""A stranger takes all of a small server's memory that she can with eight proposals at a time."""
import shutil

from harness import Gamer, ask_without_reading, connect, key, play_during, server


def ask_in_a_loop(stop):
    connection = connect()
    while not stop.wait(0.01):
        connection.request(method, f"{eve.home}/proposal", None, eve.headers)
        connection.getresponse().read()


# Dear waits make the largest searches, and long names the largest replies.
for method, wait, press, letter in [("POST", 1000, 1, "0"), ("GET", 10, 20, "%F0%9F%8E%AE")]:
    with server(memory="32M"):
        save, eve = Gamer("ann").upload("Halo", "level 0"), Gamer("eve")
        files = [eve.upload(f"{letter * 96}{number}", "eve's") for number in range(1000)]
        eve.set_costs(switches=1, wait=wait, press=press)
        for number, file in enumerate(files[1:]):
            assert eve.send("POST", f"{file}/download", headers=key(number))[0] == 200
        eve.create(f"{eve.home}/proposal")
        play_during(save, [ask_in_a_loop] * 8, seconds=5)
        play_during(save, [ask_without_reading(eve, method, pause=0.2)], seconds=5)
    shutil.rmtree("data")
