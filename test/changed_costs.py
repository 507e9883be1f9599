#!/usr/bin/env python3
"""Changes to two switches 20 ms into a search of 1,000 files, which gains at either setting."""
import json
import time

from harness import Gamer, server


def set_switches(switches):
    costs = json.dumps({"switches": switches, "wait": 1, "press": 100})
    assert ann.send("PUT", f"{ann.home}/costs", costs)[0] == 200


with server():
    ann = Gamer("ann")
    for number in range(1000):
        file = ann.upload(number, "ann's")
        assert ann.send("POST", f"{file}/download")[0] == 200

    for _ in range(10):
        set_switches(1)
        waiting = ann.create(f"{ann.home}/proposal")
        asking = ann.begin("POST", f"{ann.home}/proposal")
        time.sleep(0.02)
        set_switches(2)

        response = asking.getresponse()
        reply = response.read()
        assert response.status in (201, 409), response.status
        if response.status == 409:
            assert json.loads(reply)["error"] == "outdated"
            set_switches(1)
            assert json.loads(ann.send("GET", f"{ann.home}/proposal")[1]) == waiting
