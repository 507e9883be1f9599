#!/usr/bin/env python3
"""Changes to two switches 20 ms into a search of 1,000 files, which gains at either setting."""
import json
import time

from harness import Gamer, server

with server():
    ann = Gamer("ann")
    for number in range(1000):
        ann.download([ann.upload(number, "ann's")])

    for _ in range(10):
        ann.set_costs(switches=1, wait=1, press=100)
        waiting = ann.create(f"{ann.home}/proposal")
        asking = ann.begin("POST", f"{ann.home}/proposal")
        time.sleep(0.02)
        ann.set_costs(switches=2, wait=1, press=100)

        response = asking.getresponse()
        reply = response.read()
        assert response.status in (201, 409), response.status
        if response.status == 409:
            assert json.loads(reply)["error"] == "outdated"
            ann.set_costs(switches=1, wait=1, press=100)
            assert ann.get(f"{ann.home}/proposal") == waiting
