#!/usr/bin/env python3
"""Deletes a large account from a server whose memory is full, which is when room is most needed."""
import contextlib
import http.client
import json
import os
import pathlib
import subprocess
import time


class Gamer:
    def __init__(self, name):
        self.connection = http.client.HTTPConnection("127.0.0.1", os.environ["PORT"], timeout=60)
        self.headers = {"Content-Type": "application/json"}
        me = self.create("/join", json.dumps({"name": name, "password": "a long password"}))
        self.headers = {"Authorization": f"Bearer {me['token']}"}
        self.home = f"/gamers/{me['id']}"

    def send(self, method, path, body=None, headers={}):
        self.connection.request(method, path, body, self.headers | headers)
        response = self.connection.getresponse()
        return response.status, response.read()

    def create(self, path, body=None):
        status, reply = self.send("POST", path, body)
        assert status in (200, 201), (path, status, reply)
        self.connection.close()  # The server would drop it if it sat idle.
        return json.loads(reply)

    def upload(self, name, contents):
        file = self.create(f"{self.home}/files?kind=save&name={name}", contents)
        return f"{self.home}/files/{file['id']}"

    def fill_memory(self, file):
        """Sends idempotency keys, which are kept for a day, until there's no room for an offer."""
        for number in range(100_000):
            key = {"idempotency-key": str(number).rjust(200, "k")}
            self.send("POST", f"{file}/download", headers=key)  # The last few may find no room.
            if number % 200 == 0:
                status, reply = self.send("POST", f"{file}/offers", "probe")
                if status != 201:
                    assert (status, json.loads(reply)["error"]) == (507, "memory"), reply
                    return
        raise AssertionError("memory never filled")


def count_uploads_of_ann():
    count = 0
    for path in pathlib.Path("data/blobs").rglob("*"):
        with contextlib.suppress(FileNotFoundError, IsADirectoryError):
            count += b"ann's" in path.read_bytes()
    return count


environment = os.environ | {"STET_MEMORY": "32M", "DATA": "data"}
server = subprocess.Popen([os.environ["PROGRAM"]], stdout=subprocess.PIPE, env=environment)
try:
    assert server.stdout.readline(), "the server didn't start"
    ann, bo = Gamer("ann"), Gamer("bo")
    for number in range(1000):
        file = ann.upload(number, "ann's")
        ann.create(f"{file}/offers", "ann's")
        assert ann.send("POST", f"{file}/download")[0] == 200
    ann.create(f"{ann.home}/proposal")
    assert count_uploads_of_ann() == 2000

    bo.fill_memory(bo.upload("halo", "bo's"))
    assert ann.send("DELETE", "/me")[0] == 204
    deadline = time.monotonic() + 60
    while (left := count_uploads_of_ann()) > 0:
        assert time.monotonic() < deadline, f"{left} uploads are left"
        time.sleep(0.5)
finally:
    server.kill()
