#!/usr/bin/env python3
"""Runs the built server, for what a simulation can't show: real sockets, files and sizes."""
import json
import os
import subprocess
import urllib.request


def start():
    server = subprocess.Popen([os.environ["PROGRAM"]], stdout=subprocess.PIPE)
    assert server.stdout.readline(), "the server didn't start"
    return server


def send(method, path, token=None, body=b"", content_type="application/octet-stream"):
    headers = {"Content-Type": content_type} if body else {}
    if token:
        headers["Authorization"] = f"Bearer {token}"
    request = urllib.request.Request(os.environ["URL"] + path, body or None, headers, method=method)
    with urllib.request.urlopen(request, timeout=60) as response:
        return response.read()


def call(method, path, token=None, body=None):
    text = b"" if body is None else json.dumps(body).encode()
    reply = send(method, path, token, text, "application/json")
    return json.loads(reply) if reply else None


server = start()
try:
    ann = call("POST", "/join", body={"name": "ann", "password": "a long password"})
    token, home = ann["token"], f"/gamers/{ann['id']}"
    costs = {"switches": 1, "wait": 3, "press": 7}
    call("PUT", f"{home}/costs", token, costs)

    server.kill()
    server.wait()
    server = start()
    assert call("GET", f"{home}/costs", token) == costs

    server.terminate()
    assert server.wait(10) == 0, "the server didn't stop cleanly"
finally:
    server.kill()
