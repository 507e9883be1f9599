#!/usr/bin/env python3
"""Runs the built server, for what a simulation can't show: real sockets, files and sizes."""
import hashlib
import json
import os
import subprocess
import time
import urllib.error
import urllib.request


def start():
    server = subprocess.Popen([os.environ["PROGRAM"]], stdout=subprocess.PIPE)
    assert server.stdout.readline(), "the server didn't start"
    return server


def send(method, path, token=None, body=b"", content_type="application/octet-stream"):
    headers = {"Content-Type": content_type} if body else {}
    if token:
        headers["Authorization"] = f"Bearer {token}"
    request = urllib.request.Request(os.environ["URL"] + path, body or None, headers, method=method)
    began = time.monotonic()
    with urllib.request.urlopen(request, timeout=60) as response:
        reply = response.read()
    if (seconds := time.monotonic() - began) > 0.2:
        print(f"{seconds:.1f} s for {method} {path}, {len(reply)} bytes")
    return reply


def call(method, path, token=None, body=None):
    text = b"" if body is None else json.dumps(body).encode()
    reply = send(method, path, token, text, "application/json")
    return json.loads(reply) if reply else None


def refusal(request):
    try:
        request()
    except urllib.error.HTTPError as error:
        return error.code


def upload(name, contents=b"profile"):
    return json.loads(send("POST", f"{home}/files?kind=profile&name={name}", token, contents))["id"]


def scan_menus():
    """Returns the positions that lead to each file."""
    menus = call("GET", f"{home}/menus", token)["menus"]
    routes, left = {}, [(0, [])]
    while left:
        index, route = left.pop()
        for position, choice in enumerate(menus[index]["choices"]):
            if choice["type"] == "file":
                routes[choice["id"]] = route + [position]
            elif choice["type"] == "menu":
                left.append((choice["opens"], route + [position]))
    return routes


def rearrange(switches, wait, press):
    """Accepts a proposal, and checks it against the menus before and after."""
    call("PUT", f"{home}/costs", token, {"switches": switches, "wait": wait, "press": press})
    history = [row["file"] for row in call("GET", f"{home}/history", token)["downloads"]]
    assert len(history) == 1000

    def effort(routes):
        step = wait if switches == 1 else press
        return sum(sum(routes[file]) * step + len(routes[file]) * press for file in history)

    before = scan_menus()
    proposal = call("POST", f"{home}/proposal", token)
    assert call("GET", f"{home}/proposal", token) == proposal
    call("POST", f"{home}/proposal/{proposal['id']}/accept", token)
    after = scan_menus()

    assert sorted(after) == sorted(files) and after[pinned] == before[pinned]
    assert proposal["effort_before"] == effort(before) > effort(after) == proposal["effort_after"]
    moved = {file for file in files if before[file] != after[file]}
    assert {move["id"] for move in proposal["moves"]} == moved
    print(f"wait {wait}, press {press}: {effort(before)} to {effort(after)}, {len(moved)} moves")


def download(ids):
    for file in ids:
        send("POST", f"{home}/files/{file}/download", token)


server = start()
try:
    ann = call("POST", "/join", body={"name": "ann", "password": "a long password"})
    token, home = ann["token"], f"/gamers/{ann['id']}"

    # The most files that a gamer may have, one of them as large as a file may be.
    files = [upload(str(number).rjust(100, "x")) for number in range(999)]
    largest = os.urandom(1 << 20) * 256
    files.append(upload("largest", largest))
    assert refusal(lambda: upload("extra")) == 409
    pinned = files[300]
    call("PUT", f"{home}/files/{pinned}/pin", token)

    # A few favorites and a long tail.
    download([files[998 - rank] for rank in range(999) for _ in range(190 // (rank + 1))][:1000])
    rearrange(1, 10, 20)

    # Equal demand is the most work to search. These costs make the widest menus, and then the deepest.
    download(files[:999] + [files[0]])
    rearrange(2, 10, 20)
    rearrange(1, 1, 1000)
    rearrange(1, 1000, 1)
    call("DELETE", f"{home}/files/{files[1]}", token)
    upload("newest")
    assert len(call("GET", f"{home}/files", token)["files"]) == 1000

    def offer():
        send("POST", f"{home}/files/{pinned}/offers", token, b"replacement")

    for _ in range(1000):
        offer()
    assert refusal(offer) == 409
    assert len(call("GET", f"{home}/offers", token)["offers"]) == 1000

    routes = scan_menus()
    server.kill()
    server.wait()
    server = start()
    assert scan_menus() == routes
    fetched = send("GET", f"{home}/files/{files[-1]}/content", token)
    assert hashlib.sha256(fetched).digest() == hashlib.sha256(largest).digest()

    server.terminate()
    assert server.wait(10) == 0, "the server didn't stop cleanly"
finally:
    server.kill()
