#!/usr/bin/env python3
"""Runs the built server, for what a simulation can't show: real sockets, files and sizes."""
import os

from harness import Gamer, server


def path_of(file_id):
    return f"{ann.home}/files/{file_id}"


def scan_menus():
    """Returns the positions that lead to each file."""
    menus = ann.get(f"{ann.home}/menus")["menus"]
    routes, left = {}, [(0, [])]
    while left:
        index, route = left.pop()
        for position, choice in enumerate(menus[index]["choices"]):
            if choice["type"] == "file":
                routes[path_of(choice["id"])] = route + [position]
            elif choice["type"] == "menu":
                left.append((choice["opens"], route + [position]))
    return routes


def rearrange(switches, wait, press):
    """Accepts a proposal, and checks it against the menus before and after."""
    ann.set_costs(switches, wait, press)
    history = [path_of(row["file"]) for row in ann.get(f"{ann.home}/history")["downloads"]]
    assert len(history) == 1000

    def effort(routes):
        step = wait if switches == 1 else press
        return sum(sum(routes[file]) * step + len(routes[file]) * press for file in history)

    before = scan_menus()
    proposal = ann.create(f"{ann.home}/proposal")
    assert ann.get(f"{ann.home}/proposal") == proposal
    assert ann.send("POST", f"{ann.home}/proposal/{proposal['id']}/accept")[0] == 204
    after = scan_menus()

    assert sorted(after) == sorted(files) and after[pinned] == before[pinned]
    assert proposal["effort_before"] == effort(before) > effort(after) == proposal["effort_after"]
    moved = {file for file in files if before[file] != after[file]}
    assert {path_of(move["id"]) for move in proposal["moves"]} == moved
    print(f"wait {wait}, press {press}: {effort(before)} to {effort(after)}, {len(moved)} moves")


with server():
    ann = Gamer("ann")

    # The most files that a gamer may have, one of them as large as a file may be.
    files = [ann.upload(str(number).rjust(100, "x"), "ann's", "profile") for number in range(999)]
    largest = os.urandom(1 << 20) * 256
    as_bytes = {"Content-Type": "application/octet-stream"}
    new_file = f"{ann.home}/files?kind=profile&name="
    files.append(path_of(ann.create(f"{new_file}largest", largest, as_bytes)["id"]))
    assert ann.send("POST", f"{new_file}extra", "ann's")[0] == 409
    pinned = files[300]
    assert ann.send("PUT", f"{pinned}/pin")[0] == 204

    # A few favorites and a long tail.
    wanted = [files[998 - rank] for rank in range(999) for _ in range(190 // (rank + 1))]
    ann.download(wanted[:1000])
    rearrange(1, 10, 20)

    # Equal demand is the most work to search. These costs make the widest menus, then the deepest.
    ann.download(files[:999] + [files[0]])
    rearrange(2, 10, 20)
    rearrange(1, 1, 1000)
    rearrange(1, 1000, 1)
    assert ann.send("DELETE", files[1])[0] == 204
    ann.upload("newest", "ann's", "profile")
    assert len(ann.get(f"{ann.home}/files")["files"]) == 1000

    for _ in range(1000):
        ann.create(f"{pinned}/offers", "replacement")
    assert ann.send("POST", f"{pinned}/offers", "replacement")[0] == 409
    assert len(ann.get(f"{ann.home}/offers")["offers"]) == 1000

    routes = scan_menus()
    ann.connection.close()

# The first server was killed, and Ann's session outlasts it.
with server() as process:
    assert scan_menus() == routes
    assert ann.send("GET", f"{files[-1]}/content") == (200, largest)

    process.terminate()
    assert process.wait(10) == 0, "the server didn't stop cleanly"
