#!/usr/bin/env python3
"""Sends a file's own bytes again and again while it's being downloaded, which frees each copy."""
import os
import time

from harness import Gamer, repeat_at_once, server


def send(ann, contents):
    assert ann.send("PUT", f"{halo}/content", contents)[0] == 200


def send_again(ann):
    send(ann, b"sip = jump")


def accept_again(ann):
    offer = ann.create(f"{halo}/offers", b"sip = jump")
    assert ann.send("POST", f"{ann.home}/offers/{offer['id']}/accept")[0] == 200


def download(ann):
    assert ann.send("POST", f"{halo}/download") == (200, b"sip = jump")


with server():
    ann = Gamer("ann")
    halo = ann.upload("Halo", b"sip = duck")
    send_again(ann)
    repeat_at_once([send_again, accept_again] + [download] * 3, seconds=10)
    assert ann.send("POST", f"{halo}/restore")[0] == 200
    assert ann.send("POST", f"{halo}/download") == (200, b"sip = duck")
    send_again(ann)

    # A download that hasn't been read outlasts its copy.
    large = os.urandom(32 << 20)
    send(ann, large)
    unread = ann.begin("POST", f"{halo}/download").getresponse()
    for _ in range(3):
        send(ann, large)
    time.sleep(1)
    assert unread.status == 200 and unread.read() == large
    assert ann.send("POST", f"{halo}/restore")[0] == 200
    download(ann)
