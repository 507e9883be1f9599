"""What the scripts share: a server to run, and members to call it as."""
import concurrent.futures
import contextlib
import http.client
import json
import os
import pathlib
import socket
import subprocess
import threading
import time
import urllib.parse


@contextlib.contextmanager
def server(memory=None):
    """Runs the built server, whose data goes in data/, and gives its process."""
    environment = os.environ | ({"STET_MEMORY": memory} if memory else {})
    process = subprocess.Popen([os.environ["PROGRAM"]], stdout=subprocess.PIPE, env=environment)
    try:
        assert process.stdout.readline(), "the server didn't start"
        yield process
    finally:
        process.kill()
        process.wait()


def connect():
    return http.client.HTTPConnection("127.0.0.1", os.environ["PORT"], timeout=60)


def key(number):
    return {"idempotency-key": str(number).rjust(200, "k")}


class Gamer:
    def __init__(self, name, way_in="/join"):
        self.connection = connect()
        self.headers = {"Content-Type": "application/json"}
        me = self.create(way_in, json.dumps({"name": name, "password": "a long password"}))
        self.headers["Authorization"] = f"Bearer {me['token']}"
        self.home = f"/gamers/{me['id']}"

    def send(self, method, path, body=None, headers={}):
        self.connection.request(method, path, body, self.headers | headers)
        response = self.connection.getresponse()
        return response.status, response.read()

    def begin(self, method, path, headers={}):
        """Sends a request on a new connection that buffers only 4 KiB, and leaves its reply."""
        connection = connect()
        connection.sock = socket.socket()
        connection.sock.setsockopt(socket.SOL_SOCKET, socket.SO_RCVBUF, 4096)
        connection.sock.connect((connection.host, int(connection.port)))
        connection.request(method, path, None, self.headers | headers)
        return connection

    def create(self, path, body=None, headers={}):
        status, reply = self.send("POST", path, body, headers)
        assert status in (200, 201), (path, status, reply)
        self.connection.close()  # The server would drop it if it sat idle.
        return json.loads(reply)

    def get(self, path):
        status, reply = self.send("GET", path)
        assert status == 200, (path, status, reply)
        return json.loads(reply)

    def put(self, path, **fields):
        status, reply = self.send("PUT", path, json.dumps(fields))
        assert status == 200, (path, status, reply)

    def set_costs(self, switches, wait, press):
        self.put(f"{self.home}/costs", switches=switches, wait=wait, press=press)

    def upload(self, name, contents, kind="save"):
        """Returns the new file's path."""
        file = self.create(f"{self.home}/files?kind={kind}&name={name}", contents)
        return f"{self.home}/files/{file['id']}"

    def download(self, files):
        for file in files:
            assert self.send("POST", f"{file}/download")[0] == 200

    def accept_proposal(self):
        proposal = self.create(f"{self.home}/proposal")
        assert self.send("POST", f"{self.home}/proposal/{proposal['id']}/accept")[0] == 204
        return proposal


def repeat_at_once(actions, seconds):
    """Repeats each action on its own thread, and gives it a session of Ann's."""
    def repeat(action):
        ann = Gamer("ann", "/login")
        deadline = time.monotonic() + seconds
        while time.monotonic() < deadline:
            action(ann)

    with concurrent.futures.ThreadPoolExecutor(len(actions)) as pool:
        list(pool.map(repeat, actions))


def ask_without_reading(gamer, method, pause, is_keyed=False):
    """Returns an attack that keeps asking for a proposal, and leaves each connection open."""
    def attack(stop):
        connections = []
        while not stop.wait(pause):
            headers = key(len(connections)) if is_keyed else {}
            connections.append(gamer.begin(method, f"{gamer.home}/proposal", headers))

    return attack


def play_during(save, attacks, seconds):
    """Has Ann log in, save and download each second, while each attack runs on its own thread.

    An attack is given an event that's set when it should stop.
    """
    stop = threading.Event()
    with concurrent.futures.ThreadPoolExecutor(len(attacks)) as pool:
        running = [pool.submit(attack, stop) for attack in attacks]
        try:
            for level in range(seconds):
                time.sleep(1)
                ann, progress = Gamer("ann", "/login"), f"level {level + 1}".encode()
                assert ann.send("PUT", f"{save}/content", progress)[0] == 200
                assert ann.send("POST", f"{save}/download") == (200, progress)
        finally:
            stop.set()
    return [attack.result() for attack in running]


def fill_memory():
    """Has other members store long responses under keys, until there's no room for an offer."""
    # They all join first, since hashing a password takes memory.
    members = []
    for number in range(60):
        gamer = Gamer(f"member{number}")
        file = gamer.upload(urllib.parse.quote("\U0001f3ae" * 100), "first")
        assert gamer.send("PUT", f"{file}/content", "second")[0] == 200
        gamer.connection.close()
        members.append((gamer, file))

    for gamer, file in members:
        for number in range(1000):
            if gamer.send("POST", f"{file}/restore", headers=key(number))[0] != 200:
                status, reply = gamer.send("POST", f"{file}/offers", "probe")
                if status == 507:
                    assert json.loads(reply)["error"] == "memory", reply
                    return
                # Compacting a large row takes memory for a moment, which can stop a request sooner.
                assert status == 201 or b"low on memory" in reply, reply
    raise AssertionError("memory never filled")


def count_uploads(contents):
    count = 0
    for path in pathlib.Path("data/blobs").rglob("*"):
        with contextlib.suppress(FileNotFoundError, IsADirectoryError):
            count += contents in path.read_bytes()
    return count


def wait_for_removal(contents):
    deadline = time.monotonic() + 60
    while (left := count_uploads(contents)) > 0:
        assert time.monotonic() < deadline, f"{left} uploads are left"
        time.sleep(0.5)
