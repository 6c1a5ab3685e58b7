# Starts the built server and fills rigs through it, for the scripts here. PROGRAM, PORT and
# DATABASE_URL have to be set.
import http.client
import json
import os
import socket
import subprocess
import time
from concurrent.futures import ThreadPoolExecutor

PORT = int(os.environ["PORT"])
ADMIN = "the-admin-token-for-tests"
POINTS, CONNECTIONS, SCENES, NEEDS, DAY = 200, 1000, 100, 200, 86_400_000

# README.md's limit for a fix is 5 s. This runs on a development build, which takes over three times as long.
FIX_SECONDS = 3 * 5


def start():
    env = {**os.environ, "ADMIN_TOKEN": ADMIN}
    with open("server.log", "w") as log:
        server = subprocess.Popen([os.environ["PROGRAM"]], env=env, stderr=log)
    while server.poll() is None:
        try:
            socket.create_connection(("127.0.0.1", PORT)).close()
            return server
        except ConnectionRefusedError:
            time.sleep(0.05)
    raise AssertionError("the server didn't start")


def send(token, method, path, body=None):
    connection = http.client.HTTPConnection("127.0.0.1", PORT, timeout=120)
    headers = {"Content-Type": "application/json", "Authorization": f"Bearer {token}"}
    connection.request(method, path, None if body is None else json.dumps(body), headers)
    response = connection.getresponse()
    text = response.read()
    connection.close()
    return response.status, json.loads(text or "null")


class Rig:
    """Points and connections are given by their places in the lists, and not by their ids. Unless
    `private` lists the private sources, they're the microphones."""

    def __init__(self, name, kinds, links, private=None):
        self.name = name
        self.token = send(ADMIN, "POST", "/accounts", {"handle": name})[1]["token"]
        self.path = "/rigs/" + send(self.token, "POST", "/rigs", {"name": name})[1]["id"]
        self.points = self.fill("/points", POINTS, [
            {"name": f"point {at}", "kind": kind, "is_private": at in private if private else kind == "microphone"}
            for at, kind in enumerate(kinds)
        ])
        self.connections = self.fill("/connections", CONNECTIONS, [
            {"from": self.points[a], "to": self.points[b], "delay_ms": delay} for a, b, delay in links
        ])

    def fill(self, path, quota, bodies):
        """Adds a whole quota of rows, four at a time, and checks that one more is refused."""
        assert len(bodies) == quota, len(bodies)
        with ThreadPoolExecutor(4) as pool:
            ids = list(pool.map(lambda body: self.call("POST", path, body, 201)["id"], bodies))
        self.call("POST", path, {**bodies[0], **({"name": "more"} if "name" in bodies[0] else {})}, 409)
        return ids

    def add_scenes(self, muted):
        bodies = [{"name": f"scene {at}", "picture_delay_ms": 0, "muted": muted(at)} for at in range(SCENES)]
        return [f"/scenes/{id}" for id in self.fill("/scenes", SCENES, bodies)]

    def add_needs(self, scene, needs):
        """Sets all but the last, which is one more than the quota, and has to be refused."""
        assert len(needs) == NEEDS + 1, len(needs)
        for at, (a, b, heard) in enumerate(needs):
            path = f"{scene}/needs/{self.points[a]}/{self.points[b]}"
            self.call("PUT", path, {"heard": heard}, 204 if at < NEEDS else 409)

    def set_cannot_mute(self, connections):
        with ThreadPoolExecutor(4) as pool:
            list(pool.map(lambda id: self.call("PATCH", f"/connections/{id}", {"can_mute": False}), connections))

    def call(self, method, path, body=None, status=200):
        got, reply = send(self.token, method, self.path + path, body)
        assert got == status, (self.name, method, path, got, reply)
        return reply

    def get(self, path):
        began = time.monotonic()
        reply = self.call("GET", path)
        print(f"{self.name}: GET {path} took {time.monotonic() - began:.2f} s")
        return reply

    def fix(self, method, scene, body=None, status=200):
        began = time.monotonic()
        reply = self.call(method, scene + "/fix", body, status)
        took = time.monotonic() - began
        print(f"{self.name}: {method} {scene}/fix took {took:.2f} s")
        assert took < FIX_SECONDS, took
        return reply

    def summaries(self):
        page = self.get("/report")
        found = page["items"]
        while page.get("next"):
            page = self.get("/report?after=" + page["next"])
            found += page["items"]
        return found

    def approve(self, scene, status):
        fingerprint = self.get(scene + "/report")["fingerprint"]
        began = time.monotonic()
        reply = self.call("PUT", scene + "/approval", {"fingerprint": fingerprint}, status)
        print(f"{self.name}: PUT {scene}/approval took {time.monotonic() - began:.2f} s")
        return reply
