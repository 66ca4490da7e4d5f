"""Runs the built server, and calls it as its first curator."""
import contextlib
import http.client
import json
import os
import socket
import subprocess
import sys
import tempfile
import time

LOGIN = {"email": "curator@example.com", "password": "a-long-password"}


class Curator:
    def __init__(self, port):
        self.connection = connect(port)
        self.headers = {"content-type": "application/json", "origin": f"http://127.0.0.1:{port}"}
        self.call("account/sign_in", **LOGIN)

    def call(self, export, **arguments):
        self.connection.request("POST", f"/_calls/{export}", json.dumps(arguments), self.headers)
        reply = self.connection.getresponse()
        body = reply.read()
        assert reply.status == 200, (export, reply.status, body)
        if cookie := reply.getheader("set-cookie"):
            self.headers["cookie"] = cookie.split(";")[0]
        return json.loads(body)

    def record(self, household, village, crop, grown):
        """`grown` has each local name with its square meters."""
        plots = [
            {"id": i, "crop_id": crop, "name": name, "area": {"amount": land, "unit": "square_meters"}}
            for i, (name, land) in enumerate(grown)
        ]
        self.call("households/record", answers={
            "has_agreed": True, "offers_seed": False, "household": household,
            "village_id": village, "date": "2020-01-01", "plots": plots,
        })


def connect(port):
    connection = http.client.HTTPConnection("127.0.0.1", port, timeout=30)
    for _ in range(300):
        try:
            connection.connect()
            return connection
        except ConnectionRefusedError:
            time.sleep(0.1)
    sys.exit("the server didn't start")


def free_port():
    with socket.socket() as probe:
        probe.bind(("127.0.0.1", 0))
        return probe.getsockname()[1]


@contextlib.contextmanager
def new_survey(program):
    with tempfile.TemporaryDirectory() as folder:
        port = free_port()
        settings = {
            "PORT": str(port), "DATA": os.path.join(folder, "data"),
            "ADMIN_EMAIL": LOGIN["email"], "ADMIN_PASSWORD": LOGIN["password"],
        }
        server = subprocess.Popen([program], env=os.environ | settings, stderr=subprocess.DEVNULL)
        try:
            yield Curator(port)
        finally:
            server.kill()
            server.wait()
