"""Runs the built server, and calls it as its first curator."""
import contextlib
import http.client
import json
import os
import re
import socket
import subprocess
import sys
import tarfile
import tempfile
import time

LOGIN = {"email": "curator@example.com", "password": "a-long-password"}


class Client:
    def __init__(self, port, log_path, email):
        self.port, self.log_path = port, log_path
        self.connection = connect(port)
        self.headers = {"content-type": "application/json", "origin": f"http://127.0.0.1:{port}"}
        self.call("account/sign_in", email=email, password=LOGIN["password"])

    def call(self, export, **arguments):
        self.connection.request("POST", f"/_calls/{export}", json.dumps(arguments), self.headers)
        reply = self.connection.getresponse()
        body = reply.read()
        assert reply.status == 200, (export, reply.status, body)
        if cookie := reply.getheader("set-cookie"):
            self.headers["cookie"] = cookie.split(";")[0]
        return json.loads(body)

    def invite_officer(self, email):
        """Returns them signed in. It takes the first link in the log, so it only works once."""
        self.call("people/invite", name="Officer", email=email, role="officer")
        for _ in range(300):
            with open(self.log_path) as log:
                if link := re.search(r'/reset#([^"]+)"', log.read()):
                    self.call("reset/set_password", code=link[1], password=LOGIN["password"])
                    return Client(self.port, self.log_path, email)
            time.sleep(0.1)
        sys.exit("the invitation wasn't sent")

    def record(self, household, village, crop, grown, description=""):
        """`grown` has each local name with its square meters. Returns the household's id."""
        answers = visit_of(0, crop, grown, description) | {"household": household, "village_id": village}
        return self.call("households/record", answers=answers)

    def revisit(self, household_id, years_later, crop, grown, description=""):
        self.call("households/revisit", id=household_id, visit=visit_of(years_later, crop, grown, description))

    def timed(self, export, **arguments):
        started = time.monotonic()
        reply = self.call(export, **arguments)
        print(f"{export} took {time.monotonic() - started:.2f} s")
        return reply


def visit_of(years_later, crop, grown, description):
    plots = [
        {
            "id": i, "crop_id": crop, "name": name, "description": description,
            "area": {"amount": land, "unit": "square_meters"},
        }
        for i, (name, land) in enumerate(grown)
    ]
    return {"has_agreed": True, "offers_seed": False, "date": f"{1990 + years_later}-01-01", "plots": plots}


def connect(port):
    connection = http.client.HTTPConnection("127.0.0.1", port, timeout=30)
    for _ in range(300):
        try:
            connection.connect()
            return connection
        except ConnectionRefusedError:
            time.sleep(0.1)
    sys.exit("the server didn't start")


def free_port():
    with socket.socket() as probe:
        probe.bind(("127.0.0.1", 0))
        return probe.getsockname()[1]


@contextlib.contextmanager
def new_survey(program, saved=None):
    """`saved` is an archive of a data folder to start from."""
    with tempfile.TemporaryDirectory() as folder:
        if saved:
            with tarfile.open(saved) as archive:
                archive.extractall(folder)
        port, log_path = free_port(), os.path.join(folder, "log")
        settings = {
            "PORT": str(port), "DATA": os.path.join(folder, "data"), "SMTP": "log",
            "ADMIN_EMAIL": LOGIN["email"], "ADMIN_PASSWORD": LOGIN["password"],
        }
        with open(log_path, "w") as log:
            server = subprocess.Popen([program], env=os.environ | settings, stderr=log)
        try:
            yield Client(port, log_path, LOGIN["email"])
        finally:
            server.kill()
            server.wait()
