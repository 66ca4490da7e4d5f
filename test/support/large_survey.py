"""Records 3,000 households with 400 local names, links 20 pairs, and checks every count."""
import collections
import http.client
import json
import os
import random
import socket
import subprocess
import sys
import tempfile
import time

LOGIN = {"email": "curator@example.com", "password": "a-long-password"}


class Curator:
    def __init__(self, port):
        self.connection = connect(port)
        self.headers = {"content-type": "application/json", "origin": f"http://127.0.0.1:{port}"}
        self.call("account/sign_in", **LOGIN)

    def call(self, export, **arguments):
        self.connection.request("POST", f"/_calls/{export}", json.dumps(arguments), self.headers)
        reply = self.connection.getresponse()
        body = reply.read()
        assert reply.status == 200, (export, reply.status, body)
        if cookie := reply.getheader("set-cookie"):
            self.headers["cookie"] = cookie.split(";")[0]
        return json.loads(body)


def connect(port):
    connection = http.client.HTTPConnection("127.0.0.1", port, timeout=30)
    for _ in range(300):
        try:
            connection.connect()
            return connection
        except ConnectionRefusedError:
            time.sleep(0.1)
    sys.exit("the server didn't start")


def record_households(curator, crop):
    villages = [curator.call("villages/add", name=f"Village {n}") for n in range(50)]
    draw, farms = random.Random(1), []
    for number in range(3000):
        farm = [(f"Name {draw.randrange(400)}", draw.randint(1, 2000)) for _ in range(5)]
        plots = [
            {"id": i, "crop_id": crop, "name": name, "area": {"amount": land, "unit": "square_meters"}}
            for i, (name, land) in enumerate(farm)
        ]
        curator.call("households/record", answers={
            "has_agreed": True, "offers_seed": False, "household": f"Household {number}",
            "village_id": draw.choice(villages), "date": "2020-01-01", "plots": plots,
        })
        farms.append(farm)
    return farms


def check_survey(curator):
    crop = curator.call("crops/add", name="Rice")
    farms = record_households(curator, crop)
    same_as = {f"Name {n}": f"Name {399 - n % 3}" for n in range(20)}
    for name, main in same_as.items():
        preview = curator.call("links/preview", pair={"crop_id": crop, "name": name, "same_as": main})
        curator.call("links/link", seen=preview["proposal"], reason="")

    households, land = collections.Counter(), collections.Counter()
    for farm in farms:
        households.update({same_as.get(name, name) for name, _ in farm})
        for name, square_meters in farm:
            land[same_as.get(name, name)] += square_meters

    started = time.monotonic()
    varieties = curator.call("results/overview")["varieties"]
    print(f"counted {len(farms)} households in {time.monotonic() - started:.2f} s")
    expected = {name: {"households": households[name], "square_meters": land[name]} for name in land}
    assert {variety["name"]: variety["grown"] for variety in varieties} == expected


def free_port():
    with socket.socket() as probe:
        probe.bind(("127.0.0.1", 0))
        return probe.getsockname()[1]


with tempfile.TemporaryDirectory() as folder:
    port = free_port()
    settings = {
        "PORT": str(port), "DATA": os.path.join(folder, "data"),
        "ADMIN_EMAIL": LOGIN["email"], "ADMIN_PASSWORD": LOGIN["password"],
    }
    server = subprocess.Popen([sys.argv[1]], env=os.environ | settings, stderr=subprocess.DEVNULL)
    try:
        check_survey(Curator(port))
    finally:
        server.kill()
        server.wait()
