"""Enters 3,000 requests, and compares the diary with dates that Python works out for itself."""
import datetime as dt
import http.client
import json
import os
import socket
import subprocess
import sys
import tempfile
import time

REQUESTS = 3000
NEW_YEAR = dt.date(2019, 8, 17)
ROJ_NUMBERS = {"hormazd": 0, "adar": 8, "fravardin": 18, "aneran": 29}


class Office:
    """Calls the server as the page would, for the administrator."""

    def __init__(self, port):
        self.connection = http.client.HTTPConnection("127.0.0.1", port, timeout=30)
        self.headers = {"content-type": "application/json", "origin": f"http://127.0.0.1:{port}"}

    def call(self, name, /, **arguments):
        self.connection.request("POST", f"/_calls/{name}", json.dumps(arguments), self.headers)
        reply = self.connection.getresponse()
        body = reply.read()
        assert reply.status == 200, (name, reply.status, body)
        if cookie := reply.getheader("set-cookie"):
            self.headers["cookie"] = cookie.split(";")[0]
        return json.loads(body)

    def timed(self, name, /, **arguments):
        start = time.monotonic()
        result = self.call(name, **arguments)
        print(f"{name}: {(time.monotonic() - start) * 1000:.0f} ms")
        return result


def prayers_on(date):
    position = (date - NEW_YEAR).days % 365
    has_prayers = position < 360 and position % 30 in ROJ_NUMBERS.values()
    return REQUESTS // len(ROJ_NUMBERS) if has_prayers else 0


def check(office):
    office.call("account/sign_in", email="office@example.com", password="a-long-password")
    office.call("calendars/add", name="Shahenshahi", new_year=str(NEW_YEAR))
    calendar_id = office.call("calendars/list")[0]["id"]
    rojs = list(ROJ_NUMBERS)
    for number in range(REQUESTS):
        office.call("requests/add", details={
            "in_memory_of": f"Ancestor {number}", "ceremony": "baj", "calendar_id": calendar_id,
            "recurrence": {"monthly": rojs[number % len(rojs)]}, "geh": "havan", "note": "",
        })

    for month in ["2096-02-01", "2096-03-01", "2096-07-01", "2100-03-01"]:
        for tally in office.timed("diary/page", date=month)["month"]:
            expected = prayers_on(dt.date.fromisoformat(tally["date"]))
            assert tally["prayers"] == tally["flagged"] == expected, (tally, expected)

    assert len(office.timed("request_pages/all")) == REQUESTS
    assert len(office.timed("diary/outlook")) == 30


def wait_until_open(port):
    for _ in range(300):
        with socket.socket() as probe:
            if probe.connect_ex(("127.0.0.1", port)) == 0:
                return
        time.sleep(0.1)
    sys.exit("The server didn't start.")


def main():
    with socket.socket() as probe:
        probe.bind(("127.0.0.1", 0))
        port = probe.getsockname()[1]

    with tempfile.TemporaryDirectory() as folder:
        settings = {
            "PORT": str(port), "DATA": f"{folder}/data",
            "ADMIN_EMAIL": "office@example.com", "ADMIN_PASSWORD": "a-long-password",
        }
        server = subprocess.Popen([sys.argv[1]], env={**os.environ, **settings}, stderr=subprocess.DEVNULL)
        try:
            wait_until_open(port)
            check(Office(port))
        finally:
            server.terminate()
            server.wait()


main()
