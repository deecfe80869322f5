"""Starts the built server and calls it, for the scripts beside this file."""
import json
import os
import subprocess
import time
import urllib.error
import urllib.request

MAX_BODY = 4 << 20
MAX_ROWS = 10_000
MAX_AMOUNT = 10**13
MAX_VOTES = 10**15
LOGIN = {"name": "root", "password": "a long password"}


class Server:
    def __init__(self, folder):
        self.folder, self.version, self.headers = folder, 0, {"content-type": "application/json"}

    def start(self):
        settings = {"DATA": self.folder, "ADMIN_NAME": "root", "ADMIN_PASSWORD": LOGIN["password"]}
        self.process = subprocess.Popen(
            [os.environ["PROGRAM"]], env=os.environ | settings, stdout=subprocess.PIPE
        )
        assert self.process.stdout.readline(), "the server didn't start"
        self.headers["authorization"] = "Bearer " + self.call("/login", LOGIN)["token"]

    def kill(self):
        self.process.kill()
        self.process.wait()

    def call(self, path, body=None, status=200, method=None):
        data = None if body is None else json.dumps(body).encode()
        started = time.monotonic()
        request = urllib.request.Request(os.environ["URL"] + path, data, self.headers, method=method)
        try:
            reply = urllib.request.urlopen(request, timeout=60)
        except urllib.error.HTTPError as refusal:
            reply = refusal
        text = reply.read()
        print(f"{self.folder} {path}: {len(text)} bytes in {time.monotonic() - started:.2f} s")
        assert reply.status == status, (path, reply.status, text[:300])
        return json.loads(text)

    def stage(self, **rows):
        return "/filings/" + self.call("/filings", {"title": "Large", **rows}, 201)["id"]

    def correct(self, path, status=200, **rows):
        return self.call(path, {"title": "Corrected", **rows}, status, "PUT")

    def decide(self, path, status=200, **choices):
        return self.call(path, {"reviewed_version": self.version, **choices}, status)

    def together(self, paths, status=200):
        ids = ",".join(path.removeprefix("/filings/") for path in paths)
        return self.call("/previews?filings=" + ids, status=status)

    def load(self, kind, rows):
        """Commits the rows in filings that are as large as the limits allow."""
        longest = max(len(json.dumps(row)) + 2 for row in rows)
        step = min(MAX_ROWS, (MAX_BODY - 100) // longest)
        for at in range(0, len(rows), step):
            self.decide(self.stage(**{kind: rows[at : at + step]}) + "/commit")
            self.version += 1


def long_id(number):
    return f"{number:064}"


def company(number, holders):
    holdings = [{"holder": long_id(it), "votes": MAX_VOTES // len(holders)} for it in holders]
    return {"id": long_id(number), "name": "n" * 400, "total_votes": MAX_VOTES, "holdings": holdings}


def run(*shapes):
    """Gives each shape a fresh server."""
    for shape in shapes:
        server = Server(shape.__name__)
        try:
            server.start()
            shape(server)
        finally:
            server.kill()
