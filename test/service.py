"""Starts the built program for the scripts beside this file, and calls it."""
import contextlib
import decimal
import json
import os
import subprocess
import time
import urllib.error
import urllib.request

TOKEN = "the-admin-token-for-scripts"


class Server:
    def __init__(self, port, process, account=1, token=TOKEN):
        self.port = port
        self.account = account
        self.token = token
        self.url = f"http://127.0.0.1:{port}"
        self.process = process

    def call(self, method, path, body=None):
        """Returns the status and the reply's JSON, with exact amounts."""
        headers = {"authorization": f"Bearer {self.token}", "content-type": "application/json"}
        data = None if body is None else json.dumps(body).encode()
        request = urllib.request.Request(self.url + path, data, headers, method=method)
        try:
            reply = urllib.request.urlopen(request, timeout=60)
        except urllib.error.HTTPError as refusal:
            reply = refusal
        with reply:
            return reply.status, json.loads(reply.read() or "null", parse_float=decimal.Decimal)

    def ok(self, method, path, body=None):
        status, reply = self.call(method, path, body)
        assert 200 <= status < 300, (method, path, status, reply)
        return reply

    def set_up(self, departments=(), categories=(), name=None):
        """Adds departments and categories. Each is named after its code, unless there's a name."""
        for kind, codes in [("departments", departments), ("categories", categories)]:
            for code in codes:
                self.ok("PUT", f"/{kind}/{code}", {"name": name or code})

    def load(self, kind, items):
        """Loads any number of documents, and returns how many were added."""
        loads = (items[at : at + 1000] for at in range(0, len(items), 1000))
        return sum(self.ok("POST", f"/{kind}", {"items": each})["added"] for each in loads)

    def as_new_manager(self, departments):
        """Adds a manager of these departments, and returns the server as they call it."""
        account = self.ok("POST", "/accounts", {"name": "A manager", "role": "manager"})["id"]
        for department in departments:
            self.ok("PUT", f"/departments/{department}/managers/{account}")
        token = self.ok("POST", f"/accounts/{account}/token")["token"]
        return Server(self.port, self.process, account, token)

    def wait_until_ready(self):
        deadline = time.monotonic() + 60
        while True:
            try:
                return urllib.request.urlopen(self.url + "/healthz", timeout=5).close()
            except OSError:
                if self.process.poll() is not None or time.monotonic() > deadline:
                    raise
                time.sleep(0.1)


@contextlib.contextmanager
def running(copy=0):
    port = int(os.environ["PORT"]) + copy
    settings = {**os.environ, "PORT": str(port), "ADMIN_TOKEN": TOKEN}
    process = subprocess.Popen([os.environ["PROGRAM"]], env=settings)
    try:
        server = Server(port, process)
        server.wait_until_ready()
        yield server
    finally:
        process.terminate()
        process.wait()


def timed(what, action, limit=None, times=1):
    """Runs the action, prints its slowest time and returns its last result. The limit is in seconds."""
    slowest = 0
    for _ in range(times):
        start = time.monotonic()
        result = action()
        slowest = max(slowest, time.monotonic() - start)
        assert limit is None or slowest < limit, (what, slowest)

    print(f"{what}: {slowest:.2f} s", flush=True)
    return result


def analyze():
    """Has Postgres update its statistics, as it does by itself a minute or so after a load."""
    statement = "analyze purchase_order, invoice, closing, plan, revision, forecast"
    subprocess.run(["psql", "--quiet", "--no-psqlrc", "-c", statement, os.environ["DATABASE_URL"]], check=True)
