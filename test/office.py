"""What the scripts share: starting the built server, calling it, and filling a chamber."""
import contextlib
import datetime
import json
import os
import secrets
import subprocess
import time
import urllib.error
import urllib.request

TOKEN = secrets.token_hex(16)
PORTS = [int(os.environ["PORT"]), int(os.environ["PORT"]) + 1]


def day(number):
    return str(datetime.date(2027, 1, 1) + datetime.timedelta(number))


def send(method, path, body=None, port=PORTS[0], token=TOKEN):
    request = urllib.request.Request(
        f"http://127.0.0.1:{port}{path}",
        None if body is None else json.dumps(body).encode(),
        {"authorization": f"Bearer {token}", "content-type": "application/json"},
        method=method,
    )
    try:
        with urllib.request.urlopen(request, timeout=60) as reply:
            return reply.status, json.loads(reply.read() or "null")
    except urllib.error.HTTPError as refusal:
        return refusal.code, json.loads(refusal.read())


def call(method, path, body=None, port=PORTS[0]):
    status, reply = send(method, path, body, port)
    assert status < 300, f"{method} {path}: {status} {reply}"
    return reply


def timed(method, path, body=None):
    began = time.monotonic()
    reply = call(method, path, body)
    print(f"{time.monotonic() - began:6.3f}s {method} {path}", flush=True)
    return reply


def sql(statements):
    """Runs them on the servers' database, and returns what psql prints."""
    psql = ["psql", "-XAtq", "-v", "ON_ERROR_STOP=1", os.environ["DATABASE_URL"]]
    return subprocess.check_output(psql, input=statements, text=True).strip()


@contextlib.contextmanager
def server(port):
    settings = dict(os.environ, PORT=str(port), ADMIN_TOKEN=TOKEN)
    with open(f"server-{port}.log", "a") as log:
        process = subprocess.Popen([os.environ["PROGRAM"]], env=settings, stdout=log, stderr=log)
    try:
        for _ in range(600):
            with contextlib.suppress(urllib.error.URLError, AssertionError):
                call("GET", "/seats", port=port)
                break
            time.sleep(0.1)
        else:
            raise AssertionError("the server didn't start")
        yield
    finally:
        process.kill()
        process.wait()


def add_party(name, side, size):
    party = call("POST", "/parties", {"name": name})["id"]
    call("PUT", f"/parties/{party}/sides/{day(0)}", {"side": side})
    members = []
    for number in range(size):
        seat = call("POST", "/seats", {"name": f"{name} {number}"})["id"]
        member = call("POST", "/members", {"name": f"{name} {number}"})["id"]
        call("PUT", f"/members/{member}/memberships/{day(0)}", {"party_id": party})
        call("POST", "/terms", {"seat_id": seat, "member_id": member, "first_day": day(0)})
        members.append(member)
    return party, members
