"""Starts the built server for the scripts in this folder, and calls its exports as the admin."""
import contextlib
import itertools
import json
import os
import subprocess
import time
import urllib.error
import urllib.request
import uuid

URL = os.environ["URL"]
LOOKS = {"teeth": "metal", "tape": "navy", "slider": "bar_pull", "finish": "gold"}
CODES = {part: [f"{part[:4].upper()}{n:02}" for n in range(12)] for part in LOOKS}
ADMIN = {"email": "admin@example.com", "password": "a-long-password"}

cookie = ""


class Refused(Exception):
    pass


def call(export, quiet=False, **arguments):
    global cookie
    headers = {
        "content-type": "application/json",
        "cookie": cookie,
        "idempotency-key": str(uuid.uuid4()),
        "origin": URL,
    }
    request = urllib.request.Request(f"{URL}/_calls/{export}", json.dumps(arguments).encode(), headers)
    began = time.monotonic()
    try:
        with urllib.request.urlopen(request, timeout=60) as reply:
            cookie = reply.headers.get("set-cookie", cookie).split(";")[0]
            body = reply.read()
    except urllib.error.HTTPError as refusal:
        raise Refused(f"{export}: {refusal.code} {refusal.read().decode()}") from None
    if export.startswith("publishing") and not quiet:
        print(f"{export}: {time.monotonic() - began:.2f} s, {len(body):,} bytes")
    return json.loads(body or "null")


def offered(catalog):
    """Lists each combination as often as the rows offer it."""
    return sorted(c for row in catalog["rows"] for c in itertools.product(*(row[part] for part in LOOKS)))


def enter_largest_range():
    for part, look in LOOKS.items():
        for code in CODES[part]:
            name = code.ljust(40, "n")
            call("draft/add_choice", part=part, look=look, code=code, name=name, description="d" * 120)
            call("draft/set_ready", code=code, is_ready=True)


def delete_choices(codes):
    for code in codes:
        choices = call("draft/overview")["choices"]
        call("draft/delete_choice", seen=next(it for it in choices if it["entry"]["choice"]["code"] == code))


def wait_for_server():
    for _ in range(1200):
        try:
            return urllib.request.urlopen(f"{URL}/healthz", timeout=5).close()
        except OSError:
            time.sleep(0.1)
    raise SystemExit("the server didn't start")


@contextlib.contextmanager
def serving(data, log=None, **settings):
    global cookie
    cookie = ""
    settings |= {"DATA": data, "ADMIN_EMAIL": ADMIN["email"], "ADMIN_PASSWORD": ADMIN["password"]}
    server = subprocess.Popen([os.environ["PROGRAM"]], env=os.environ | settings, stdout=log, stderr=log)
    try:
        wait_for_server()
        call("account/sign_in", **ADMIN)
        yield
    finally:
        server.terminate()
        server.wait()
