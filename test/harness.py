"""Starts the built server and calls it, for the scripts in test/ and slow/."""
import json
import math
import os
import subprocess
import time
import urllib.error
import urllib.request
from contextlib import contextmanager

ADMIN_TOKEN = "the-admin-token-for-this-script"


@contextmanager
def serving():
    # Postgres gets the least working memory that it allows. So a statement that's only fast while its
    # rows fit in that fails here, and not after years of records.
    url = os.environ["DATABASE_URL"]
    url += ("&" if "?" in url else "?") + "options=-c%20work_mem%3D64kB"
    server = subprocess.Popen([os.environ["PROGRAM"]],
                              env={**os.environ, "ADMIN_TOKEN": ADMIN_TOKEN, "DATABASE_URL": url})
    try:
        wait_until_serving()
        yield
    finally:
        server.terminate()
        server.wait()


def wait_until_serving():
    for _ in range(300):
        try:
            return call(ADMIN_TOKEN, "/entries")
        except urllib.error.URLError:
            time.sleep(0.1)
    raise SystemExit("the server didn't start")


def run_sql(script):
    subprocess.run(["psql", "-q", "-v", "ON_ERROR_STOP=1", os.environ["DATABASE_URL"]],
                   input=script, text=True, check=True)


def call(token, path, body=None):
    """Posts the body, or gets the path if there's none. A refusal raises HTTPError."""
    request = urllib.request.Request(
        os.environ["URL"] + path, None if body is None else json.dumps(body).encode(),
        {"Authorization": f"Bearer {token}", "Content-Type": "application/json"})
    with urllib.request.urlopen(request, timeout=120) as reply:
        return json.load(reply)


def timed(token, path, body=None, limit=math.inf):
    """Like `call`, but prints how many seconds the reply or the refusal took, which must be under the limit."""
    start = time.monotonic()
    try:
        return call(token, path, body)
    finally:
        seconds = time.monotonic() - start
        print(f"{seconds:6.2f} s  {path}", flush=True)
        assert seconds < limit


def hire(role):
    account = call(ADMIN_TOKEN, "/accounts", {"name": role, "role": role})
    return call(ADMIN_TOKEN, f"/accounts/{account['id']}/token", {})["token"]
