"""Starts the built program for the scripts beside this file, and calls it as the admin."""
import http.client
import json
import os
import shutil
import subprocess
import sys
import time
from contextlib import contextmanager

TOKEN = "the-admin-token-for-this-script"
PORTS = [int(os.environ["PORT"]), int(os.environ["PORT"]) + 1]


def call(method, path, body=None, expect=(200, 201, 204), port=PORTS[0]):
    started = time.monotonic()
    connection = http.client.HTTPConnection("127.0.0.1", port, timeout=60)
    headers = {"authorization": f"Bearer {TOKEN}", "content-type": "application/json"}
    sent = None if body is None else json.dumps(body, ensure_ascii=False).encode()
    connection.request(method, path, sent, headers)
    reply = connection.getresponse()
    text = reply.read()
    connection.close()
    assert reply.status in expect, (method, path, reply.status, text[:300])
    if (took := time.monotonic() - started) > 0.2:
        print(f"{method} {path}: {took:.1f} s, {len(text)} bytes", flush=True)
    return json.loads(text) if text else None


def skip_without(program):
    """Ends the script as skipped, unless that program is installed."""
    if not shutil.which(program):
        with open(os.environ["SKIP_FILE"], "w") as reason:
            reason.write(f"{program} isn't on the PATH")
        sys.exit()


def run_sql(statements):
    """Sends them straight to the database. Begin the script with skip_without("psql")."""
    subprocess.run(["psql", "-q", "-c", statements, os.environ["DATABASE_URL"]], check=True)


def wait_until_up(port):
    for _ in range(300):
        try:
            return call("GET", "/sites", port=port)
        except ConnectionError:
            time.sleep(0.1)
    raise TimeoutError("the server didn't start")


@contextmanager
def running(ports):
    """Runs a copy on each port, and all on one database."""
    servers = [
        subprocess.Popen(
            [os.environ["PROGRAM"]], env={**os.environ, "PORT": str(port), "ADMIN_TOKEN": TOKEN}
        )
        for port in ports
    ]
    try:
        for port in ports:
            wait_until_up(port)
        yield
    finally:
        for server in servers:
            server.terminate()
            server.wait()
