"""Starts and calls the built server, for the scripts in this folder. They're given PROGRAM, PORT and
DATABASE_URL by `stet test --scripts`."""
import http.client
import json
import os
import subprocess
import time
from contextlib import contextmanager
from datetime import date
from fractions import Fraction

ADMIN_TOKEN = "a token that is only for these tests"


@contextmanager
def running():
    settings = {**os.environ, "ADMIN_TOKEN": ADMIN_TOKEN}
    server = subprocess.Popen([os.environ["PROGRAM"]], env=settings, stdout=subprocess.PIPE, text=True)
    try:
        assert server.stdout.readline().startswith("ready"), "the server didn't start"
        yield
    finally:
        server.kill()


def to_json(value):
    return float(value) if isinstance(value, Fraction) else str(value)


def with_dates(fields):
    def is_date(name):
        return name in ["day", "today", "as_of", "replaces"] or name.endswith("_on")

    return {name: date.fromisoformat(value) if value and is_date(name) else value for name, value in fields.items()}


def send(method, path, body=None, token=ADMIN_TOKEN, is_timed=False):
    """Returns the status and the reply, whose amounts are Fractions and whose days are dates."""
    connection = http.client.HTTPConnection("127.0.0.1", int(os.environ["PORT"]), timeout=60)
    headers = {"Content-Type": "application/json", "Authorization": f"Bearer {token}"}
    began = time.monotonic()
    connection.request(method, path, body and json.dumps(body, default=to_json), headers)
    reply = connection.getresponse()
    text = reply.read()
    connection.close()
    if is_timed:
        print(f"{method} {path}: {time.monotonic() - began:.2f} s")
    return reply.status, json.loads(text, parse_float=Fraction, object_hook=with_dates) if text else None


def call(method, path, body=None, status=None, **options):
    """Returns the reply, which has to have this status, or be a success if none is given."""
    answered, reply = send(method, path, body, **options)
    assert answered == status if status else answered < 300, (method, path, answered, str(reply)[:300])
    return reply


def timed(method, path, body=None, status=None):
    return call(method, path, body, status, is_timed=True)


def run_sql(statements):
    """Runs them in one transaction with psql, and returns what that prints."""
    command = ["psql", "-XAtq1", "-v", "ON_ERROR_STOP=1", "-f", "-", os.environ["DATABASE_URL"]]
    script = f"set client_encoding = 'UTF8'; {statements}"
    return subprocess.run(command, input=script, stdout=subprocess.PIPE, encoding="utf-8", check=True).stdout


def report_skipped(reason):
    with open(os.environ["SKIP_FILE"], "w") as skipped:
        skipped.write(reason)
