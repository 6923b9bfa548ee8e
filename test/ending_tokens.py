#!/usr/bin/env python3
"""Calls DELETE /tokens on the built server while a founder gets tokens as fast as several clients
can. It has to answer 204, and leave that founder none."""
import http.client
import json
import os
import random
import subprocess
import time
from concurrent.futures import ThreadPoolExecutor

ADMIN = "a token that is only for this test"
ROUNDS = int(os.environ.get("ROUNDS", "20"))
CLIENTS = int(os.environ.get("CLIENTS", "8"))
FOUNDER = {"name": "Flor", "role": "founder"}
rng = random.Random(13)


def call(token, method, path, body=None):
    connection = http.client.HTTPConnection("127.0.0.1", int(os.environ["PORT"]), timeout=60)
    headers = {"Content-Type": "application/json", "Authorization": f"Bearer {token}"}
    connection.request(method, path, body and json.dumps(body), headers)
    reply = connection.getresponse()
    text = reply.read()
    connection.close()
    return reply.status, json.loads(text) if text else None


def join():
    account = call(ADMIN, "POST", "/accounts", FOUNDER)[1]["id"]
    return account, call(ADMIN, "POST", f"/accounts/{account}/token")[1]["token"]


def hold_on(account, token, adds_accounts):
    """Goes on with its newest token, for its own account or a new one. Returns all that it had."""
    held, deadline = [token], time.monotonic() + 20
    while time.monotonic() < deadline:
        if adds_accounts:
            status, reply = call(held[-1], "POST", "/accounts", FOUNDER)
            account = reply["id"] if status == 201 else account
        status, reply = call(held[-1], "POST", f"/accounts/{account}/token")
        if status == 401:
            break
        if status == 201:
            held.append(reply["token"])
    return held


def play_round(is_by_admin):
    ender = ADMIN if is_by_admin else join()[1]
    founders = [join() for _ in range(CLIENTS)]
    with ThreadPoolExecutor(CLIENTS) as pool:
        holders = [pool.submit(hold_on, *founder, index % 2 == 0) for index, founder in enumerate(founders)]
        time.sleep(rng.uniform(0.01, 0.1))
        began = time.monotonic()
        ended = call(ender, "DELETE", "/tokens")
        took = time.monotonic() - began
        assert ended[0] == 204, ended
    for holder in holders:
        for token in holder.result():
            assert call(token, "GET", "/summaries")[0] == 401, "a token outlasted DELETE /tokens"
    return took


server = subprocess.Popen([os.environ["PROGRAM"]], env={**os.environ, "ADMIN_TOKEN": ADMIN}, stdout=subprocess.PIPE, text=True)
try:
    assert server.stdout.readline().startswith("ready"), "the server didn't start"
    slowest = max(play_round(is_by_admin=index % 2 == 0) for index in range(ROUNDS))
    print(f"DELETE /tokens took at most {slowest:.2f} s")
finally:
    server.kill()
