#!/usr/bin/env python3
"""Calls DELETE /tokens on the built server while a founder gets tokens as fast as several clients
can. It has to answer 204, and leave that founder none."""
import os
import random
import sys
import time
from concurrent.futures import ThreadPoolExecutor

sys.dont_write_bytecode = True
from built_server import ADMIN_TOKEN, call, running, send

ROUNDS = int(os.environ.get("ROUNDS", "20"))
CLIENTS = int(os.environ.get("CLIENTS", "8"))
FOUNDER = {"name": "Flor", "role": "founder"}
rng = random.Random(13)


def join():
    account = call("POST", "/accounts", FOUNDER)["id"]
    return account, call("POST", f"/accounts/{account}/token")["token"]


def hold_on(account, token, adds_accounts):
    """Goes on with its newest token, for its own account or a new one. Returns all that it had."""
    held, deadline = [token], time.monotonic() + 20
    while time.monotonic() < deadline:
        if adds_accounts:
            status, reply = send("POST", "/accounts", FOUNDER, token=held[-1])
            account = reply["id"] if status == 201 else account
        status, reply = send("POST", f"/accounts/{account}/token", token=held[-1])
        if status == 401:
            break
        if status == 201:
            held.append(reply["token"])
    return held


def play_round(is_by_admin):
    ender = ADMIN_TOKEN if is_by_admin else join()[1]
    founders = [join() for _ in range(CLIENTS)]
    with ThreadPoolExecutor(CLIENTS) as pool:
        holders = [pool.submit(hold_on, *founder, index % 2 == 0) for index, founder in enumerate(founders)]
        time.sleep(rng.uniform(0.01, 0.1))
        began = time.monotonic()
        call("DELETE", "/tokens", status=204, token=ender)
        took = time.monotonic() - began
    for holder in holders:
        for token in holder.result():
            assert send("GET", "/summaries", token=token)[0] == 401, "a token outlasted DELETE /tokens"
    return took


with running():
    slowest = max(play_round(is_by_admin=index % 2 == 0) for index in range(ROUNDS))
    print(f"DELETE /tokens took at most {slowest:.2f} s")
