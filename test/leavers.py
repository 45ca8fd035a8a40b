#!/usr/bin/env python3
"""Takes access away on one copy of the built server, while the tokens are in use on two.

Each call goes to either copy, at random.
"""
import json, random, time
from concurrent.futures import ThreadPoolExecutor

from helpers.server import with_servers


def add_staff(servers):
    return random.choice(servers).json("POST", "/accounts", {"name": "eve", "role": "staff"})["id"]


def token_for(servers, account):
    return random.choice(servers).json("POST", f"/accounts/{account}/token")["token"]


def expect_ended(servers, token):
    for server in servers:
        assert server.call("GET", "/segments", token=token)[0] == 401


def hop(servers, token, accounts):
    """Keeps asking for tokens, always with the newest, until it's refused. Returns them all."""
    held, deadline = [token], time.monotonic() + 60
    while time.monotonic() < deadline:
        account = accounts[len(held) % len(accounts)]
        status, reply = random.choice(servers).call("POST", f"/accounts/{account}/token", token=held[-1])
        if status == 401:
            return held
        assert status == 201, (status, reply)
        held.append(json.loads(reply)["token"])
    raise AssertionError("she still has a token that works")


def end_tokens_while_staff_hop(servers, pool):
    own, spare, other, another = (add_staff(servers) for _ in range(4))
    escapes = [[own], [spare, 1], [other, another]]
    handed_out = 0
    for _ in range(40):
        tokens = [token_for(servers, accounts[0]) for accounts in escapes]
        hoppers = [pool.submit(hop, servers, token, accounts) for token, accounts in zip(tokens, escapes)]
        time.sleep(random.uniform(0, 0.05))
        random.choice(servers).ok("DELETE", "/tokens")
        assert not any(account["has_token"] for account in random.choice(servers).json("GET", "/accounts")["items"])
        for hopper in hoppers:
            for token in hopper.result():
                expect_ended(servers, token)
                handed_out += 1
    print(f"{handed_out} tokens were handed out, and all were ended")


def keep_writing(servers, token, name):
    for age in range(10_000):
        status, reply = random.choice(servers).call("PUT", f"/curves/{name}", {"conditions": [100, age % 100]}, token)
        if status == 401:
            return
        assert status == 204, (status, reply)
    raise AssertionError("she can still write")


def remove_while_she_writes(servers, pool):
    for _ in range(40):
        account = add_staff(servers)
        token = token_for(servers, account)
        writers = [pool.submit(keep_writing, servers, token, name) for name in "abc"]
        time.sleep(random.uniform(0, 0.05))
        random.choice(servers).ok("DELETE", f"/accounts/{account}")
        when_removed = random.choice(servers).json("GET", "/curves")
        for writer in writers:
            writer.result()
        assert random.choice(servers).json("GET", "/curves") == when_removed
        expect_ended(servers, token)


def run(*servers):
    with ThreadPoolExecutor(3) as pool:
        end_tokens_while_staff_hop(servers, pool)
        remove_while_she_writes(servers, pool)


with_servers(run, copies=2)
