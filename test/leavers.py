#!/usr/bin/env python3
"""Takes access away on one copy of the built server, while the tokens are in use on two.

It needs PROGRAM, PORT and an empty database in DATABASE_URL.
"""
import http.client, json, os, random, subprocess, time
from concurrent.futures import ThreadPoolExecutor

ADMIN = "a token that's only for this test"
PORTS = [int(os.environ["PORT"]), int(os.environ["PORT"]) + 1]


def call(token, method, path, body=None, port=None):
    connection = http.client.HTTPConnection("127.0.0.1", port or random.choice(PORTS), timeout=60)
    try:
        headers = {"Authorization": f"Bearer {token}", "Content-Type": "application/json"}
        connection.request(method, path, body and json.dumps(body), headers)
        reply = connection.getresponse()
        return reply.status, json.loads(reply.read() or "null")
    finally:
        connection.close()


def as_admin(method, path, body=None):
    status, reply = call(ADMIN, method, path, body)
    assert status < 300, (method, path, status, reply)
    return reply


def await_start(port):
    for _ in range(600):
        try:
            if call(ADMIN, "GET", "/accounts", port=port)[0] == 200:
                return
        except OSError:
            pass
        time.sleep(0.1)
    raise TimeoutError("the server didn't start")


def add_staff():
    return as_admin("POST", "/accounts", {"name": "eve", "role": "staff"})["id"]


def token_for(account):
    return as_admin("POST", f"/accounts/{account}/token")["token"]


def expect_ended(token):
    for port in PORTS:
        assert call(token, "GET", "/segments", port=port)[0] == 401


def hop(token, accounts):
    """Keeps asking for tokens, always with the newest, until it's refused. Returns them all."""
    held, deadline = [token], time.monotonic() + 60
    while time.monotonic() < deadline:
        status, reply = call(held[-1], "POST", f"/accounts/{accounts[len(held) % len(accounts)]}/token")
        if status == 401:
            return held
        assert status == 201, (status, reply)
        held.append(reply["token"])
    raise AssertionError("she still has a token that works")


def end_tokens_while_staff_hop(pool):
    own, spare, other, another = (add_staff() for _ in range(4))
    escapes = [[own], [spare, 1], [other, another]]
    handed_out = 0
    for _ in range(40):
        tokens = [token_for(accounts[0]) for accounts in escapes]
        hoppers = [pool.submit(hop, token, accounts) for token, accounts in zip(tokens, escapes)]
        time.sleep(random.uniform(0, 0.05))
        as_admin("DELETE", "/tokens")
        assert not any(account["has_token"] for account in as_admin("GET", "/accounts")["items"])
        for hopper in hoppers:
            for token in hopper.result():
                expect_ended(token)
                handed_out += 1
    print(f"{handed_out} tokens were handed out, and all were ended")


def keep_writing(token, name):
    for age in range(10_000):
        status, reply = call(token, "PUT", f"/curves/{name}", {"conditions": [100, age % 100]})
        if status == 401:
            return
        assert status == 204, (status, reply)
    raise AssertionError("she can still write")


def remove_while_she_writes(pool):
    for _ in range(40):
        account = add_staff()
        token = token_for(account)
        writers = [pool.submit(keep_writing, token, name) for name in "abc"]
        time.sleep(random.uniform(0, 0.05))
        as_admin("DELETE", f"/accounts/{account}")
        when_removed = as_admin("GET", "/curves")
        for writer in writers:
            writer.result()
        assert as_admin("GET", "/curves") == when_removed
        expect_ended(token)


with open("server.log", "w") as log:
    servers = [
        subprocess.Popen([os.environ["PROGRAM"]], env={**os.environ, "ADMIN_TOKEN": ADMIN, "PORT": str(port)}, stderr=log)
        for port in PORTS
    ]
try:
    for port in PORTS:
        await_start(port)
    with ThreadPoolExecutor(3) as pool:
        end_tokens_while_staff_hop(pool)
        remove_while_she_writes(pool)
except Exception:
    print(open("server.log").read()[-3000:])
    raise
finally:
    for server in servers:
        server.kill()
        server.wait()
