#!/usr/bin/env python3
"""Saves the longest lists of pavement types on the built server, and then plans the largest inventory
with each treatment kept off one type.
"""
import json

from helpers.largest import (
    BUDGETS, check_plan, decide, longest_name, make_inventory, save_inventory, timed, wait_for_plan, wait_for_status,
)
from helpers.server import with_servers


def check_longest_types(server):
    """Sends the largest body that a treatment can need, for the most treatments, and then deletes it all."""
    types, names = [longest_name(0, n) for n in range(50)], [longest_name(1, n) for n in range(25)]
    for name in types:
        server.ok("PUT", f"/curves/{name}", {"conditions": [100]})
    body = {"cost_per_m2": 999_999.99, "min_condition": 100, "max_condition": 100, "reset_age": 100, "pavement_types": types[::-1]}
    timed("the longest types", lambda: [server.ok("PUT", f"/treatments/{name}", body, escaped=True) for name in names])
    shown = json.loads(timed("their list", lambda: server.ok("GET", "/treatments")))["items"]
    assert [each["pavement_types"] for each in shown] == [types] * 25
    assert timed("deleting a listed curve", lambda: server.call("DELETE", f"/curves/{types[-1]}"))[0] == 409
    for path in [f"/treatments/{name}" for name in names] + [f"/curves/{name}" for name in types]:
        server.ok("DELETE", path)


def run(server):
    check_longest_types(server)
    curves, treatments, segments = make_inventory()
    for treatment, ruled_out in zip(treatments.values(), curves):
        treatment["pavement_types"] = [name for name in curves if name != ruled_out]
    save_inventory(server, curves, treatments, segments)

    # The jobs are drawn with no regard to the types.
    decided = decide(curves, treatments, segments, BUDGETS)
    type_of = {segment["name"]: segment["pavement_type"] for segment in segments}
    kept, wrong = [], []
    for job in sorted(decided["committed"], key=lambda job: job["segment"]):
        (kept if type_of[job["segment"]] in treatments[job["treatment"]]["pavement_types"] else wrong).append(job)

    server.ok("PUT", "/scenarios/base", decided)
    wait_for_status(server, "blocked", seconds=60)
    assert json.loads(timed("conflicts", lambda: server.ok("GET", "/scenarios/base")))["conflicts"] == [
        {"reason": "wrong_pavement_type", "segment": job["segment"], "year": job["year"]} for job in wrong
    ]

    decided["committed"] = kept
    server.ok("PUT", "/scenarios/base", decided)
    wait_for_plan(server)
    check_plan(server, curves, treatments, segments, **decided)


with_servers(run)
