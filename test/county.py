#!/usr/bin/env python3
"""Plans the largest inventory on the built server, first freely and then around the longest lists of
jobs and holds, and checks the downloads against the spec.
"""
import json, time

from helpers.largest import (
    BUDGETS, check_plan, decide, longest_name, make_inventory, save_inventory, status, timed, wait_for_plan,
    wait_for_status,
)
from helpers.server import with_servers


def check_longest_names(server):
    """Sends the largest body that a scenario can need, none of whose segments exist."""
    committed = [{"segment": longest_name(0, n), "year": 10, "treatment": longest_name(1, n)} for n in range(10_000)]
    holds = [{"segment": longest_name(2, n), "from_year": 10, "to_year": 10} for n in range(10_000)]
    body = {"budgets": [0] * 10, "committed": committed[::-1], "holds": holds[::-1]}
    timed("the longest lists", lambda: server.ok("PUT", "/scenarios/base", body, escaped=True))
    wait_for_status(server, "blocked", seconds=60)
    shown = json.loads(timed("their conflicts", lambda: server.ok("GET", "/scenarios/base")))
    assert shown["committed"] == committed and shown["holds"] == holds
    assert shown["conflicts"] == [{"reason": "unknown_segment", "segment": each["segment"]} for each in committed + holds]
    assert json.loads(server.ok("PUT", "/scenarios/base", {**body, "holds": holds})) == {"status": "blocked"}
    timed("comparison", lambda: server.ok("GET", "/comparison?" + "&".join(["scenario=base"] * 100)))


def run(server):
    curves, treatments, segments = make_inventory()
    save_inventory(server, curves, treatments, segments)
    assert server.call("POST", "/segments", {"segments": [{**segments[0], "name": "one too many"}]})[0] == 409

    # The inventory changes while the first plan is being made.
    server.ok("PUT", "/scenarios/base", {"budgets": BUDGETS})
    wait_for_status(server, "running", seconds=30)
    time.sleep(1)
    segments[0]["area_m2"] += 1
    server.ok("POST", "/segments", {"segments": segments[:1]})
    assert server.call("GET", "/scenarios/base/years/1/work.csv")[0] == 409
    wait_for_status(server, "running", seconds=30)
    wait_for_plan(server)
    check_plan(server, curves, treatments, segments, BUDGETS)

    timed("the same import", lambda: server.ok("POST", "/segments", {"segments": segments}))
    assert status(server) == "ready"

    decided = decide(curves, treatments, segments, BUDGETS)
    timed("jobs and holds", lambda: server.ok("PUT", "/scenarios/base", decided))
    wait_for_plan(server)
    check_plan(server, curves, treatments, segments, **decided)
    check_longest_names(server)


with_servers(run)
