#!/usr/bin/env python3
"""Restores backups under the built server, with pg_dump and pg_restore, and checks what it then shows.

With NO_PAUSE=1 the server also runs while the tables are gone.
"""
import contextlib, os, subprocess, time

from helpers.server import wait_for, with_servers

DATABASE = os.environ["DATABASE_URL"]
EVERY_YEAR = [2000] * 10


def back_up():
    subprocess.run(["pg_dump", "--format=custom", "--file=backup", DATABASE], check=True)


def restore(*options):
    subprocess.run(["pg_restore", "--dbname", DATABASE, *options, "backup"], check=True)


@contextlib.contextmanager
def paused(server):
    """The server polls for jobs, and `stet test` fails a script if any statement finds its table gone."""
    if os.environ.get("NO_PAUSE") == "1":
        yield
        return

    def pause_if_idle():  # A transaction's locks would hold up the restore.
        server.resume()
        time.sleep(0.05)
        server.pause()
        busy = "select count(*) from pg_stat_activity where datname = current_database() and state <> 'idle'"
        return subprocess.run(["psql", "-Atc", busy, DATABASE], check=True, capture_output=True, text=True).stdout == "1\n"

    try:
        wait_for("an idle server", 30, pause_if_idle)
        yield
    finally:
        server.resume()


def restore_empty_tables(server):
    """Does the first part of a plain --clean, which leaves the tables with no rows and no keys."""
    script = subprocess.run(["pg_restore", "--clean", "--file=-", "backup"], check=True, capture_output=True, text=True).stdout
    drops = "\n".join(line for line in script.splitlines() if line.startswith(("DROP ", "ALTER ")) and "DROP " in line)
    with paused(server):
        subprocess.run(["psql", "--quiet", "--set=ON_ERROR_STOP=1", DATABASE], input=drops, text=True, check=True)
        restore("--section=pre-data")


def main_street(area):
    return {"pavement_type": "asphalt", "area_m2": area, "condition": 60, "age": 5}


def save_main_street(server, area):
    server.ok("PUT", "/segments/Main St", main_street(area))


def promise(server, name, year):
    job = {"segment": "Main St", "year": year, "treatment": "overlay"}
    server.ok("PUT", f"/scenarios/{name}", {"budgets": EVERY_YEAR, "committed": [job]})


def settled(server, name):
    shown = lambda: server.json("GET", f"/scenarios/{name}")
    wait_for(name, 90, lambda: shown()["status"] not in ("waiting", "running"))
    return shown()


def expect_plan(server, name, score, area):
    plan = settled(server, name)["plan"]
    assert (plan["score"], plan["years"][0]["spent"]) == (score, 20 * area), plan
    assert server.json("GET", f"/comparison?scenario={name}")["scenarios"][0]["plan"] == plan
    rows = [",".join(row.values()) for row in server.sheet(f"/scenarios/{name}/years/1/work.csv")]
    assert rows == [f"Main St,asphalt,{area},overlay,{20 * area}.00,60,95,no"], rows


def expect_out_of_range(server, name, year, condition):
    conflicts = settled(server, name)["conflicts"]
    assert conflicts == [{"reason": "out_of_range", "segment": "Main St", "year": year, "condition": condition}], conflicts


def check_ended_token_comes_back(server):
    account = server.json("POST", "/accounts", {"name": "ann", "role": "planner"})["id"]
    token = server.json("POST", f"/accounts/{account}/token")["token"]
    back_up()
    server.ok("DELETE", f"/accounts/{account}")
    assert server.call("GET", "/segments", token=token)[0] == 401

    with paused(server):
        restore("--clean")
    assert server.call("GET", "/segments", token=token)[0] == 200
    server.ok("DELETE", f"/accounts/{account}")
    assert server.call("GET", "/segments", token=token)[0] == 401


def check_changes_during_a_restore(server):
    """Stops a restore once the tables have their rows, before they get their keys."""
    back_up()
    restore_empty_tables(server)
    restore("--section=data")
    for change in [
        ("PUT", "/segments/Main St", main_street(50)),
        ("PUT", "/scenarios/full", {"budgets": [0] * 10}),
        ("DELETE", "/scenarios/full"),
    ]:
        assert server.call(*change)[0] == 503, change
    restore("--section=post-data")
    expect_plan(server, "full", 87_900, 100)


def check_changes_after_a_restore(server):
    back_up()
    save_main_street(server, 50)
    expect_plan(server, "full", 43_950, 50)
    promise(server, "late", 4)
    expect_out_of_range(server, "late", 4, 36)

    with paused(server):
        restore("--clean")
    expect_plan(server, "full", 87_900, 100)
    save_main_street(server, 80)
    expect_plan(server, "full", 70_320, 80)
    promise(server, "late", 5)  # It gets the id that the lost scenario had.
    expect_out_of_range(server, "late", 5, 28)


def check_slow_restore(server, late_table):
    """Stops a restore before one table's rows, while the server is read and its job has work to do."""
    save_main_street(server, 100)
    promise(server, "late", 4)
    expect_out_of_range(server, "late", 4, 36)
    expect_plan(server, "full", 87_900, 100)
    promise(server, "early", 1)
    settled(server, "early")
    due = "update scenario set revision = revision + 1, status = 'waiting', due_at = now() + '2s' where name <> 'late'"
    subprocess.run(["psql", "--quiet", "--command", due, DATABASE], check=True)
    back_up()

    steps = subprocess.run(["pg_restore", "--list", "backup"], check=True, capture_output=True, text=True).stdout.splitlines()
    rows = [step for step in steps if f" TABLE DATA public {late_table} " in step]
    assert len(rows) == 1
    for name, listed in [("first", [step for step in steps if step not in rows]), ("last", rows)]:
        with open(name, "w") as file:
            file.write("\n".join(listed))

    restore_empty_tables(server)
    restore("--section=data", "--use-list=first")
    for _ in range(8):
        server.call("GET", "/scenarios/late")
        server.call("GET", "/comparison?scenario=full&scenario=early")
        time.sleep(0.5)
    restore("--section=data", "--use-list=last")
    restore("--section=post-data")

    expect_out_of_range(server, "late", 4, 36)
    expect_plan(server, "full", 87_900, 100)
    assert settled(server, "early")["plan"]["score"] == 87_900


def run(server):
    server.ok("PUT", "/curves/asphalt", {"conditions": [100, 95, 90, 84, 78, 70, 62, 54, 46, 38, 30]})
    server.ok("PUT", "/treatments/overlay", {"cost_per_m2": 20, "min_condition": 40, "max_condition": 70, "reset_age": 1})
    save_main_street(server, 100)
    server.ok("PUT", "/scenarios/full", {"budgets": EVERY_YEAR})
    expect_plan(server, "full", 87_900, 100)
    check_ended_token_comes_back(server)
    check_changes_during_a_restore(server)
    check_changes_after_a_restore(server)
    for table in ["segment", "treatment"]:
        check_slow_restore(server, table)


with_servers(run)
