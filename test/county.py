#!/usr/bin/env python3
"""Plans the largest inventory on the built server, first freely and then around the longest lists of
jobs and holds, and checks the downloads against the spec.

It needs PROGRAM, PORT, URL and an empty database in DATABASE_URL. With HARDEST=1 it also uses the
most curves and treatments and the longest names, which takes many minutes.
"""
import csv, io, json, os, random, subprocess, time, urllib.error, urllib.parse, urllib.request
from decimal import ROUND_HALF_UP, Decimal

HARDEST = os.environ.get("HARDEST") == "1"
TOKEN = "a token that's only for this test"
BUDGETS = [(20_000_000 if HARDEST else 1_000_000_000) + 1_000_000 * year for year in range(10)]
rng = random.Random(1)


def call(method, path, body=None, escaped=False):
    headers = {"Authorization": f"Bearer {TOKEN}", "Content-Type": "application/json"}
    data = None if body is None else json.dumps(body, ensure_ascii=escaped).encode()
    request = urllib.request.Request(os.environ["URL"] + urllib.parse.quote(path, "/?=&"), data, headers, method=method)
    try:
        with urllib.request.urlopen(request, timeout=120) as reply:
            return reply.status, reply.read().decode("utf-8-sig")
    except urllib.error.HTTPError as refusal:
        return refusal.code, refusal.read().decode()


def ok(method, path, body=None, escaped=False):
    status, text = call(method, path, body, escaped)
    assert status < 300, (method, path, status, text)
    return text


def timed(label, action):
    start = time.monotonic()
    result = action()
    print(f"{label}: {time.monotonic() - start:.2f} s", flush=True)
    return result


def wait_for(what, seconds, condition):
    deadline = time.monotonic() + seconds
    while not condition():
        assert time.monotonic() < deadline, f"gave up waiting for {what}"
        time.sleep(0.1)


def is_up():
    try:
        return call("GET", "/healthz")[0] == 200
    except OSError:
        return False


def status():
    return json.loads(ok("GET", "/scenarios"))["items"][0]["status"]


def named(word, number):
    name = f"{word} {number}"
    return name.ljust(100, "\U0001F6E3") if HARDEST else name


def make_inventory():
    curves = {
        named("type", n): [max(0, round(100 - (age / (1.5 + n / 20)) ** 1.7)) for age in range(101)]
        for n in range(50 if HARDEST else 3)
    }
    kinds = [(2.5, 70, 90, 3), (20, 40, 70, 1), (80, 0, 45, 0)]
    if HARDEST:
        kinds = [(3 + n * 3, max(0, 70 - n * 5), 99 - n, 12 - n // 2) for n in range(25)]
    fields = ["cost_per_m2", "min_condition", "max_condition", "reset_age"]
    treatments = {named("work", n): dict(zip(fields, kind)) for n, kind in enumerate(kinds)}
    segments = []
    for n in range(50_000):
        pavement_type, age = rng.choice(list(curves)), rng.randrange(25)
        segments.append({
            "name": named("road", n),
            "pavement_type": pavement_type,
            # Where budgets rule out different work for different sizes, roads share the least.
            "area_m2": round(10 ** rng.uniform(4, 7)) if HARDEST else rng.randint(200, 5000),
            "condition": min(100, max(0, curves[pavement_type][age] + rng.randint(-10, 10))),
            "age": age,
        })
    return curves, treatments, segments


def decide(curves, treatments, segments, budgets):
    """Draws 10,000 jobs and 10,000 holds that can be kept, and adds the jobs' cost to the budgets."""
    jobs, holds, budgets = {}, [], list(budgets)
    for segment in rng.sample(segments, len(segments)):
        curve, age, year = curves[segment["pavement_type"]], segment["age"], rng.randrange(10)
        idle = [max(0, segment["condition"] - curve[age] + later) for later in curve[age + year:age + 10]]
        fitting = [
            name for name, work in treatments.items()
            if work["min_condition"] <= idle[0] <= work["max_condition"]
            and sum(curve[work["reset_age"]:][:len(idle)]) >= sum(idle)
        ]
        if fitting and len(jobs) < 10_000:
            name = rng.choice(fitting)
            jobs[segment["name"]] = {"segment": segment["name"], "year": year + 1, "treatment": name}
            budgets[year] += treatments[name]["cost_per_m2"] * segment["area_m2"]

    # Half are beside a job, so that few segments have the same terms.
    with_jobs = list(jobs)
    while len(holds) < 10_000:
        name = rng.choice(with_jobs) if len(holds) % 2 else rng.choice(segments)["name"]
        first, last = sorted(rng.randint(1, 10) for _ in range(2))
        if name not in jobs or not first <= jobs[name]["year"] <= last:
            holds.append({"segment": name, "from_year": first, "to_year": last})
    return {"budgets": budgets, "committed": list(jobs.values()), "holds": holds}


def sheet(path):
    return list(csv.DictReader(io.StringIO(ok("GET", path), newline="")))


def mean(points, weight):
    return (Decimal(points) / weight).quantize(Decimal("0.01"), ROUND_HALF_UP)


def check_plan(curves, treatments, segments, budgets, committed=(), holds=()):
    plan = json.loads(timed("summary", lambda: ok("GET", "/scenarios/base")), parse_float=Decimal)["plan"]
    timed("comparison", lambda: ok("GET", "/comparison?" + "&".join(["scenario=base"] * 100)))
    projected = {row["segment"]: row for row in timed("conditions", lambda: sheet("/scenarios/base/conditions.csv"))}
    work = timed("ten years' work", lambda: [sheet(f"/scenarios/base/years/{n}/work.csv") for n in range(1, 11)])
    work_by_segment = [{row["segment"]: row for row in rows} for rows in work]

    jobs = {(job["segment"], job["year"], job["treatment"]) for job in committed}
    assert jobs == {(row["segment"], year + 1, row["treatment"]) for year in range(10) for row in work[year] if row["committed"] == "yes"}
    for hold in holds:
        assert not any(hold["segment"] in rows for rows in work_by_segment[hold["from_year"] - 1:hold["to_year"]]), hold

    points, spent, untreated_score = [0] * 10, [0] * 10, 0
    for segment in segments:
        curve, age, condition = curves[segment["pavement_type"]], segment["age"], segment["condition"]
        untreated_score += segment["area_m2"] * sum(max(0, condition - curve[age] + later) for later in curve[age:age + 10])
        for year in range(10):
            if row := work_by_segment[year].get(segment["name"]):
                treatment = treatments[row["treatment"]]
                assert segment["pavement_type"] in treatment.get("pavement_types", curves), row
                assert treatment["min_condition"] <= condition <= treatment["max_condition"], row
                assert Decimal(row["cost"]) == Decimal(str(treatment["cost_per_m2"])) * segment["area_m2"], row
                spent[year] += Decimal(row["cost"])
                age = treatment["reset_age"]
                assert (int(row["condition_before"]), int(row["condition_after"])) == (condition, curve[age]), row
                condition = curve[age]
            assert 0 <= condition <= 100 and int(projected[segment["name"]][f"year_{year + 1}"]) == condition
            points[year] += segment["area_m2"] * condition
            condition = max(0, condition - (curve[age] - curve[age + 1]))
            age += 1

    score, area = sum(points), sum(segment["area_m2"] for segment in segments)
    assert score == plan["score"] and untreated_score == plan["untreated_score"]
    assert plan["mean_condition"] == mean(score, area * 10)
    for year, shown in enumerate(plan["years"]):
        assert shown["spent"] == spent[year] <= budgets[year] and shown["segments_treated"] == len(work[year])
        assert shown["committed"] == sum(Decimal(row["cost"]) for row in work[year] if row["committed"] == "yes")
        assert shown["mean_condition"] == mean(points[year], area)
    gain, most = score - plan["untreated_score"], plan["upper_bound"] - plan["untreated_score"]
    print(f"the plan gains {gain / most:.4%} of the most that any could")
    assert 0.99 * most <= gain <= most


def long(word, number):
    return chr(0x10000 + word) + chr(0x20000 + number) * 99


def check_longest_names():
    """Sends the largest body that a scenario can need, none of whose segments exist."""
    committed = [{"segment": long(0, n), "year": 10, "treatment": long(1, n)} for n in range(10_000)]
    holds = [{"segment": long(2, n), "from_year": 10, "to_year": 10} for n in range(10_000)]
    body = {"budgets": [0] * 10, "committed": committed[::-1], "holds": holds[::-1]}
    timed("the longest lists", lambda: ok("PUT", "/scenarios/base", body, escaped=True))
    wait_for("the conflicts", 60, lambda: status() == "blocked")
    shown = json.loads(timed("their conflicts", lambda: ok("GET", "/scenarios/base")))
    assert shown["committed"] == committed and shown["holds"] == holds
    assert shown["conflicts"] == [{"reason": "unknown_segment", "segment": each["segment"]} for each in committed + holds]
    assert json.loads(ok("PUT", "/scenarios/base", {**body, "holds": holds})) == {"status": "blocked"}
    timed("comparison", lambda: ok("GET", "/comparison?" + "&".join(["scenario=base"] * 100)))


def save_inventory(curves, treatments, segments):
    for name, conditions in curves.items():
        ok("PUT", f"/curves/{name}", {"conditions": conditions})
    for name, treatment in treatments.items():
        ok("PUT", f"/treatments/{name}", treatment)
    timed("import", lambda: ok("POST", "/segments", {"segments": segments}))


def run():
    curves, treatments, segments = make_inventory()
    save_inventory(curves, treatments, segments)
    assert call("POST", "/segments", {"segments": [{**segments[0], "name": "one too many"}]})[0] == 409

    # The inventory changes while the first plan is being made.
    ok("PUT", "/scenarios/base", {"budgets": BUDGETS})
    wait_for("the job to start", 30, lambda: status() == "running")
    time.sleep(1)
    segments[0]["area_m2"] += 1
    ok("POST", "/segments", {"segments": segments[:1]})
    assert call("GET", "/scenarios/base/years/1/work.csv")[0] == 409
    wait_for("the job to start again", 30, lambda: status() == "running")
    timed("plan", lambda: wait_for("the plan", 3600 if HARDEST else 240, lambda: status() == "ready"))
    check_plan(curves, treatments, segments, BUDGETS)

    timed("the same import", lambda: ok("POST", "/segments", {"segments": segments}))
    assert status() == "ready"

    decided = decide(curves, treatments, segments, BUDGETS)
    timed("jobs and holds", lambda: ok("PUT", "/scenarios/base", decided))
    timed("plan", lambda: wait_for("the plan", 3600 if HARDEST else 240, lambda: status() == "ready"))
    check_plan(curves, treatments, segments, **decided)
    check_longest_names()


def with_server(scene):
    global server
    with open("server.log", "w") as log:
        server = subprocess.Popen([os.environ["PROGRAM"]], env={**os.environ, "ADMIN_TOKEN": TOKEN}, stderr=log)
    try:
        wait_for("the server", 60, is_up)
        scene()
    except Exception:
        print(open("server.log").read()[-3000:])
        raise
    finally:
        server.kill()
        server.wait()


if __name__ == "__main__":
    with_server(run)
