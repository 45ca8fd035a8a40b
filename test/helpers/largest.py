"""Draws the largest inventory that the quotas allow, and checks its plan, which is that of the scenario "base".

With HARDEST=1 it also has the most curves and treatments and the longest names, which takes many minutes to plan.
"""
import json, os, random, time
from decimal import ROUND_HALF_UP, Decimal

from .server import wait_for

HARDEST = os.environ.get("HARDEST") == "1"
BUDGETS = [(20_000_000 if HARDEST else 1_000_000_000) + 1_000_000 * year for year in range(10)]
rng = random.Random(1)


def usual_name(word, number):
    """A name such as "road 7", which HARDEST pads to 100 characters."""
    name = f"{word} {number}"
    return name.ljust(100, "\U0001F6E3") if HARDEST else name


def longest_name(kind, number):
    """A name of 100 characters, each of which takes the most bytes. They sort by `kind` and then by `number`."""
    return chr(0x10000 + kind) + chr(0x20000 + number) * 99


def make_inventory():
    curves = {
        usual_name("type", n): [max(0, round(100 - (age / (1.5 + n / 20)) ** 1.7)) for age in range(101)]
        for n in range(50 if HARDEST else 3)
    }
    kinds = [(2.5, 70, 90, 3), (20, 40, 70, 1), (80, 0, 45, 0)]
    if HARDEST:
        kinds = [(3 + n * 3, max(0, 70 - n * 5), 99 - n, 12 - n // 2) for n in range(25)]
    fields = ["cost_per_m2", "min_condition", "max_condition", "reset_age"]
    treatments = {usual_name("work", n): dict(zip(fields, kind)) for n, kind in enumerate(kinds)}
    segments = []
    for n in range(50_000):
        pavement_type, age = rng.choice(list(curves)), rng.randrange(25)
        segments.append({
            "name": usual_name("road", n),
            "pavement_type": pavement_type,
            # Where budgets rule out different work for different sizes, roads share the least.
            "area_m2": round(10 ** rng.uniform(4, 7)) if HARDEST else rng.randint(200, 5000),
            "condition": min(100, max(0, curves[pavement_type][age] + rng.randint(-10, 10))),
            "age": age,
        })
    return curves, treatments, segments


def decide(curves, treatments, segments, budgets):
    """Draws 10,000 jobs and 10,000 holds that can be kept, and adds the jobs' cost to the budgets."""
    jobs, holds, budgets = {}, [], list(budgets)
    for segment in rng.sample(segments, len(segments)):
        curve, age, year = curves[segment["pavement_type"]], segment["age"], rng.randrange(10)
        idle = [max(0, segment["condition"] - curve[age] + later) for later in curve[age + year:age + 10]]
        fitting = [
            name for name, work in treatments.items()
            if work["min_condition"] <= idle[0] <= work["max_condition"]
            and sum(curve[work["reset_age"]:][:len(idle)]) >= sum(idle)
        ]
        if fitting and len(jobs) < 10_000:
            name = rng.choice(fitting)
            jobs[segment["name"]] = {"segment": segment["name"], "year": year + 1, "treatment": name}
            budgets[year] += treatments[name]["cost_per_m2"] * segment["area_m2"]

    # Half are beside a job, so that few segments have the same terms.
    with_jobs = list(jobs)
    while len(holds) < 10_000:
        name = rng.choice(with_jobs) if len(holds) % 2 else rng.choice(segments)["name"]
        first, last = sorted(rng.randint(1, 10) for _ in range(2))
        if name not in jobs or not first <= jobs[name]["year"] <= last:
            holds.append({"segment": name, "from_year": first, "to_year": last})
    return {"budgets": budgets, "committed": list(jobs.values()), "holds": holds}


def timed(label, action):
    start = time.monotonic()
    result = action()
    print(f"{label}: {time.monotonic() - start:.2f} s", flush=True)
    return result


def save_inventory(server, curves, treatments, segments):
    for name, conditions in curves.items():
        server.ok("PUT", f"/curves/{name}", {"conditions": conditions})
    for name, treatment in treatments.items():
        server.ok("PUT", f"/treatments/{name}", treatment)
    timed("import", lambda: server.ok("POST", "/segments", {"segments": segments}))


def status(server):
    return server.json("GET", "/scenarios")["items"][0]["status"]


def wait_for_status(server, wanted, seconds):
    wait_for(f"the scenario to be {wanted}", seconds, lambda: status(server) == wanted)


def wait_for_plan(server):
    timed("plan", lambda: wait_for_status(server, "ready", seconds=3600 if HARDEST else 240))


def mean(points, weight):
    return (Decimal(points) / weight).quantize(Decimal("0.01"), ROUND_HALF_UP)


def check_plan(server, curves, treatments, segments, budgets, committed=(), holds=()):
    """Recomputes the plan from the spec and the downloads, and compares every figure that's shown."""
    plan = json.loads(timed("summary", lambda: server.ok("GET", "/scenarios/base")), parse_float=Decimal)["plan"]
    timed("comparison", lambda: server.ok("GET", "/comparison?" + "&".join(["scenario=base"] * 100)))
    projected = {row["segment"]: row for row in timed("conditions", lambda: server.sheet("/scenarios/base/conditions.csv"))}
    work = timed("ten years' work", lambda: [server.sheet(f"/scenarios/base/years/{n}/work.csv") for n in range(1, 11)])
    work_by_segment = [{row["segment"]: row for row in rows} for rows in work]

    jobs = {(job["segment"], job["year"], job["treatment"]) for job in committed}
    assert jobs == {(row["segment"], year + 1, row["treatment"]) for year in range(10) for row in work[year] if row["committed"] == "yes"}
    for hold in holds:
        assert not any(hold["segment"] in rows for rows in work_by_segment[hold["from_year"] - 1:hold["to_year"]]), hold

    points, spent, untreated_score = [0] * 10, [0] * 10, 0
    for segment in segments:
        curve, age, condition = curves[segment["pavement_type"]], segment["age"], segment["condition"]
        untreated_score += segment["area_m2"] * sum(max(0, condition - curve[age] + later) for later in curve[age:age + 10])
        for year in range(10):
            if row := work_by_segment[year].get(segment["name"]):
                treatment = treatments[row["treatment"]]
                assert segment["pavement_type"] in treatment.get("pavement_types", curves), row
                assert treatment["min_condition"] <= condition <= treatment["max_condition"], row
                assert Decimal(row["cost"]) == Decimal(str(treatment["cost_per_m2"])) * segment["area_m2"], row
                spent[year] += Decimal(row["cost"])
                age = treatment["reset_age"]
                assert (int(row["condition_before"]), int(row["condition_after"])) == (condition, curve[age]), row
                condition = curve[age]
            assert 0 <= condition <= 100 and int(projected[segment["name"]][f"year_{year + 1}"]) == condition
            points[year] += segment["area_m2"] * condition
            condition = max(0, condition - (curve[age] - curve[age + 1]))
            age += 1

    score, area = sum(points), sum(segment["area_m2"] for segment in segments)
    assert score == plan["score"] and untreated_score == plan["untreated_score"]
    assert plan["mean_condition"] == mean(score, area * 10)
    for year, shown in enumerate(plan["years"]):
        assert shown["spent"] == spent[year] <= budgets[year] and shown["segments_treated"] == len(work[year])
        assert shown["committed"] == sum(Decimal(row["cost"]) for row in work[year] if row["committed"] == "yes")
        assert shown["mean_condition"] == mean(points[year], area)
    gain, most = score - plan["untreated_score"], plan["upper_bound"] - plan["untreated_score"]
    print(f"the plan gains {gain / most:.4%} of the most that any could")
    assert 0.99 * most <= gain <= most
