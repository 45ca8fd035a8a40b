# Reviews

## 2027-01-07, at cb29862
One bug was found.

### Bug: a scenario with more money can score far less
**Input,** on a new database:
- The curve `asphalt`, `[100, 99, 97, 94, 90, 85, 78, 70, 60, 48, 35, 22, 10, 0]`.
- README.md's `overlay`: 20 a square metre, range 40 to 70, reset age 1.
- These asphalt segments:

  | Name | `area_m2` | `condition` | `age` |
  |-|-|-|-|
  | `h0` | 43000 | 71 | 3 |
  | `h1` | 19000 | 62 | 6 |
  | `h2` | 36000 | 79 | 6 |
  | `h3` | 34000 | 46 | 4 |
  | `s0` to `s199` | 100 | 90 | 10 |

- The scenario `less` has 1,100,000 in each of years 1 to 3, and `more` has 1,200,000. Their other budgets are 0.

**The right answer:** `more` scores about 120,329,000 or better, since the plan for `less` fits its budgets. SPEC.md asks for the most condition. README.md and NOTES.md allow only that more money scores "slightly less".

**What it did:** `more` scores 13.6% less, and loses 23% of the gain over no work, which scores 50,297,000. It spends nothing in year 1, though `h1` and `h3` are in range and affordable, and it never treats `h2`.

| Scenario | `score` | `upper_bound` | Spent in years 1, 2 and 3 |
|-|-|-|-|
| `less` | 120,329,000 | 120,653,096 | 1,060,000, 860,000, 1,100,000 |
| `more` | 103,947,000 | 121,163,150 | 0, 1,060,000, 1,200,000 |

A planner who compares them sees extra money ruin the roads. The bounds do hold, and README.md's test for trusting a difference would reject this one.

It doesn't depend on the streets being alike: six draws of varied streets each lost about 12%. In 1,003 drawn networks of 2 to 6 highways and 20 to 600 streets, each at nine budgets for 2 to 4 years, more money lost over 1% in 42, and over 5% in 9. With the same budget in all ten years, the worst of 270 lost 8.4%.

### For the owner to decide
README.md or NOTES.md names each of these. They were tried, and could hurt a user. The examples use README.md's asphalt curve and overlay.
- **Old roads never get worse.** With no work, a road at 75 and age 15 stays at 75, while one at 75 and age 5 falls to 35. So a short curve flatters the network, and the old road never reaches the overlay's range. No reply warns of it.
- **A plan may pay to make a road worse.** Add a seal (1 a square metre, range 70 to 90, reset age 6), and a road of 100 m² at 80 and age 10, with 2000 a year. The plan seals it in year 1, from 80 down to 62, so that it can be overlaid in year 2.
- **One committed job on the wrong pavement type blocks its whole scenario,** where the ticket says that such work "just drops out". This is NOTES.md's open question.
- **Leaving a field out erases it.** Saving a treatment's new price without `pavement_types` lifts its limit, as the ticket asks. Saving new budgets alone empties the scenario's jobs and holds, and `GET /scenarios` doesn't show those.
- **A change made in SQL leaves the old plan showing.** After a segment's area was doubled in SQL, its scenario stayed `ready` with its old score, while work.csv got 500.

### What else was tried, and held
All of it was on the built server, with Postgres.
- Over 1,300 scenarios on drawn networks of 1 to 60 segments, with odd curves, free and very dear treatments, pavement types, jobs and holds. Each got a plan, whose work kept every rule and gave its score when recomputed independently. No single added treatment beat a bound.
- 2,000 and 50,000 segments with tiny, huge and uneven budgets, planned in up to 23 s. With 25 treatments and 50 curves, 100 segments took about a minute, and 500 took 3 s.
- A comparison of 100 scenarios of 50,000 segments, which took 24 s the first time, and ten downloads at once.
- About 50 odd names, such as `NULL`, `a/b`, `%2F`, `=1` and `x/conditions.csv`, through paths, lists of types and work.csv. Also the longest names, odd numbers, and misspelled or repeated fields. Comparing 50 scenarios whose names each take 400 bytes gets 414.
- A stranger, a planner on staff routes, an ended token, a repeated `idempotency-key`, and 14 callers at once for 90 s.
- During a plan: a stop, a kill, cut database connections, a frozen copy beside a live one, and deleting and saving its scenario again. Each ended with the same summary as an undisturbed plan.

## 2027-01-07, second review, at 35ca28b
Two bugs were found. The examples use README.md's asphalt curve and overlay, on a new database.

### Bug: a plan leaves streets untreated, with the money for them unspent
This resembles the bug above, but it needs no highways, and the plan gets better just by adding work to it. So check a cure against both.

**Input:**
- `s1` to `s16`, each like README.md's Main St: asphalt, 100 m², condition 60, age 5.
- The scenario `even` has 12,000 in each of years 1 to 3. `less` has 8,000, 12,000 and 12,000. Their other budgets are 0.

**The right answer:** `even` overlays all 16, and scores 1,079,600. An overlay costs 2,000, so its budgets pay for 18, and every street is in range in all three years. SPEC.md asks for the most condition. NOTES.md accepts a good plan in place of the best, but no owner would call this one good.

**What it did:** `even` lets all of year 1's money lapse, and never treats four streets, which fall to 20. Overlaying those four in year 1, and moving nothing else, gives the best plan. It scores 12.1% less than that, and loses 23% of the gain over no work, which scores 512,000.

| Scenario | `score` | `upper_bound` | `mean_condition` | Spent in years 1, 2 and 3 |
|-|-|-|-|-|
| `even` | 948,800 | 1,079,600 | 59.30 | 0, 12,000, 12,000 |
| `less` | 1,079,600 | 1,079,600 | 67.48 | 8,000, 12,000, 12,000 |

Two more, with the streets at condition 70:
- 12 streets, with 7,000 in each of years 1 to 5, score 802,800 and spend nothing in year 2. Three more overlays fit, and give 882,900.
- 18 streets, with 11,000 in each of years 1 to 4, score 1,184,500 and spend nothing in year 1. Three more overlays fit, and give 1,252,600.

The streets have one age and condition, as in a subdivision that was paved at once, but their areas needn't match. With 16 areas drawn within 5% of 1,000 m², and 130,000 in each of three years, 17 of 18 plans left out three streets that they could pay for.

In 375 drawn scenarios of 12 to 1,000 identical streets, work that fitted in the unspent money raised the score by over 1% in 19, and by over 5% in 10. Those had at most 25 streets, and money in at most five years. It never happened in 635 scenarios whose streets varied in area, age and condition.

### Bug, minor: a name that looks like a date has no `'` in a CSV file
**Input:** segments named `MAR12`, `SEP-1` and `3-4`, each like Main St, and a scenario with 1,000,000 a year. Download year 1's work.csv.

**The right answer:** `'MAR12`, `'SEP-1` and `'3-4`. NOTES.md says that a name that a spreadsheet would change has a `'` before it, and a spreadsheet reads these as dates. A county that codes its roads by three letters and a number would lose those names from its list of work.

**What it did:** only `3-4` has the `'`. The row for the first is `MAR12,asphalt,100,overlay,2000.00,60,95,no`. `May 5` and `Dec 2020` have none either. The file wasn't opened in a spreadsheet, but `stet doc csv.Writer.for_people` says that a bare MAR12 is read as a date.

### For the owner to decide
README.md or NOTES.md names each of these. They were tried, and could hurt a user.
- **Restoring a backup under a running server shows wrong figures, even after a later change through the API.** Plan Main St with 2,000 a year, and take a `pg_dump`. Save it as 50 m², and read the plan. Restore with `pg_restore --clean`, and save it as 80 m². The scenario becomes `ready` with the figures for 50 m²: a score of 43,950, and 1,000 spent in year 1. They should be 70,320 and 1,600, which is the cost that work.csv shows. README.md warns only that cached figures can outlast a change in SQL. With the server stopped for the restore, the figures were right.
- **Committing work from the service's own plan can block the scenario,** since jobs are judged as if nothing else were done. With 2,000 a year, Main St's plan has overlays in years 1, 5 and 9. Committing just the one in year 5 gets `out_of_range`, at condition 28. Committing just a plan's first year blocked 27 of 324 drawn scenarios. The two that were looked into had `worse_than_no_work`.
- **A hold on a segment that isn't in the inventory blocks its whole scenario,** with `unknown_segment`, though no plan could break that hold. So retiring a road takes the plan from every scenario that had a hold on it.

### What else was tried, and held
All of it was on the built server, with Postgres.
- 224 scenarios of 1 to 4 segments, with jobs, holds, pavement types, areas of 1 to 10,000,000 m² and budgets a cent short. Each scored exactly the best that a separate exhaustive search found, within its bound.
- Committing a whole plan, in those 324 scenarios. None was blocked, scored less or beat the first plan's bound.
- Two long plans at once on one core, and eight changes in a row to the inventory and then to a scenario. Each last plan took one attempt, and the server answered within 5 ms meanwhile.
- The inventory, jobs and holds of slow/hardest.sh, with one treatment resetting to age 100. It took about 10 minutes, which is within README.md's estimate. With 25 treatments, 8 to 100 segments took 1 to 68 s.
- 100 scenarios of 50,000 segments, each with 10,000 jobs and 10,000 holds and no money to spare. Six comparisons of them all at once were answered, and so were 30 downloads at once.
- Paging through odd names and through 50,000 segments, bad `after` values, and names with `,`, `+`, `&` or spaces in a comparison.
- One `idempotency-key` used by several callers, and for different requests.
