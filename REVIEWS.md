# Reviews

## 2027-01-07, at cb29862
One bug was found.

### Bug: a scenario with more money can score far less
**Input,** on a new database:
- The curve `asphalt`, `[100, 99, 97, 94, 90, 85, 78, 70, 60, 48, 35, 22, 10, 0]`.
- README.md's `overlay`: 20 a square metre, range 40 to 70, reset age 1.
- These asphalt segments:

  | Name | `area_m2` | `condition` | `age` |
  |-|-|-|-|
  | `h0` | 43000 | 71 | 3 |
  | `h1` | 19000 | 62 | 6 |
  | `h2` | 36000 | 79 | 6 |
  | `h3` | 34000 | 46 | 4 |
  | `s0` to `s199` | 100 | 90 | 10 |

- The scenario `less` has 1,100,000 in each of years 1 to 3, and `more` has 1,200,000. Their other budgets are 0.

**The right answer:** `more` scores about 120,329,000 or better, since the plan for `less` fits its budgets. SPEC.md asks for the most condition. README.md and NOTES.md allow only that more money scores "slightly less".

**What it did:** `more` scores 13.6% less, and loses 23% of the gain over no work, which scores 50,297,000. It spends nothing in year 1, though `h1` and `h3` are in range and affordable, and it never treats `h2`.

| Scenario | `score` | `upper_bound` | Spent in years 1, 2 and 3 |
|-|-|-|-|
| `less` | 120,329,000 | 120,653,096 | 1,060,000, 860,000, 1,100,000 |
| `more` | 103,947,000 | 121,163,150 | 0, 1,060,000, 1,200,000 |

A planner who compares them sees extra money ruin the roads. The bounds do hold, and README.md's test for trusting a difference would reject this one.

It doesn't depend on the streets being alike: six draws of varied streets each lost about 12%. In 1,003 drawn networks of 2 to 6 highways and 20 to 600 streets, each at nine budgets for 2 to 4 years, more money lost over 1% in 42, and over 5% in 9. With the same budget in all ten years, the worst of 270 lost 8.4%.

### For the owner to decide
README.md or NOTES.md names each of these. They were tried, and could hurt a user. The examples use README.md's asphalt curve and overlay.
- **Old roads never get worse.** With no work, a road at 75 and age 15 stays at 75, while one at 75 and age 5 falls to 35. So a short curve flatters the network, and the old road never reaches the overlay's range. No reply warns of it.
- **A plan may pay to make a road worse.** Add a seal (1 a square metre, range 70 to 90, reset age 6), and a road of 100 m² at 80 and age 10, with 2000 a year. The plan seals it in year 1, from 80 down to 62, so that it can be overlaid in year 2.
- **One committed job on the wrong pavement type blocks its whole scenario,** where the ticket says that such work "just drops out". This is NOTES.md's open question.
- **Leaving a field out erases it.** Saving a treatment's new price without `pavement_types` lifts its limit, as the ticket asks. Saving new budgets alone empties the scenario's jobs and holds, and `GET /scenarios` doesn't show those.
- **A change made in SQL leaves the old plan showing.** After a segment's area was doubled in SQL, its scenario stayed `ready` with its old score, while work.csv got 500.

### What else was tried, and held
All of it was on the built server, with Postgres.
- Over 1,300 scenarios on drawn networks of 1 to 60 segments, with odd curves, free and very dear treatments, pavement types, jobs and holds. Each got a plan, whose work kept every rule and gave its score when recomputed independently. No single added treatment beat a bound.
- 2,000 and 50,000 segments with tiny, huge and uneven budgets, planned in up to 23 s. With 25 treatments and 50 curves, 100 segments took about a minute, and 500 took 3 s.
- A comparison of 100 scenarios of 50,000 segments, which took 24 s the first time, and ten downloads at once.
- About 50 odd names, such as `NULL`, `a/b`, `%2F`, `=1` and `x/conditions.csv`, through paths, lists of types and work.csv. Also the longest names, odd numbers, and misspelled or repeated fields. Comparing 50 scenarios whose names each take 400 bytes gets 414.
- A stranger, a planner on staff routes, an ended token, a repeated `idempotency-key`, and 14 callers at once for 90 s.
- During a plan: a stop, a kill, cut database connections, a frozen copy beside a live one, and deleting and saving its scenario again. Each ended with the same summary as an undisturbed plan.
