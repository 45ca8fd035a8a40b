# Pavement treatment budget

This is an HTTP service that helps a county road department decide which roads to treat, and when. You give it your road segments, how each kind of pavement wears, the treatments that you can buy, and a budget for each of ten years. It chooses the work that keeps the roads in the best condition that it can find for that money, around any work that's already decided. Planners compare budget scenarios side by side, and download each year's work as CSV. Its data is kept in Postgres.

## A first plan

You need Stet, Postgres 14 or later, `openssl` and `curl` 7.82 or later. Run all of the commands on this page in one terminal, in the project's folder.

First start the server in the background, on a development database. ADMIN_TOKEN is the administrator's password, and needs at least 16 bytes. The last line prints `ok` once the server is up, and if it doesn't, server.log says why.

    export ADMIN_TOKEN=$(openssl rand -hex 16)
    stet run > server.log 2>&1 &
    curl -s --retry 180 --retry-delay 1 --retry-connrefused 127.0.0.1:8080/healthz

Then define two helpers. One calls the server, and the other waits while a scenario's plan is being made.

    api() { route=$1; shift; curl -s "127.0.0.1:8080$route" -H "Authorization: Bearer $ADMIN_TOKEN" "$@"; }
    await_plan() { while api "/scenarios/$1" | grep -Eq '"status":"(waiting|running)"'; do sleep 1; done; }

Save a curve, a treatment and one street, which costs 2,000 to overlay. These print nothing.

    api /curves/asphalt -X PUT --json '{"conditions": [100, 95, 90, 84, 78, 70, 62, 54, 46, 38, 30]}'
    api /treatments/overlay -X PUT --json '{"cost_per_m2": 20, "min_condition": 40, "max_condition": 70, "reset_age": 1}'
    api /segments/Main%20St -X PUT --json '{"pavement_type": "asphalt", "area_m2": 100, "condition": 60, "age": 5}'

Save two scenarios, one with money in every year and one with money only in year 3. Each answers `{"status":"waiting"}`, since plans are made in the background. Then wait for the plans, and compare them.

    api /scenarios/full -X PUT --json '{"budgets": [2000, 2000, 2000, 2000, 2000, 2000, 2000, 2000, 2000, 2000]}'
    api /scenarios/late -X PUT --json '{"budgets": [0, 0, 2000, 0, 0, 0, 0, 0, 0, 0]}'
    await_plan full; await_plan late
    api '/comparison?scenario=full&scenario=late'

The comparison is one long line of JSON. Here it's laid out, with the budgets and the later years left out:

```
{"scenarios":[
  {"name":"full","budgets":[…],"status":"ready","plan":{
    "score":87900,"upper_bound":87900,"untreated_score":32000,"mean_condition":87.90,
    "years":[{"year":1,"spent":2000.00,"committed":0.00,"segments_treated":1,"mean_condition":95.00},…]}},
  {"name":"late","budgets":[…],"status":"ready","plan":{
    "score":69100,"upper_bound":69100,"untreated_score":32000,"mean_condition":69.10,
    "years":[{"year":1,"spent":0.00,"committed":0.00,"segments_treated":0,"mean_condition":60.00},…]}}]}
```

- `score` is the sum, over segments and years, of area times condition. `full` overlays the street in years 1, 5 and 9, which keeps its 100 m² at a `mean_condition` of 87.9 for ten years, and so scores 87,900. `late` can overlay it only once.
- `untreated_score` is the score with no work at all.
- `upper_bound` is a score that no plan within the same budgets, jobs, holds and pavement types can beat. Both plans reach theirs, so they're the best possible.
- `years` has each year's spending, the part of it that was `committed` in advance, the number of segments treated and the mean condition.

Last, download a year's work.

    api /scenarios/late/years/3/work.csv

By year 3 the street has fallen to 44, and the overlay takes it to 95:

```
segment,pavement_type,area_m2,treatment,cost,condition_before,condition_after,committed
Main St,asphalt,100,overlay,2000.00,44,95,no
```

A plan is reused until the inventory or its scenario changes, and then it's made again without being asked. When you've finished with the examples, `kill %1` stops the server.

## The inventory

A *condition* is a whole number from 0, the worst, to 100, the best. An *age* is a whole number of years, from 0 to 100.

| Thing | Field | Meaning |
|-|-|-|
| Curve | `conditions` | The condition of this type of pavement at age 0, 1, 2 and so on. It has 1 to 101 points, and never rises |
| Segment | `pavement_type` | The name of the curve that it follows |
| | `area_m2` | Its area, from 1 to 10,000,000 whole square metres |
| | `condition` | Its measured condition as year 1 opens, which needn't be on the curve |
| | `age` | Where it is on the curve. Until it's treated, it loses as many points each year as the curve does from that age, stopping at 0 |
| Treatment | `cost_per_m2` | Its price for a square metre. A segment is treated whole or not at all |
| | `min_condition`, `max_condition` | It can only be used on a segment whose condition, as the year opens, is in this range, ends included |
| | `reset_age` | The age that it puts a segment back to. The segment has the curve's condition at that age for that year, and follows the curve from there |
| | `pavement_types` | If this is given, it can only be used on these types |

**Carry each curve on to the age where the pavement really stops getting worse.** A curve stays level after its last point, so a segment that's older than that never falls, which flatters the network. The example's curve ends at age 10, so a segment that's 75 at age 15 stays 75 for all ten years.

## Routes

Every route but `/healthz` needs a bearer token. That's ADMIN_TOKEN, or one that staff have handed out. Things go by name, and PUT adds or replaces one. A list has `items`, and a `next` to pass as `?after=` if there are more.

| Route | What it does |
|-|-|
| `GET /curves`, `PUT` or `DELETE /curves/:pavement_type` | The curves, one for each pavement type |
| `GET /treatments`, `PUT` or `DELETE /treatments/:name` | The treatments that a plan may use |
| `GET /segments`, `GET`, `PUT` or `DELETE /segments/:name` | The segments |
| `POST /segments` | Adds or replaces many, all or none: `{"segments": [{"name": …, …}]}` |
| `GET /scenarios`, `PUT` or `DELETE /scenarios/:name` | Ten yearly `budgets`, and any `committed` jobs and `holds`, which the list leaves out. Saving one starts its plan in the background |
| `GET /scenarios/:name` | Its `status` (`waiting`, `running`, `ready`, `blocked` or `failed`), both lists, its `conflicts`, and once it's ready, its `plan` |
| `GET /comparison?scenario=a&scenario=b` | The same without the lists or the conflicts, for several scenarios at one moment |
| `GET /scenarios/:name/years/:year/work.csv` | The work in one year, from 1 to 10, whose last column says whether it was `committed`. It's 409 until the plan is ready |
| `GET /scenarios/:name/conditions.csv` | Every segment's projected condition in every year |
| `POST /accounts`, `POST /accounts/:id/token` | Staff add an account, `{"name": "ann", "role": "planner"}` or `"staff"`, and get it a token, which ends its last one |
| `GET /accounts` | Staff list the accounts by rising `id`, with each one's `name`, `role` and `has_token`, which says whether a token that was handed out for it still works |
| `DELETE /accounts/:id` | Staff remove an account, even their own, and end its token. The admin's, which is 1, gets 409 `admin_account` |
| `DELETE /tokens` | Staff end every token that was handed out, including their own. The accounts stay, and ADMIN_TOKEN keeps working |

## Names in the CSV files

So that a spreadsheet leaves it alone, the name of a segment, a pavement type or a treatment gets a `'` before it if:
- It could run as a formula, as `=1` could.
- It would be changed as a number or a truth value, as `00417`, `1E5`, `3-4` and `true` would. A plain `104` gets none.
- It has a digit, and its letters spell just an English month, in full or as its first three letters, in any case. So `MAR12`, `12-Mar` and `june 3` get one, and `March`, `Market 12` and `Sept 5` don't.

Drop that `'` to match a name with the inventory, which keeps it as it was saved. A name that's one of these apart from a `'` of its own gets another, and a formula's sign also gets one after a comma or a semicolon, as in `a,'=1`. A spreadsheet may still change other names, such as a date in another language.

## Treatments for some pavements only

A treatment with `pavement_types` is only used on segments of those types. Going on from the example above, this keeps the overlay off Dock Rd, which is ground instead:

    api /curves/concrete -X PUT --json '{"conditions": [100, 98, 96, 94, 92, 90, 88, 86, 84, 82, 80]}'
    api /segments/Dock%20Rd -X PUT --json '{"pavement_type": "concrete", "area_m2": 100, "condition": 50, "age": 5}'
    api /treatments/overlay -X PUT --json '{"cost_per_m2": 20, "min_condition": 40, "max_condition": 70, "reset_age": 1, "pavement_types": ["asphalt"]}'
    api /treatments/grind -X PUT --json '{"cost_per_m2": 10, "min_condition": 40, "max_condition": 70, "reset_age": 5, "pavement_types": ["concrete"]}'
    api /scenarios/lean -X PUT --json '{"budgets": [2000, 0, 0, 0, 0, 0, 0, 0, 0, 0]}'
    await_plan lean
    api /scenarios/lean/years/1/work.csv

The one row of work is `Dock Rd,concrete,100,grind,1000.00,50,90,no`.

The list has 1 to 50 names. Their order and repeats don't matter, and they're shown once each, in order of code point. A name with no curve gets 400 `unknown_pavement_type`, and deleting a curve that a treatment lists gets 409 `curve_in_use`. Saving a treatment without the field makes it for every type, even if it had a list.

When a treatment's types or a segment's type change, every plan is made again, and the money goes to the best work that's left. A committed job is never dropped, though. If its treatment isn't for its segment, it blocks its scenario, as the next section says.

## Work that's already decided

A scenario can have up to 10,000 `committed` jobs, and as many `holds`, which are years with no work on a segment, ends included. Going on from the example above, this promises Oak Ave an overlay in year 1, and keeps off Main St until year 3:

    api /segments/Oak%20Ave -X PUT --json '{"pavement_type": "asphalt", "area_m2": 100, "condition": 70, "age": 5}'
    api /scenarios/promised -X PUT --json '{
      "budgets": [2000, 2000, 2000, 0, 0, 0, 0, 0, 0, 0],
      "committed": [{"segment": "Oak Ave", "year": 1, "treatment": "overlay"}],
      "holds": [{"segment": "Main St", "from_year": 1, "to_year": 2}]}'
    await_plan promised
    api /scenarios/promised/years/1/work.csv

The one row of work is `Oak Ave,asphalt,100,overlay,2000.00,70,95,yes`.

Each job is done in its year, from that year's budget, even if it gains nothing. The rest of the money may add work before or after it, so long as the job stays in range. Saving replaces both lists, so one that's left out becomes empty. Their order never matters. Two jobs on a segment in one year get 400 `duplicate_job`, and a job within a hold on its segment gets 400 `job_within_hold`. The `error` of each names one segment and year that are at fault.

A scenario that can't be done is still saved, but ends as `blocked`, with no plan. It's judged as if only its jobs were done, by rising year, and again after any change to the inventory. `conflicts` has each segment's first problem, in order of name, and then each year that's over budget:

| `reason` | Other fields | When |
|-|-|-|
| `unknown_segment` | `segment` | Either list names one that isn't in the inventory |
| `unknown_treatment` | `segment`, `year` | The job's treatment doesn't exist |
| `wrong_pavement_type` | `segment`, `year` | The job's treatment isn't for the segment's pavement type |
| `out_of_range` | `segment`, `year`, `condition` | The condition as that year opens is outside the treatment's range |
| `worse_than_no_work` | `segment` | Its jobs are all in range, but leave it worse off over the ten years |
| `over_budget` | `year`, `cost` | That year's jobs, counting all whose segment and treatment exist, cost more than its budget |

## Running it in production

`stet release` builds the server as out/main. It needs DATABASE_URL, and an ADMIN_TOKEN of at least 16 bytes. It listens on HOST and PORT, which are 127.0.0.1 and 8080 unless you set them, and HOSTS lists the names that it answers to. Several copies can share a database.

To upgrade, stop every copy of the old release first. An old one might plan as if there were no jobs, holds or limits on pavement types, or finish a request whose token had just been ended. The new release brings the tables up to date as it starts, and saved plans stay ready. A release from before jobs and holds, or before `pavement_types`, won't start on that database again.

## Restoring a backup

Back up the whole database with `pg_dump -Fc`, and restore it with `pg_restore --clean`. The server can keep running, though requests may fail until the restore has finished. From then on, every plan, comparison and list of conflicts is for the restored data and the changes since. A plan that was under way in the backup is started again. Editing rows by hand isn't supported.

**A restore brings back the accounts and tokens of its backup, even those that were ended since.** So repeat the steps below for anyone who has left since. If the backup is from a release that had fewer columns, restart the server, which adds them.

## When someone leaves

**A planner:** find their id with `GET /accounts`, and call `DELETE /accounts/:id`.

**A member of staff** may know other people's tokens, and may have added accounts. Do these in order, with ADMIN_TOKEN, since it's the only one that works after step 2:

1. If they knew ADMIN_TOKEN, change it and restart every copy of the server. Until then they can get new tokens with it.
2. Call `DELETE /tokens`.
3. Go through every page of `GET /accounts`, and remove their account and any that you can't vouch for. Two accounts can have the same name.
4. Give each person who stays a new token, with `POST /accounts/:id/token`.

None of this changes the inventory, a scenario or a plan.

## How good a plan is

A plan always keeps the rules, but it needn't be the very best, even for a small network. No distance from `upper_bound` is promised, and a wide gap needn't mean a poor plan, since the bound can count on treating part of a segment.

Each scenario is searched alone, so **one with more money can score less. The worst such loss in trials was 1.1%.** So only trust a difference between two scenarios if one's score is above the other's bound. Those trials were of 2,130 networks with highways, each at four or nine rising budgets, and five of them lost over 0.1%. Other networks may do worse than these, or than those below.

This is how far under `upper_bound` the scores ended in trials on drawn networks. Only those in the last two rows had jobs, holds or limits on pavement types.

| Segments | Trials | Typically | At worst |
|-|-|-|-|
| 2 to 5 | 800 | 0 | 0 |
| 6 and 8 | 400 | 0 | 3% |
| 12 to 30 | 560 | under 0.5% | 7.3% |
| 100 and 300 | 32 | under 0.3% | 0.7% |
| 1,000 and 3,000 | 40 | under 0.01% | 0.03% |
| 5 to 600, and up to 12 highways whose work can take a whole year's budget | 18,920 | under 0.2% | 26% |
| 6 to 1,000, with a job and a hold for every three | 21 | not recorded | 0.7% |
| 6 to 1,000, with each treatment for one or two of three pavement types | 30 | not recorded | 0.6% |

## How long it takes

A plan for 50,000 segments typically took 1 to 20 seconds. The hardest inventory that the quotas allow took about 4 minutes, and up to 8 with the longest lists of jobs, holds and pavement types (slow/hardest.sh and slow/hardest_types.sh). Expect up to four times as long if a treatment resets to a great age.

Planning that inventory without the lists took under 200 MB. Each download holds the whole inventory, so with the longest names, ten at once took 1.4 GB. If memory is short, some get 503 or 507.

## How a plan is chosen

Committed jobs are paid for first, and every later step keeps to them, to the holds and to each treatment's pavement types. The steps are in src/planning, where planner.stet puts them in order.

1. Dynamic programming finds each segment's best schedule when money has a price in each year. The prices are adjusted until the segments together ask for about the budgets, and they give the bound.
2. Each year's budget goes to the work that gains most for each cent at those prices, unless it's better to start with a large job that this would shut out. Segments that got nothing then share what's left.
3. The highways, which are the largest segments whose work can take over a tenth of a year's budget, are searched together. This is a guess, since it only estimates what the other segments could do with the money that it leaves. They're then planned again.
4. A second dynamic program searches a whole network of up to 16 segments, or many groups of 16 from a larger one. It's exact, unless there are so many possibilities that it's cut short.
5. Work that gains nothing is dropped, and any money that's left goes on single treatments, until none would raise the score.

## What's proved and what's tested

Every plan is checked against its budgets and the other rules before it's saved or downloaded. That check is proved, and so is the way that a plan's figures are worked out. How good a plan is, its `upper_bound`, and the code that talks to the database and to callers are only tested.

### Proved, for every input

**A plan keeps the rules.** It's for exactly the segments and budgets that the search was given, and uses only the given treatments. Every plan goes through one check, which accepts it exactly when all of these hold:
- No year spends more than its own budget.
- Each treatment is within its range, and is for its segment's pavement type. So a plan spends nothing, and counts on no gain, on a segment that no treatment is for.
- No segment is worse off over the ten years than with no work.
- Each segment has its committed jobs, and no work within its holds.

**Its figures are those of its work.**
- A segment's projected condition follows its curve from each treatment's reset age, stays between 0 and 100, and never rises without work.
- A plan's score, untreated score, yearly spending and its committed part, counts of segments treated and mean conditions are those recomputed from its treatments.
- A saved plan reads back with the same work, score and `upper_bound`, given the same inventory and budgets. This relies on names being unique, which Postgres enforces.

**No one treatment in it is wasted, or missing.**
- Dropping any one added treatment would lower the score or put later work out of range.
- No one treatment that its year's unspent money would pay for could be added, with nothing else moved, so as to keep every rule and raise the score. A plan that an earlier release saved may not keep this.

**Jobs and holds are kept, and a conflict is real.**
- If a scenario isn't blocked, its plan has every job in its list, and no work within any of its holds. Those jobs alone are in range, for their segments' pavement types and within the budgets, and leave no segment worse off.
- A conflict that's found for a segment is real, and is that segment's first. The years found to be over budget are exactly those that are, with their exact cost.
- A scenario's lists are found to clash exactly when a segment has two jobs in a year, or a job within a hold. The job that's blamed is one of those.

The proofs are about values in memory, and calls that don't panic. They don't cover the SQL, the background job, the cache or the replies. Nor do they cover all of the step that attaches a scenario's jobs and holds to the inventory, before conflicts are looked for and the search begins. That it adds no job or hold, and changes nothing else in the inventory, is only tested.

### Checked at run time

- The search itself isn't proved. Its work goes through that check before it's saved, and again whenever it's read. A scenario's jobs and holds are judged again whenever its plan or its conflicts are read.
- A plan that's read is refused unless it has the score it was saved with, which catches lost work. Plans that the first release saved have no score to compare.
- Postgres refuses a change to a scenario's budgets or lists that doesn't end its plan, and one that would leave a treatment listing a type that has no curve.

Every download reads the plan again. But a scenario's figures and conflicts are cached for up to a day, so they can outlast an edit that's made by hand in SQL.

### Only tested

- **That the search always finds a plan, and how good that is.** The proofs would allow a plan that spends its money on the wrong work, or one that scores far less with more money. Drawn networks of up to 4 segments get the true best, with or without jobs, holds and limits on pavement types. Among streets and highways, one year's money gets at least half of the best gain in each drawn network, and 99% of it over all of them. Three to five highways among alike streets, with one treatment and money in three or four years, get within 1% of the true best.
- **That no plan beats `upper_bound`.** It's compared with the true best for 4 segments with ten funded years, and for up to 25 with two or three.
- **That an outdated plan or conflict is never shown,** and that the job, Postgres and the cache pass on the plan that was made. The server is compared with a model after drawn changes, restarts and restores, while a change lands between a reader's or the job's statements, and after simulated failures. test/restore.py runs `pg_restore` under the built server, and also stops it halfway. It pauses the server while the tables are gone, which slow/restore.sh doesn't.
- **That an ended token stays ended,** unless a restore brings it back, and that ADMIN_TOKEN still gets in. A change that was under way saves nothing afterward, and nobody keeps a token by asking for more during `DELETE /tokens`. These are tried between a request's statements, after restarts and simulated failures, and on two real copies.
- **The CSV files,** which test/county.py and test/pavement_types.py also recompute independently for 50,000 segments.
- **That the same inventory and scenario give the same plan,** in any order. The compiler checks that the search reads no clock and draws no fresh seed.
- **The rest of the API.** That includes sign-in, the quotas and limits, that a treatment's pavement types reach the search as they were sent, that `conflicts` names every segment that has a problem, in order, and that any segment that can be imported can be shown and deleted.
