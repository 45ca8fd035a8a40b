# Pavement treatment budget

An HTTP service on Postgres for a county road department. It projects each pavement segment's condition along its deterioration curve, and chooses ten years of treatments that get the most area-weighted condition out of a budget for each year. It plans around work that's already decided. Planners compare budget scenarios side by side, and download each year's work as CSV.

## Running it

Postgres 14 or later has to be installed. This serves it at http://127.0.0.1:8080, on a development database:

    export ADMIN_TOKEN=$(openssl rand -hex 16)
    stet run

`stet release` builds it for production, where it needs ADMIN_TOKEN and DATABASE_URL, and reads HOST, PORT and HOSTS. Several copies can share a database.

    api() { path=$1; shift; curl -s "127.0.0.1:8080$path" -H "Authorization: Bearer $ADMIN_TOKEN" "$@"; }
    api /curves/asphalt -X PUT --json '{"conditions": [100, 95, 90, 84, 78, 70, 62, 54, 46, 38, 30]}'
    api /treatments/overlay -X PUT --json '{"cost_per_m2": 20, "min_condition": 40, "max_condition": 70, "reset_age": 1}'
    api /segments/Main%20St -X PUT --json '{"pavement_type": "asphalt", "area_m2": 100, "condition": 60, "age": 5}'
    api /scenarios/full -X PUT --json '{"budgets": [2000, 2000, 2000, 2000, 2000, 2000, 2000, 2000, 2000, 2000]}'
    api /scenarios/late -X PUT --json '{"budgets": [0, 0, 2000, 0, 0, 0, 0, 0, 0, 0]}'
    sleep 2
    api '/comparison?scenario=full&scenario=late'
    api /scenarios/late/years/3/work.csv

Carry each curve on to the age where the pavement really stops getting worse. A segment that's older than its curve's last point never falls, which flatters the network. The curve above ends at age 10, so a segment that's 75 at age 15 stays 75 for all ten years.

## Routes

Every route but `/healthz` needs a bearer token. Things go by name, and PUT adds or replaces one. A list has `items`, and a `next` to pass as `?after=` if there are more.

| Route | What it does |
|-|-|
| `GET /curves`, `PUT` or `DELETE /curves/:pavement_type` | `conditions` has the condition at age 0, 1, 2 and so on |
| `GET /treatments`, `PUT` or `DELETE /treatments/:name` | The treatments that a plan may use, each on every pavement type or only on its `pavement_types` |
| `GET /segments`, `GET`, `PUT` or `DELETE /segments/:name` | The segments |
| `POST /segments` | Adds or replaces many, all or none: `{"segments": [{"name": …, …}]}` |
| `GET /scenarios`, `PUT` or `DELETE /scenarios/:name` | Ten yearly `budgets`, and any `committed` jobs and `holds`, which the list leaves out. Saving one starts its plan in the background |
| `GET /scenarios/:name` | Its `status` (`waiting`, `running`, `ready`, `blocked` or `failed`), both lists, its `conflicts`, and once it's ready, its `plan` |
| `GET /comparison?scenario=a&scenario=b` | The same without the lists or the conflicts, for several scenarios at one moment |
| `GET /scenarios/:name/years/:year/work.csv` | The work in one year, from 1 to 10, whose last column says whether it was `committed`. It's 409 until the plan is ready |
| `GET /scenarios/:name/conditions.csv` | Every segment's projected condition in every year |
| `POST /accounts`, `POST /accounts/:id/token` | Staff add an account, `{"name": "ann", "role": "planner"}` or `"staff"`, and get it a token, which ends its last one |
| `GET /accounts` | Staff list the accounts by rising `id`, with each one's `name`, `role` and `has_token`, which says whether a token that was handed out for it still works |
| `DELETE /accounts/:id` | Staff remove an account, even their own, and end its token. The admin's, which is 1, gets 409 `admin_account` |
| `DELETE /tokens` | Staff end every token that was handed out, including their own. The accounts stay, and ADMIN_TOKEN keeps working |

A plan's `score` is the sum, over segments and years, of area times condition. `untreated_score` is the score with no work, and no plan within the same budgets, jobs, holds and pavement types can beat `upper_bound`. If the score equals that, the plan is the best possible. `years` has each year's spending, the part of it that was `committed`, the number of segments treated and the mean condition. A plan is reused until the inventory or its scenario changes, and then it's made again without being asked.

## Names in the CSV files

So that a spreadsheet leaves it alone, the name of a segment, a pavement type or a treatment gets a `'` before it if:
- It could run as a formula, as `=1` could.
- It would be changed as a number or a truth value, as `00417`, `1E5`, `3-4` and `true` would. A plain `104` gets none.
- It has a digit, and its letters spell just an English month, in full or as its first three letters, in any case. So `MAR12`, `12-Mar` and `june 3` get one, and `March`, `Market 12` and `Sept 5` don't.

Drop that `'` to match a name with the inventory, which keeps it as it was saved. A name that's one of these apart from a `'` of its own gets another, and a formula's sign also gets one after a comma or a semicolon, as in `a,'=1`. A spreadsheet may still change other names, such as a date in another language.

## Treatments for some pavements only

A treatment with `pavement_types` is only used on segments of those types. Going on from the example above, this keeps the overlay off Dock Rd, which is ground instead:

    api /curves/concrete -X PUT --json '{"conditions": [100, 98, 96, 94, 92, 90, 88, 86, 84, 82, 80]}'
    api /segments/Dock%20Rd -X PUT --json '{"pavement_type": "concrete", "area_m2": 100, "condition": 50, "age": 5}'
    api /treatments/overlay -X PUT --json '{"cost_per_m2": 20, "min_condition": 40, "max_condition": 70, "reset_age": 1, "pavement_types": ["asphalt"]}'
    api /treatments/grind -X PUT --json '{"cost_per_m2": 10, "min_condition": 40, "max_condition": 70, "reset_age": 5, "pavement_types": ["concrete"]}'
    api /scenarios/lean -X PUT --json '{"budgets": [2000, 0, 0, 0, 0, 0, 0, 0, 0, 0]}'
    sleep 3
    api /scenarios/lean/years/1/work.csv

The list has 1 to 50 names. Their order and repeats don't matter, and they're shown once each, in order of code point. A name with no curve gets 400 `unknown_pavement_type`, and deleting a curve that a treatment lists gets 409 `curve_in_use`. Saving a treatment without the field makes it for every type, even if it had a list.

When a treatment's types or a segment's type change, every plan is made again, and the money goes to the best work that's left. A committed job is never dropped, though. If its treatment isn't for its segment, it blocks its scenario, as the next section says.

If you're upgrading from a release without `pavement_types`, stop its copies first, since they'd plan as if there were no limits. Saved treatments have no limit and saved plans stay ready, but that release won't start on the database again.

## Work that's already decided

A scenario can have up to 10,000 `committed` jobs, and as many `holds`, which are years with no work on a segment, ends included. Going on from the example above, this promises Oak Ave an overlay in year 1, and keeps off Main St until year 3:

    api /segments/Oak%20Ave -X PUT --json '{"pavement_type": "asphalt", "area_m2": 100, "condition": 70, "age": 5}'
    api /scenarios/promised -X PUT --json '{
      "budgets": [2000, 2000, 2000, 0, 0, 0, 0, 0, 0, 0],
      "committed": [{"segment": "Oak Ave", "year": 1, "treatment": "overlay"}],
      "holds": [{"segment": "Main St", "from_year": 1, "to_year": 2}]}'
    sleep 3
    api /scenarios/promised/years/1/work.csv

Each job is done in its year, from that year's budget, even if it gains nothing. The rest of the money may add work before or after it, so long as the job stays in range. Saving replaces both lists, so one that's left out becomes empty. Their order never matters. Two jobs on a segment in one year get 400 `duplicate_job`, and a job within a hold on its segment gets 400 `job_within_hold`. The `error` of each names one segment and year that are at fault.

A scenario that can't be done is still saved, but ends as `blocked`, with no plan. It's judged as if only its jobs were done, by rising year, and again after any change to the inventory. `conflicts` has each segment's first problem, in order of name, and then each year that's over budget:

| `reason` | Other fields | When |
|-|-|-|
| `unknown_segment` | `segment` | Either list names one that isn't in the inventory |
| `unknown_treatment` | `segment`, `year` | The job's treatment doesn't exist |
| `wrong_pavement_type` | `segment`, `year` | The job's treatment isn't for the segment's pavement type |
| `out_of_range` | `segment`, `year`, `condition` | The condition as that year opens is outside the treatment's range |
| `worse_than_no_work` | `segment` | Its jobs are all in range, but leave it worse off over the ten years |
| `over_budget` | `year`, `cost` | That year's jobs, counting all whose segment and treatment exist, cost more than its budget |

If you're upgrading from a release without these lists, stop its copies first, since they'd plan as if there were none. Saved plans stay ready, but that release won't start on the database again.

## Restoring a backup

Back up the whole database with `pg_dump -Fc`, and restore it with `pg_restore --clean`. The server can keep running, though requests may fail until the restore has finished. From then on, every plan, comparison and list of conflicts is for the restored data and the changes since. A plan that was under way in the backup is started again. Editing rows by hand isn't supported.

A backup has the accounts and tokens of its time, so repeat the steps below for anyone who has left since. If it's from a release that had fewer columns, restart the server, which adds them.

## When someone leaves

**A planner:** find their id with `GET /accounts`, and call `DELETE /accounts/:id`.

**A member of staff** may know other people's tokens, and may have added accounts. Do these in order, with ADMIN_TOKEN, since it's the only one that works after step 2:

1. If they knew ADMIN_TOKEN, change it and restart every copy of the server. Until then they can get new tokens with it.
2. Call `DELETE /tokens`.
3. Go through every page of `GET /accounts`, and remove their account and any that you can't vouch for. Two accounts can have the same name.
4. Give each person who stays a new token, with `POST /accounts/:id/token`.

None of this changes the inventory, a scenario or a plan. If you're upgrading from a release without these routes, stop its copies first, since they'd finish a request whose token had just been ended.

## How a plan is chosen

The code is in src/planning. Committed jobs are paid for first, and every later step keeps to them, to the holds and to each treatment's pavement types. Dynamic programming finds each segment's best schedule when money has a price in each year, and the prices are adjusted until the segments together ask for about the budgets. Each year's budget then goes to the work that gains most for each cent at those prices, unless it's better to start with a large job that this would shut out. Segments that got nothing then share what's left.

A second dynamic program searches up to 16 segments together under the real budgets. It starts with the highways, the largest segments whose work can take over a tenth of a year's budget. That search counts what the other segments could gain with the money that it leaves, and they're then planned again. Next it takes all of a small network, or many groups from a larger one. It's cut short when there are too many possibilities, so even a small network may not get the best plan. Last, any money that's left goes on single treatments, until none would raise the score.

No distance from `upper_bound` is promised. This is how far under it the scores ended in trials on drawn networks with no jobs or holds, and others may do worse:

| Segments | Trials | Typically | At worst |
|-|-|-|-|
| 2 to 5 | 800 | 0 | 0 |
| 6 and 8 | 400 | 0 | 3% |
| 12 to 30 | 560 | under 0.5% | 7.3% |
| 100 and 300 | 32 | under 0.3% | 0.7% |
| 1,000 and 3,000 | 40 | under 0.01% | 0.03% |
| 5 to 600, and up to 12 highways whose work can take a whole year's budget | 18,920 | under 0.2% | 26% |

In 21 more trials, of 6 to 1,000 segments with a job and a hold for every three, the worst was 0.7%, against 0.6% for the same networks without them. In 30 more, of 6 to 1,000 segments with each treatment for one or two of three pavement types, the worst was 0.6%, against 1.5% with no limits.

A wide gap needn't mean a poor plan, since the bound can count on treating part of a segment. But a scenario with more money can score less. The trials with highways were of 2,130 networks, each at four or nine rising budgets, and **the worst loss with more money was 1.1%.** Five networks lost over 0.1%, and others may do worse. So only trust a difference between two scenarios if one's score is above the other's bound.

50,000 segments typically took 1 to 20 seconds. The hardest inventory that the quotas allow (slow/hardest.sh) took about 4 minutes, and 7 with 10,000 jobs and 10,000 holds. Long lists of pavement types made that about 8 (slow/hardest_types.sh). Expect up to four times as long if a treatment resets to a great age. Planning it without the lists took under 200 MB. Each download holds the whole inventory, so with the longest names, ten at once took 1.4 GB. If memory is short, some get 503 or 507.

## What's proved and what's tested

**Proved,** for every input:
- A segment's projected condition follows its curve from each treatment's reset age, stays between 0 and 100, and never rises without work.
- Every plan goes through one check, which accepts it exactly when all of these hold:
  - No year spends more than its own budget.
  - Each treatment is within its range, and is for its segment's pavement type.
  - No segment is worse off over the ten years than with no work.
  - Each segment has its committed jobs, and no work within its holds.
- A plan is for exactly the segments and budgets that the search was given, and uses only the given treatments.
- A plan has no wasted work: dropping any one added treatment would lower the score or put later work out of range.
- A new plan leaves nothing out: no one treatment that its year's unspent money would pay for could be added, with nothing else moved, so as to keep every rule and raise the score. A plan that an earlier release saved may not keep this.
- A plan spends nothing, and counts on no gain, on a segment that no treatment is for.
- A scenario's lists are found to clash exactly when a segment has two jobs in a year, or a job within a hold. The job that's blamed is one of those.
- If a scenario isn't blocked, its plan has every job in its list, and no work within any of its holds. Those jobs alone are in range, for their segments' pavement types and within the budgets, and leave no segment worse off.
- A conflict that's found for a segment is real, and is that segment's first. The years found to be over budget are exactly those that are, with their exact cost.
- A saved plan reads back with the same work, score and `upper_bound`, given the same inventory and budgets. This relies on names being unique, which Postgres enforces.
- A plan's score, untreated score, yearly spending and its committed part, counts of segments treated and mean conditions are those recomputed from its treatments.

The proofs are about values in memory, and calls that don't panic. They don't cover the SQL, the background job, the cache or the replies. Nor do they cover all of the step that attaches a scenario's jobs and holds to the inventory, before conflicts are looked for and the search begins. That it adds no job or hold, and changes nothing else in the inventory, is only tested.

**Checked at run time:**
- The search itself isn't proved. Its work goes through that check before it's saved, and again whenever it's read.
- A scenario's jobs and holds are judged again whenever its plan or its conflicts are read.
- A plan that's read is refused unless it has the score it was saved with, which catches lost work. Plans that the first release saved have no score to compare.
- Postgres refuses a change to a scenario's budgets or lists that doesn't end its plan.
- Postgres refuses a change that would leave a treatment listing a type that has no curve.

Every download reads the plan again. But a scenario's figures and conflicts are cached for up to a day, so they can outlast an edit that's made by hand in SQL.

**Only tested:**
- That the search always finds a plan, and how good that is. The proofs would allow a plan that spends its money on the wrong work, or one that scores far less with more money. Drawn networks of up to 4 segments get the true best, and so do those of 4 with jobs, holds or limits on pavement types. Drawn mixes of streets and highways, with money in one year, each get at least half of the best gain over no work, and 99% of it together. Three to five highways among alike streets, with one treatment and money in three or four years, get within 1% of the true best.
- That no plan beats `upper_bound`. It's compared with the true best for 4 segments with ten funded years, and for up to 25 with two or three, including searches that are cut short, and networks with jobs, holds or limits on pavement types.
- That `conflicts` names every segment that has a problem, in order, and the limits on the lists of jobs and holds.
- That a treatment's pavement types are saved, shown and passed to the search as they were sent, apart from order and repeats.
- That the same inventory and scenario give the same plan, in any order. The compiler checks that the search reads no clock and draws no fresh seed.
- That an outdated plan or conflict is never shown after a change through the API or a restore, and that the job, Postgres and the cache pass on the plan that was made. Summaries, comparisons and CSV files are compared with a model after drawn changes, restarts and restores, while a change lands between a reader's or the job's statements, and after simulated failures. test/restore.py runs `pg_restore` under the built server, and also stops it halfway. It pauses the server while the tables are gone, which slow/restore.sh doesn't.
- The CSV files, which test/county.py also recomputes independently for 50,000 segments, with and without 10,000 jobs and 10,000 holds. test/pavement_types.py does so with limits on pavement types.
- That an ended token stays ended, that a change which was under way saves nothing afterward, that nobody keeps a token by asking for more during `DELETE /tokens`, and that ADMIN_TOKEN still gets in. These are tried with the ending between a request's statements, after restarts and simulated failures, and by test/leavers.py on two real copies.
- The inventory, the quotas and sign-in, and that any segment that can be imported can be shown and deleted.
