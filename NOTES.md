# Notes

## Rules that must always hold
1. No year's spending exceeds that year's budget, and unspent money doesn't carry over.
2. A treatment is only applied within its allowed range of conditions, and on a pavement type that it's for. The segment then follows its curve from the treatment's reset age.
3. Every projected condition is between 0 and 100.
4. No segment is worse off over the ten years than if it had been left alone.
5. A plan has every committed job, and no work within a hold. Jobs bend no other rule, so a scenario whose jobs alone would break one is blocked.
6. No new plan could score more by adding one allowed treatment that its unspent money pays for.
7. A plan doesn't depend on which other scenarios exist.
8. Every plan, comparison and list of conflicts that's shown is for the inventory and the scenario as they are now, which after a restore means the restored data and the changes since. A plan is shown with the work that was saved, or not at all, and its score and other figures are those recomputed from that work, as its downloads list it.
9. Every type that a treatment lists has a curve.
10. Once an account's removal or `DELETE /tokens` has answered, no token that it ended is accepted again, by any copy of the server, or after a restart. `DELETE /tokens` leaves no handed-out token working, even for someone who was asking for new ones at that very moment. The one exception is a restore, which brings back the accounts and tokens of its backup, even those that were ended since.
11. ADMIN_TOKEN always gets in as staff.

## Other rules

### The inventory
- Money has two decimal places, up to 1,000,000 a square metre and 1,000,000,000,000 a year.
- There can be 50 curves, 25 treatments, 50,000 segments and 100 scenarios. An import or a scenario can be 64 MiB.
- A name has 1 to 100 printable characters, and has to work in a path, where its slashes are written as %2F. So no part of it between `/`, `\` or `;` is `.` or `..`, and it isn't just U+FFFD. A segment that's already saved under such a name is still planned, and can only be deleted in SQL.
- A curve that a segment uses can't be deleted.
- The limit of 50 on a treatment's `pavement_types` counts repeats, and the field can't be null. A treatment that lists every curve still isn't for one that's added later, so adding or lifting such a list is a change.
- Saving something unchanged keeps the plans. After a real change to the inventory, new plans wait two seconds for more changes.

### Plans
- A segment gets at most one treatment in a year.
- A treatment may lower a segment's condition, if its range takes in conditions above the curve's at its reset age. Rule 4 still applies.
- The same inventory, budgets, jobs and holds always give the same plan within one release, but another release may choose differently.
- A mean is weighted by area, and rounded to a hundredth, with a half going up.
- A plan is `failed` after five attempts, counting those that a restart cut short. It stays `running` between attempts, and one that a crash cut short waits about 20 seconds for the next. Saving its scenario again, or changing the inventory, starts over.
- A comparison names 1 to 100 scenarios, counting repeats, and shows one each time that it's named.
- In the rule for a name that looks like a date, a digit is 0 to 9, a letter is one of any script, and the letters needn't be together. So `M-A-R 1` gets a `'`, and `Mayé 5` doesn't.

### Jobs, holds and conflicts
- A scenario's jobs and holds are shown in order of segment and then year. Holds aren't merged, so adding one that repeats another is a change.
- Names in those lists and in `conflicts` are in the order of their Unicode code points, so Z comes before a, whatever the database's order is.
- A scenario is judged in the background, so it's `waiting` and `running` before it's `blocked`, and again after any change to the inventory.
- A job that's both on the wrong pavement type and out of range has the conflict `wrong_pavement_type`.

### Accounts
- Everyone who's signed in shares one inventory and one set of scenarios, and may change them.
- An account's name has 1 to 100 characters, and its id is never used again. The list of accounts shows no token and no hash of one.
- ADMIN_TOKEN isn't a handed-out token. A new token for the admin's account doesn't end it, and `has_token` doesn't count it.
- A change that's under way when its token is ended or replaced is either saved before that answers, or refused. A read that has already signed in may finish.
- `DELETE /tokens` ends the tokens every time, even if it repeats an `idempotency-key`.

### The database
- While `pg_restore` is filling the tables, no plan is made, and a change to the inventory or a scenario gets 503.
- A change that's made by hand in SQL doesn't end the plans. If a saved plan then no longer fits the inventory or its scenario, or no longer has the score it was saved with, it gets a 500 until its scenario or the inventory changes.
