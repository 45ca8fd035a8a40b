# Notes

## Open questions about the spec
- Should a restore bring back tokens that were ended after its backup? Rule 9 says that an ended token is never accepted again, but the only record of that is in the database that's replaced. For now they come back, and README.md says to end them again.

## Rules that must always hold
1. No year's spending exceeds that year's budget, and unspent money doesn't carry over.
2. A treatment is only applied within its allowed range of conditions, and the segment then follows its curve from the treatment's reset age.
3. Every projected condition is between 0 and 100.
4. A plan's reported score equals the projection recomputed from its chosen treatments.
5. Nobody is shown a plan that was made for an earlier inventory, curve, treatment, budget, or list of committed jobs or holds.
6. No segment is worse off over the ten years than if it had been left alone.
7. A plan is shown with the work that was saved, or not at all.
8. A plan doesn't depend on which other scenarios exist.
9. Once an account's removal or `DELETE /tokens` has answered, no token that it ended is accepted again, by any copy of the server, or after a restart.
10. Someone who knows only handed-out tokens has none that works once `DELETE /tokens` has answered, even if they were asking for new ones at that very moment.
11. ADMIN_TOKEN always gets in as staff.
12. A plan that's shown has every committed job, and no work within a hold.
13. Committed jobs never bend a budget, a treatment's range or types, or the score. So rules 1 to 6 and 15 apply to them too, and a scenario whose jobs alone would break one is blocked.
14. A scenario is only shown as blocked for conflicts that it has now.
15. No plan that's shown has a treatment on a pavement type that it isn't for.
16. Every type that a treatment lists has a curve.
17. A scenario's figures are those of its own downloads, also after a backup is restored. Once a restore has finished, every plan, comparison and list of conflicts is for the restored data and the changes since.
18. No new plan could score more by adding one allowed treatment that its unspent money pays for.

## Other rules
- A plan needn't be the very best. A good one is enough, with a score that no plan can beat.
- A scenario with more money may score less, since each is searched alone. README.md gives the worst loss that trials have found.
- Until it's first treated, a segment starts from its measured condition, even if that's off its curve, and loses as many points each year as the curve does at that age, stopping at 0. So one that's older than its curve's last point never falls.
- A treatment may lower a segment's condition, if its range takes in conditions above the curve's at its reset age. Rule 6 still applies.
- Only the server writes the tables. No trigger ends the plans after a change that's made in SQL.
- While `pg_restore` is filling the tables, no plan is made, and a change to the inventory or a scenario is refused with a 5xx.
- Work is done as a year opens, at most once a year on a segment. The condition before it has to be in the treatment's range, ends included, and the condition after it counts for that year. Year 1 opens with the measured condition.
- A treatment's `pavement_types` has 1 to 50 names as it's sent, counting repeats, and can't be null. A treatment that lists every curve still isn't for one that's added later, so adding or lifting such a list is a change.
- A committed job on the wrong pavement type blocks its scenario. Only added work drops out.
- A job that's both on the wrong pavement type and out of range has the conflict `wrong_pavement_type`. Its cost still counts toward `over_budget`.
- A curve has 1 to 101 points, never rises, and stays level after its last point. One that a segment uses or a treatment lists can't be deleted.
- Conditions, ages (0 to 100) and areas (1 to 10,000,000 m²) are whole numbers. Money has two decimal places, up to 1,000,000 a square metre and 1,000,000,000,000 a year.
- A segment is treated whole or not at all, and a plan has no added work that could be dropped without lowering its score or putting later work out of range. A committed job is done even if it gains nothing.
- The same inventory, budgets, jobs and holds always give the same plan, in one release. A plan that an earlier release saved is kept.
- A mean is weighted by area, and rounded to a hundredth, with a half going up.
- Saving something unchanged keeps the plans. After a real change to the inventory, new plans wait two seconds for more changes.
- The order of a scenario's jobs and holds never matters, and they're shown in order of segment and then year. Holds aren't merged, so adding one that repeats another is a change.
- Names in those lists and in `conflicts` are in the order of their Unicode code points, so Z comes before a, whatever the database's order is.
- A scenario is judged in the background, so it's `waiting` and `running` before it's `blocked`, and again after any change to the inventory.
- A plan is `failed` after five attempts, counting those that a restart cut short. It stays `running` between attempts, and one that a crash cut short waits about 20 seconds for the next. Saving its scenario again, or changing the inventory, starts over.
- A saved plan that no longer fits the inventory or its scenario, or no longer has the score it was saved with, gets a 500 until its scenario or the inventory changes. That takes a write to the tables from outside the server.
- Everyone who's signed in shares one inventory and one set of scenarios, and may change them.
- Only staff list accounts, remove them and end all tokens. None of those changes the inventory, a scenario or a plan, or shows a token or its hash.
- Staff may remove their own account, but nobody may remove the first, which is the admin's. An id is never used again.
- ADMIN_TOKEN isn't a handed-out token. Neither a new token for the first account nor `DELETE /tokens` ends it, and `has_token` doesn't count it.
- A change that's under way when its token is ended or replaced is either saved before that answers, or refused. A read that has already signed in may finish.
- `DELETE /tokens` ends the tokens every time, even if it repeats an `idempotency-key`.
- In the rule for a name that looks like a date, a digit is 0 to 9, a letter is one of any script, and the letters needn't be together. So `M-A-R 1` gets a `'`, and `Mayé 5` doesn't.
- There can be 50 curves, 25 treatments, 50,000 segments and 100 scenarios. An import or a scenario can be 64 MiB.
- A name has 1 to 100 printable characters, and has to work in a path, where its slashes are written as %2F. So no part of it between `/`, `\` or `;` is `.` or `..`, and it isn't just U+FFFD. A segment that's already saved under such a name is still planned, and can only be deleted in SQL.
