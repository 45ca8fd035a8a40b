# Notes

## Open questions about the spec
- **Must a plan be the very best one?** With ten yearly budgets that's a ten-way knapsack problem, which can't be solved exactly for a whole county. So the search has a limit, which even six segments can reach. Every plan comes with a score that no plan can beat, so a planner can see how much might be missing. Only a plan that reaches it is known to be the best.
- **May a scenario with more money score less?** It can, since each is searched alone. With 40 segments, 1% more in every year scored 0.02% less. The alternative is to start from the plans of scenarios with less money, but a plan would then depend on which others exist.
- **What if a segment's measured condition isn't on its curve?** Until it's first treated, it starts from the measured condition, and loses as many points each year as its curve does at that age, stopping at 0.
- **May a treatment lower a segment's condition?** It does if its range takes in conditions above the curve's at its reset age. The range is the spec's only rule, so that's allowed, but only as part of work that leaves the segment better off over the ten years.
- **Will anything else write the inventory's tables?** The server assumes not. A change made in SQL doesn't end the plans, so one that leaves a plan's work valid, such as a lower price, goes unnoticed. The alternative is a trigger that ends them.
- **How should someone who leaves lose access?** Staff can only replace their token, by the id from when the account was added. Accounts can't be listed or removed, and any member of staff can get any account's token, so one who leaves may have kept a way in.

## Rules that must always hold
1. No year's spending exceeds that year's budget, and unspent money doesn't carry over.
2. A treatment is only applied within its allowed range of conditions, and the segment then follows its curve from the treatment's reset age.
3. Every projected condition is between 0 and 100.
4. A plan's reported score equals the projection recomputed from its chosen treatments.
5. Nobody is shown a plan that was made for an earlier inventory, curve, treatment or budget.
6. No segment is worse off over the ten years than if it had been left alone.
7. A plan is shown with the work that was saved, or not at all.

## Other rules
- Work is done as a year opens, at most once a year on a segment. The condition before it has to be in the treatment's range, ends included, and the condition after it counts for that year. Year 1 opens with the measured condition.
- Any treatment may be used on any pavement type.
- A curve has 1 to 101 points, never rises, and stays level after its last point. One that a segment uses can't be deleted.
- Conditions, ages (0 to 100) and areas (1 to 10,000,000 m²) are whole numbers. Money has two decimal places, up to 1,000,000 a square metre and 1,000,000,000,000 a year.
- A segment is treated whole or not at all, and a plan has no treatment that could be dropped without lowering its score or putting later work out of range.
- The same inventory and budgets always give the same plan, in one release. A plan that an earlier release saved is kept.
- A mean is weighted by area, and rounded to a hundredth, with a half going up.
- Saving something unchanged keeps the plans. After a real change to the inventory, new plans wait two seconds for more changes.
- A plan is `failed` after five attempts, counting those that a restart cut short. It stays `running` between attempts. Saving its scenario again, or changing the inventory, starts over.
- A saved plan that no longer fits the inventory, or no longer has the score it was saved with, gets a 500 until its budgets or the inventory change. That takes a write to the tables from outside the server.
- Everyone who's signed in shares one inventory and one set of scenarios, and may change them.
- A new token for the first account, which is the admin's, doesn't end ADMIN_TOKEN.
- In a CSV file, a name that a spreadsheet would run or change, such as `=1` or `007`, has a `'` before it.
- There can be 50 curves, 25 treatments, 50,000 segments and 100 scenarios. An import can be 64 MiB.
- A name has 1 to 100 printable characters, and has to work in a path, where its slashes are written as %2F. So no part of it between `/`, `\` or `;` is `.` or `..`, and it isn't just U+FFFD. A segment that's already saved under such a name is still planned, and can only be deleted in SQL.
