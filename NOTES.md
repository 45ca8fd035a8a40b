# Notes

## Open questions about the spec
- **Must a plan be the very best one?** With ten yearly budgets that's a ten-way knapsack problem, which can't be solved exactly for a whole county. A small network is searched in full. A larger one gets a good plan, and every plan comes with a score that no plan can beat, so a planner can see how much might be missing.
- **What if a segment's measured condition isn't on its curve?** Until it's first treated, it starts from the measured condition, and loses as many points each year as its curve does at that age, stopping at 0.
- **May a treatment lower a segment's condition?** It does if its range takes in conditions above the curve's at its reset age. The range is the spec's only rule, so that's allowed, but only as part of work that leaves the segment better off over the ten years.

## Rules that must always hold
1. No year's spending exceeds that year's budget, and unspent money doesn't carry over.
2. A treatment is only applied within its allowed range of conditions, and the segment then follows its curve from the treatment's reset age.
3. Every projected condition is between 0 and 100.
4. A plan's reported score equals the projection recomputed from its chosen treatments.
5. Nobody is shown a plan that was made for an earlier inventory, curve, treatment or budget.
6. No segment is worse off over the ten years than if it had been left alone.
