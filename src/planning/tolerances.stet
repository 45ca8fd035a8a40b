// How close is close enough, for each step of the search. These trade time for score, so a change
// to any of them changes the plans.

// ## Prices
// How far the bound at the prices that are found may be from its lowest, as a share of itself.

// The whole network's prices, whose bound is shown as `upper_bound`.
pub const network_prices = 0.000_01

// Prices that guide a step, and are found again as it goes.
pub const working_prices = 0.000_1

// A group's prices, which are found for each of hundreds of groups.
pub const group_prices = 0.01

// ## Scores

// A hundredth of a percent isn't worth searching on for.
const negligible_one_in = 10_000

pub fn negligible_part_of(score: Int) -> Int { score / negligible_one_in }

pub fn is_clearly_more(gain: F64, than: F64) -> Bool {
  gain > than * (1.0 + 1.0 / F64(negligible_one_in))
}

// The last tenth of a percent isn't worth planning most of the roads again.
pub fn nearly_meets(score: Int, bound: F64) -> Bool { F64(score) >= 0.999 * bound }
