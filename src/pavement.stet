// Pavement, and how its condition changes over the years.

pub const max_age = 100

pub type Condition = Int where 0 <= it <= 100
pub type Age = Int where 0 <= it <= max_age

// A pavement type's condition at each age, from new.
pub type ConditionsByAge = List<Condition>
  where 1 <= it.size <= max_age + 1 and never_rises(it),
    "must have 1 to 101 conditions, which never rise"

fn never_rises(conditions: [Condition]) -> Bool {
  every age in 1..conditions.size { conditions[age] <= conditions[age - 1] }
}
