// What's wrong with a choice of letters. Costs are compared field by field, so no amount of a later
// field outweighs one of an earlier field.
pub data Cost {
  // Commands that no sequence leads to.
  out_of_reach: Int = 0,
  // Commands that have lost the sequence they had in the previous release.
  disturbed: Int = 0,
  // How much the commands that are out of reach or disturbed get used.
  uses_affected: Int = 0,
  // Menus that no sequence leads to.
  menus_out_of_reach: Int = 0,
  // How hard the letters are to guess, counted once for each use.
  awkwardness: Int = 0,
}

pub Cost is Ordered

// A cost for a search that weighs other things than these, and needs only their order. It leaves
// `disturbed` alone, since that also decides how long a search goes on.
pub fn Cost.ranked(first: Int = 0, second: Int = 0, third: Int = 0) -> Cost {
  Cost { out_of_reach: first, uses_affected: second, menus_out_of_reach: third }
}

pub fn Cost.plus(self, other: Cost) -> Cost {
  Cost {
    out_of_reach: @out_of_reach + other.out_of_reach,
    disturbed: @disturbed + other.disturbed,
    uses_affected: @uses_affected + other.uses_affected,
    menus_out_of_reach: @menus_out_of_reach + other.menus_out_of_reach,
    awkwardness: @awkwardness + other.awkwardness,
  }
}

pub fn Cost.minus(self, other: Cost) -> Cost {
  Cost {
    out_of_reach: @out_of_reach - other.out_of_reach,
    disturbed: @disturbed - other.disturbed,
    uses_affected: @uses_affected - other.uses_affected,
    menus_out_of_reach: @menus_out_of_reach - other.menus_out_of_reach,
    awkwardness: @awkwardness - other.awkwardness,
  }
}

pub fn total(costs: [Cost]) -> Cost {
  var sum = Cost {}
  for cost in costs { sum = sum.plus(cost) }
  sum
}

expect Cost { disturbed: 99, uses_affected: 99 } < Cost { out_of_reach: 1 }
expect Cost { uses_affected: 99, awkwardness: 99 } < Cost { disturbed: 1 }
expect Cost { menus_out_of_reach: 99, awkwardness: 99 } < Cost { uses_affected: 1 }
expect Cost { awkwardness: 99 } < Cost { menus_out_of_reach: 1 }
expect Cost.ranked(second: 99, third: 99) < Cost.ranked(first: 1)
expect Cost.ranked(third: 99) < Cost.ranked(second: 1)
