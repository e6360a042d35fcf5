// Inequalities between unknown days, in which the models write the rules on dates.
pub const year = 372  // twelve months of 31 days
pub const today = 2027 * year + 7

// Each bound (a, b, n) says that day a is at most n days after day b. Day 0 is the origin.
pub data Inequalities { count: Size = 1, bounds: List<(Size, Size, Int)> = [] }

pub fn Inequalities.at_most(edit self, later: Size, earlier: Size, days: Int) {
  @bounds.push((later, earlier, days))
}

pub fn Inequalities.between(edit self, later: Size, earlier: Size, least: Int, most: Int) {
  @at_most(later, earlier, most)
  @at_most(earlier, later, -least)
}

// Lowers days until every bound holds. If that never ends, they contradict each other.
pub fn Inequalities.can_all_hold(self) -> Bool {
  var days = List.filled(@count, 0)
  for _ in 0..@count {
    for (later, earlier, most) in @bounds { days[later] = min(days[later], days[earlier] + most) }
  }

  @bounds.all(((later, earlier, most)) => days[later] <= days[earlier] + most)
}

// The most days by which `later` can follow `earlier`, or none if there's no limit.
pub fn Inequalities.most_after(self, later: Size, earlier: Size) -> Int? {
  var limits = List<Int?>.filled(@count, none)
  limits[earlier] = 0
  for _ in 0..@count {
    for (to, from, most) in @bounds {
      limit = most + (limits[from] else continue)
      limits[to] = min(limits[to] else limit, limit)
    }
  }

  limits[later]
}
