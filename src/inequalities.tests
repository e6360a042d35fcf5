// Inequalities between unknown days, in which the models write the rules on dates.
pub const year = 372  // twelve months of 31 days
pub const today = 2027 * year + 7

// Each rule (a, b, n) says that day a is at most n days after day b. Day 0 is the origin.
pub data Rules { count: Size = 1, rules: List<(Size, Size, Int)> = [] }

pub fn Rules.at_most(edit self, later: Size, earlier: Size, days: Int) {
  @rules.push((later, earlier, days))
}

pub fn Rules.between(edit self, later: Size, earlier: Size, least: Int, most: Int) {
  @at_most(later, earlier, most)
  @at_most(earlier, later, -least)
}

// Lowers days until every rule holds. If that never ends, they contradict each other.
pub fn Rules.can_all_hold(self) -> Bool {
  var days = List.filled(@count, 0)
  for _ in 0..@count {
    for (later, earlier, most) in @rules { days[later] = min(days[later], days[earlier] + most) }
  }

  @rules.all(((later, earlier, most)) => days[later] <= days[earlier] + most)
}

// The most days by which `later` can follow `earlier`, or none if there's no limit.
pub fn Rules.most_after(self, later: Size, earlier: Size) -> Int? {
  var limits = List<Int?>.filled(@count, none)
  limits[earlier] = 0
  for _ in 0..@count {
    for (to, from, most) in @rules {
      limit = most + (limits[from] else continue)
      limits[to] = min(limits[to] else limit, limit)
    }
  }

  limits[later]
}
