// Why carrying dates up is right. Each person is settled once, after their children, and settling
// someone changes only their birth and the clashes of the links that lead to them.
part of generations

// Whether `links` has, in order, just those of the first `count` links that lead to the person.
spec fn are_links_to(
  links: [Size],
  person: Size,
  tree: Tree,
  is_checked: [Bool],
  count: Int,
) -> Bool {
  every at in links { at < count and leads_to(at, person, tree, is_checked) }
    and every at in 0..count {
      if leads_to(at, person, tree, is_checked) { links.has(at) }
    }
    and every later in 0..links.size {
      every earlier in 0..later { links[earlier] < links[later] }
    }
}

spec fn Dating.is_untouched(self, person: Size, tree: Tree) -> Bool {
  @births.get(person) is some(none) and every at, clash in @clashes {
    if leads_to(at, person, tree, @is_checked) { clash is none }
  }
}

spec fn Dating.differs_only_at(self, person: Size, before: Dating, tree: Tree) -> Bool {
  @lives == before.lives
    and @is_checked == before.is_checked
    and @births.size == before.births.size
    and @clashes.size == before.clashes.size
    and every other, birth in @births { other == person or birth == before.births[other] }
    and every at, clash in @clashes {
      leads_to(at, person, tree, @is_checked) or clash == before.clashes[at]
    }
}

// Whether `days` has just the birthdays that the link allows, and there are some.
spec fn Dating.is_arrival(self, at: Size, days: Span, tree: Tree, limits: Limits) -> Bool {
  not days.is_empty()
    and @allows(at, days.first, tree, limits)
    and tree.links.get(at) is some(link)
    and tree.destination(link) is some(person)
    and @lives.get(person) is some(some(life))
    and life.birth.first <= days.first
    and days.last <= life.birth.last
    and every born: Int { days.has(born) == @allows(at, born, tree, limits) }
}

spec fn Dating.are_arrivals(
  self,
  arrivals: [Arrival],
  person: Size,
  tree: Tree,
  limits: Limits,
) -> Bool {
  every arrival in arrivals {
    leads_to(arrival.link, person, tree, @is_checked)
      and @is_arrival(arrival.link, arrival.birth.days, tree, limits)
  }
    and every later in 0..arrivals.size {
      every earlier in 0..later { arrivals[earlier].link < arrivals[later].link }
    }
}

// Whether the link is among the arrivals, unless no line reaches it or it allows no birthday.
spec fn Dating.is_weighed(self, at: Size, arrivals: [Arrival], tree: Tree, limits: Limits) -> Bool {
  match @clashes.get(at) {
    some(none) => @start_of(at, tree) is none or any arrival in arrivals { arrival.link == at }
    some(some(:along_line(_, _))) => @start_of(at, tree) is not none
      and every born: Int { not @allows(at, born, tree, limits) }
    else => false
  }
}

spec fn are_apart(one: Arrival, other: Arrival) -> Bool {
  one.birth.days.last < other.birth.days.first or other.birth.days.last < one.birth.days.first
}

spec fn is_overlap(days: Span, life: Life, arrivals: [Arrival]) -> Bool {
  life.birth.first <= days.first
    and days.last <= life.birth.last
    and every arrival in arrivals {
      arrival.birth.days.first <= days.first and days.last <= arrival.birth.days.last
    }
    and (days.first == life.birth.first
      or any arrival in arrivals { arrival.birth.days.first == days.first })
    and (days.last == life.birth.last
      or any arrival in arrivals { arrival.birth.days.last == days.last })
}

proof fn stays_settled(
  before: Dating,
  after: Dating,
  settled: Size,
  changed: Size,
  ranks: [u32],
  tree: Tree,
  limits: Limits,
) {
  require before.is_whole(tree), are_ready(tree, before.lives, before.is_checked, ranks)
  require settled < ranks.size,
    changed < ranks.size,
    settled != changed,
    ranks[settled] >= ranks[changed]
  require before.is_settled(settled, tree, limits), after.differs_only_at(changed, before, tree)
  claim after.is_settled(settled, tree, limits)

  // The links to the settled person start from the same days, and keep their clashes.
  prove every at in 0..tree.links.size {
    if leads_to(at, settled, tree, before.is_checked) {
      after.start_of(at, tree) == before.start_of(at, tree)
        and after.clashes[at] == before.clashes[at]
    }
  }
}
