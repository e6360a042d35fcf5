// Why carrying dates up is right. In each trial a person is settled once, after their children, and
// that changes only their birth and the links that lead to them. Births only narrow, so what was
// rightly decided stays right.
part of generations

// Whether `links` has, in order, just those of the first `count` links that lead to the person.
spec fn are_links_to(
  links: [Size],
  person: Size,
  tree: Tree,
  is_checked: [Bool],
  count: Int,
) -> Bool {
  every at in links { at < count and leads_to(at, person, tree, is_checked) }
    and every at in 0..count {
      if leads_to(at, person, tree, is_checked) { links.has(at) }
    }
    and every later in 0..links.size {
      every earlier in 0..later { links[earlier] < links[later] }
    }
}

// Whether `days` has just the birthdays that the link allows, and there are some.
spec fn Dating.is_arrival(self, at: Size, days: Span, tree: Tree, limits: Limits) -> Bool {
  not days.is_empty()
    and @allows(at, days.first, tree, limits)
    and @once_allowed(at, days.first, tree, limits)
    and tree.links.get(at) is some(link)
    and tree.destination(link) is some(person)
    and @lives.get(person) is some(some(life))
    and life.birth.first <= days.first
    and days.last <= life.birth.last
    and every born: Int { days.has(born) == @allows(at, born, tree, limits) }
}

spec fn Plan.suits(self, dating: Dating, tree: Tree) -> Bool {
  are_ready(tree, dating.lives, dating.is_checked, @ranks)
    and @links_to.size == tree.people.size
    and every person, links in @links_to {
      are_links_to(links, person, tree, dating.is_checked, tree.links.size)
    }
    and every person in @order { person < tree.people.size }
    and every person in 0..tree.people.size { @order.has(person) }
    and every later in 0..@order.size {
      every earlier in 0..later {
        @order[earlier] != @order[later] and @ranks[@order[earlier]] >= @ranks[@order[later]]
      }
    }
}

// Whether births have only narrowed since `before`, and no decision has been undone.
spec fn Dating.follows_from(self, before: Dating) -> Bool {
  @lives == before.lives
    and @is_checked == before.is_checked
    and @strengths == before.strengths
    and every person, found in before.births {
      if found is some(earlier) {
        @births.get(person) is some(some(birth))
          and is_within(birth.days, earlier.days)
          and @widest.get(person) == before.widest.get(person)
      }
    }
    and every at, clash in before.clashes {
      if clash is not none or before.allowed.get(at) is some(some(_)) {
        @clashes.get(at) == before.clashes.get(at)
      }
    }
    and every at, days in before.allowed {
      if days is not none { @allowed.get(at) is some(some(_)) }
    }
}

spec fn Dating.differs_only_at(self, person: Size, before: Dating, tree: Tree) -> Bool {
  every other in 0..tree.people.size {
    other == person or @births.get(other) == before.births.get(other)
  }
    and every at in 0..tree.links.size {
      leads_to(at, person, tree, @is_checked)
        or (@clashes.get(at) == before.clashes.get(at)
          and @allowed.get(at) == before.allowed.get(at)
          and @agreed.get(at) == before.agreed.get(at))
    }
}

spec fn Dating.are_arrivals(
  self,
  arrivals: [Arrival],
  person: Size,
  tree: Tree,
  limits: Limits,
) -> Bool {
  every arrival in arrivals {
    leads_to(arrival.link, person, tree, @is_checked)
      and @is_arrival(arrival.link, arrival.birth.days, tree, limits)
  }
    and every later in 0..arrivals.size {
      every earlier in 0..later { arrivals[earlier].link < arrivals[later].link }
    }
}

// Whether the link is among the arrivals, unless it's too weak, set aside or reached by no line.
spec fn Dating.is_weighed(self, at: Size, arrivals: [Arrival], minimum: Int, tree: Tree) -> Bool {
  if @strengths.get(at) is some(strength)
      and strength >= minimum
      and @clashes.get(at) is some(none)
      and @start_of(at, tree) is not none {
    any arrival in arrivals { arrival.link == at }
  }
}

// Whether each origin ends a possible line to the person, and allows no day beyond its end.
spec fn Dating.are_origins(self, birth: Birth, person: Size, tree: Tree, limits: Limits) -> Bool {
  (birth.first_origin is none
      or birth.first_origin is some(first)
        and leads_to(first, person, tree, @is_checked)
        and @ends_a_possible_line(first, tree, limits)
        and every born: Int {
          if @allows(first, born, tree, limits) { born >= birth.days.first }
        })
    and (birth.last_origin is none
      or birth.last_origin is some(last)
        and leads_to(last, person, tree, @is_checked)
        and @ends_a_possible_line(last, tree, limits)
        and every born: Int {
          if @allows(last, born, tree, limits) { born <= birth.days.last }
        })
}

spec fn Dating.are_rivals(self, rivals: Rivals, person: Size, tree: Tree, limits: Limits) -> Bool {
  @are_origins(rivals.kept, person, tree, limits)
    and @are_origins(rivals.lost, person, tree, limits)
    and @are_origins(rivals.equal, person, tree, limits)
}

spec fn is_overlap(days: Span, known: Span, arrivals: [Arrival]) -> Bool {
  is_within(days, known)
    and every arrival in arrivals { is_within(days, arrival.birth.days) }
    and (days.first == known.first
      or any arrival in arrivals { arrival.birth.days.first == days.first })
    and (days.last == known.last
      or any arrival in arrivals { arrival.birth.days.last == days.last })
}

proof fn a_wider_start_carries_more(
  at: Int,
  inner: Span,
  outer: Span,
  lives: [Life?],
  tree: Tree,
  limits: Limits,
) {
  require is_within(inner, outer)
  claim every born: Int {
    if carries(at, inner, born, lives, tree, limits) {
      carries(at, outer, born, lives, tree, limits)
    }
  }
}

proof fn stays_dated(before: Dating, after: Dating, person: Size, tree: Tree, limits: Limits) {
  require before.is_sound(tree, limits), after.is_whole(tree), after.follows_from(before)
  require person < tree.people.size, after.births[person] == before.births[person]
  claim after.is_dated(person, tree, limits)

  kept_links_stay(before, after, person, tree, limits)
}

proof fn kept_links_stay(before: Dating, after: Dating, person: Size, tree: Tree, limits: Limits) {
  require before.is_sound(tree, limits), after.is_whole(tree), after.follows_from(before)
  claim every at in 0..tree.links.size {
    if before.keeps(at, person, tree) {
      after.keeps(at, person, tree)
        and after.widest_start(at, tree) == before.widest_start(at, tree)
        and every born: Int {
          if after.allows(at, born, tree, limits) { before.allows(at, born, tree, limits) }
        }
    }
  }
}

proof fn stays_sound(before: Dating, after: Dating, tree: Tree, limits: Limits) {
  require before.is_sound(tree, limits), after.is_whole(tree), after.follows_from(before)
  require every at in 0..tree.links.size {
    before.is_fair(at, after.allowed[at], after.clashes[at], tree, limits)
  }

  require every person in 0..tree.people.size {
    after.births[person] == before.births[person] or after.is_dated(person, tree, limits)
  }

  claim after.is_sound(tree, limits)

  prove every person in 0..tree.people.size {
    if after.births[person] == before.births[person] { after.is_dated(person, tree, limits) }
  } by {
    stays_dated(before, after, person, tree, limits)
  }
}

proof fn is_dated_by(
  before: Dating,
  after: Dating,
  person: Size,
  life: Life,
  kept: [Arrival],
  tree: Tree,
  limits: Limits,
) {
  require before.is_sound(tree, limits), after.is_whole(tree), after.follows_from(before)
  require person < tree.people.size, before.lives[person] == life, kept.size > 0
  require before.are_arrivals(kept, person, tree, limits)
  require every arrival in kept { before.keeps(arrival.link, person, tree) }
  require after.births[person] is some(birth)
    and is_overlap(birth.days, before.births[person]?.days else life.birth, kept)
    and if before.births[person] is none { after.widest[person] == birth.days }
  claim after.is_dated(person, tree, limits)

  prove before.is_dated(person, tree, limits)

  kept_links_stay(before, after, person, tree, limits)
  if before.start_of(kept[0].link, tree) is some(inner)
      and before.widest_start(kept[0].link, tree) is some(outer) {
    a_wider_start_carries_more(kept[0].link, inner, outer, before.lives, tree, limits)
  }
}

// While only links that a history fits are followed, every span keeps its days, so nothing clashes.

spec fn History.agrees_with(self, dating: Dating, tree: Tree) -> Bool {
  every person, found in dating.births {
    if found is some(birth) { @is_in(birth.days, person) }
  }
    and every clash in dating.clashes { clash is none }
    and every at, link in tree.links {
      if dating.allowed.get(at) is some(some(days)) and tree.destination(link) is some(person) {
        @is_in(days, person)
          and dating.agreed.get(at) is some(agreed)
          and @is_in(agreed, person)
          and dating.strengths.get(at) is some(strength)
          and strength >= @minimum
      }
    }
}

spec fn History.fits_room(self, room: Birth?, person: Int) -> Bool {
  if room is some(birth) { @is_in(birth.days, person) }
}

spec fn History.fits_rooms(self, rooms: [Birth?]) -> Bool {
  every person, room in rooms { @fits_room(room, person) }
}

spec fn History.fits_rivals(self, rivals: Rivals, person: Int) -> Bool {
  @is_in(rivals.kept.days, person)
    and @is_in(rivals.lost.days, person)
    and @is_in(rivals.equal.days, person)
    and @fits_room(rivals.room, person)
}

// Whether the history fits all that a trial at this minimum starts from, and all that it may
// follow.
spec fn History.foretells(
  self,
  dating: Dating,
  minimum: Int,
  rooms: [Birth?],
  tree: Tree,
  limits: Limits,
) -> Bool {
  @minimum <= minimum
    and @fits(dating, tree, limits)
    and @agrees_with(dating, tree)
    and @fits_rooms(rooms)
}

proof fn allows_the_history(dating: Dating, history: History, tree: Tree, limits: Limits) {
  require dating.is_whole(tree),
    history.fits(dating, tree, limits),
    history.agrees_with(dating, tree)
  claim every at, link in tree.links {
    if tree.destination(link) is some(person)
        and dating.is_checked[at]
        and dating.strengths[at] >= history.minimum
        and dating.start_of(at, tree) is not none {
      history.births.get(person) is some(some(born)) and dating.allows(at, born, tree, limits)
    }
  }
}

proof fn has_reached(
  dating: Dating,
  levels: [Strength],
  done: Int,
  minimum: Int,
  tree: Tree,
  limits: Limits,
) {
  require dating.is_whole(tree),
    0 <= done <= levels.size,
    done == levels.size or levels[done] < minimum
  require every strength in dating.strengths { levels.has(strength) }
  require every later in 0..levels.size {
    every earlier in 0..later { levels[earlier] > levels[later] }
  }

  require done == 0 or dating.is_complete(levels[done - 1], tree, limits)
  claim dating.is_complete(minimum, tree, limits)
}

proof fn spares_by(dating: Dating, reached: Reached, minimum: Int, tree: Tree) {
  require reached.is_kept_by(dating, minimum, tree)
  claim dating.spares(minimum, tree)
}

spec fn Dating.are_on_single_lines(self, flags: [Bool], tree: Tree) -> Bool {
  every person, is_single in flags {
    every at, link in tree.links {
      if is_single and @keeps(at, person, tree) {
        person != tree.applicant
          and (not link.is_parentage() or flags.get(link.from) == true)
          and every other in 0..tree.links.size { other == at or not @keeps(other, person, tree) }
      }
    }
  }
}

// Whether a line reaches the person, and if it's the only one, allows the history's birthday.
spec fn History.follows(self, dating: Dating, has_one_line: [Bool], person: Int) -> Bool {
  dating.births.get(person) is some(some(birth))
    and @births.get(person) is some(some(day))
    and (has_one_line.get(person) != true or birth.days.has(day))
}

proof fn spares_what_it_has_reached(
  dating: Dating,
  history: History,
  has_one_line: [Bool],
  tree: Tree,
  limits: Limits,
) {
  require dating.is_sound(tree, limits), dating.is_complete(history.minimum, tree, limits)
  require history.fits(dating, tree, limits), dating.are_on_single_lines(has_one_line, tree)
  require every at, clash in dating.clashes {
    clash is none
      or (clash is some(:along_line(_, _)) and has_one_line.get(tree.links[at].from) == true)
  }

  claim dating.spares(history.minimum, tree)

  prove dating.is_dated(tree.applicant, tree, limits)
  prove history.follows(dating, has_one_line, tree.applicant)
  prove every at, link in tree.links {
    if tree.destination(link) is some(person)
        and dating.is_checked[at]
        and dating.strengths[at] >= history.minimum
        and history.follows(dating, has_one_line, tree.near_end(link)) {
      dating.keeps(at, person, tree) and history.follows(dating, has_one_line, person)
    }
  } by {
    if dating.start_of(at, tree) is some(start)
        and history.births.get(tree.near_end(link)) is some(some(day))
        and start.has(day)
        and dates.is_day(day) {
      a_wider_start_carries_more(
        at,
        Span { first: day, last: day },
        start,
        dating.lives,
        tree,
        limits,
      )
    }

    prove dating.is_fair(at, dating.allowed[at], dating.clashes[at], tree, limits)
    prove dating.clashes[at] is none
    prove tree.destination(link) is some(next)
      and dating.is_settled(next, history.minimum, tree, limits)
      and dating.is_dated(next, tree, limits)
  }

  flags =
    range_list(0, tree.people.size).map(person => history.follows(dating, has_one_line, person))
  spares_by(dating, Reached { flags }, history.minimum, tree)
}

proof fn stays_spared(before: Dating, after: Dating, minimum: Int, tree: Tree) {
  require before.spares(minimum, tree), after.follows_from(before)
  claim after.spares(minimum, tree)
}
