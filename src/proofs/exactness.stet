// What a right Dating is, for the claims.
part of generations

// Whether the link at `at` is checked, and a line would reach `person` by it.
pub spec fn leads_to(at: Int, person: Int, tree: Tree, is_checked: [Bool]) -> Bool {
  0 <= at < tree.links.size
    and at < is_checked.size
    and is_checked[at]
    and tree.destination(tree.links[at]) == person
}

// Whether each life has a birthday, and each checked link joins two lives and leads to no higher
// rank.
pub spec fn are_ready(tree: Tree, lives: [Life?], is_checked: [Bool], ranks: [u32]) -> Bool {
  ranks.size == tree.people.size
    and have_lives(tree, lives, is_checked)
    and every at, link in tree.links {
      if is_checked[at] and link.is_parentage() { ranks[link.to] < ranks[link.from] }
    }
}

pub spec fn have_lives(tree: Tree, lives: [Life?], is_checked: [Bool]) -> Bool {
  lives.size == tree.people.size
    and is_checked.size == tree.links.size
    and every found in lives {
      if found is some(life) { not life.birth.is_empty() and dates.is_day(life.birth.first) }
    }
    and every at, link in tree.links {
      if is_checked[at] {
        link.from != link.to and lives[link.from] is not none and lives[link.to] is not none
      }
    }
}

pub spec fn is_within(inner: Span, outer: Span) -> Bool {
  outer.first <= inner.first and inner.last <= outer.last
}

// Whether the lists are complete, and each birth is a part of its life.
pub spec fn Dating.is_whole(self, tree: Tree) -> Bool {
  have_lives(tree, @lives, @is_checked)
    and @births.size == tree.people.size
    and @widest.size == tree.people.size
    and @strengths.size == tree.links.size
    and @allowed.size == tree.links.size
    and @agreed.size == tree.links.size
    and @clashes.size == tree.links.size
    and every person, found in @births {
      if found is some(birth) {
        @lives[person] is some(life)
          and not birth.days.is_empty()
          and is_within(birth.days, @widest[person])
          and is_within(@widest[person], life.birth)
      }
    }
    and every at, clash in @clashes {
      if clash is not none or @allowed[at] is not none {
        @is_checked[at] and tree.destination(tree.links[at]) is not none
      }
    }
}

// The possible birthdays of the person from whom the link is followed, or none if no line reaches
// them.
pub spec fn Dating.start_of(self, at: Int, tree: Tree) -> Span? {
  link = try tree.links.get(at)
  if link.is_parentage() {
    (try try @births.get(link.from)).days
  } else {
    (try try @lives.get(tree.applicant)).birth
  }
}

// Whether the link allows the person whom it leads to a birthday of `born`, if the person before
// them was born within `start`.
pub spec fn carries(
  at: Int,
  start: Span,
  born: Int,
  lives: [Life?],
  tree: Tree,
  limits: Limits,
) -> Bool {
  opaque

  link = tree.links.get(at) else return false
  some(some(near)) = lives.get(tree.near_end(link)) else return false
  person = tree.destination(link) else return false
  some(some(far)) = lives.get(person) else return false
  far.birth.has(born) and any day in start.first..=start.last {
    fits_link(
      tree,
      link,
      Days { birth: day, death: near.last_day },
      Days { birth: born, death: far.last_day },
      limits,
    )
  }
}

pub spec fn Dating.allows(self, at: Int, born: Int, tree: Tree, limits: Limits) -> Bool {
  @start_of(at, tree) is some(start) and carries(at, start, born, @lives, tree, limits)
}

// The same as `start_of`, before any weaker line narrowed it.
pub spec fn Dating.widest_start(self, at: Int, tree: Tree) -> Span? {
  link = try tree.links.get(at)
  start = try @start_of(at, tree)
  if link.is_parentage() { @widest.get(link.from) } else { start }
}

pub spec fn Dating.once_allowed(self, at: Int, born: Int, tree: Tree, limits: Limits) -> Bool {
  @widest_start(at, tree) is some(start) and carries(at, start, born, @lives, tree, limits)
}

pub spec fn Dating.ends_a_possible_line(self, at: Int, tree: Tree, limits: Limits) -> Bool {
  any born: Int { @once_allowed(at, born, tree, limits) }
}

// Whether a line reaches `person` by the link, and it isn't set aside.
pub spec fn Dating.keeps(self, at: Int, person: Int, tree: Tree) -> Bool {
  leads_to(at, person, tree, @is_checked)
    and @allowed.get(at) is some(some(_))
    and @clashes.get(at) is some(none)
}

// Whether this is all that the link can allow, and a clash that the days call for.
pub spec fn Dating.is_fair(
  self,
  at: Int,
  allowed: Span?,
  clash: Clash?,
  tree: Tree,
  limits: Limits,
) -> Bool {
  opaque

  is_confined = if allowed is some(days) {
    @ends_a_possible_line(at, tree, limits) and every born: Int {
      if @allows(at, born, tree, limits) { days.has(born) }
    }
  } else {
    true
  }

  is_confined and match clash {
    none => true
    some(:along_line(_, _)) => @start_of(at, tree) is not none
      and every born: Int { not @allows(at, born, tree, limits) }
    some(:between_lines(other)) => allowed is not none
      and tree.links.get(at) is some(link)
      and tree.destination(link) is some(person)
      and leads_to(other, person, tree, @is_checked)
      and @ends_a_possible_line(other, tree, limits)
      and every born: Int {
        not (@allows(at, born, tree, limits) and @allows(other, born, tree, limits))
      }
    some(:further_up(_)) => allowed is not none
  }
}

// Whether a kept link brought the person their birth, and only such links narrow it.
pub spec fn Dating.is_dated(self, person: Int, tree: Tree, limits: Limits) -> Bool {
  opaque

  match (@births.get(person), @lives.get(person), @widest.get(person)) {
    (some(some(birth)), some(some(life)), some(widest)) => (person == tree.applicant
        or any at in 0..tree.links.size {
          @keeps(at, person, tree)
            and every born in widest.first..=widest.last { @once_allowed(at, born, tree, limits) }
        })
      and every born in life.birth.first..=life.birth.last {
        birth.days.has(born) or any at in 0..tree.links.size {
          @keeps(at, person, tree) and not @allows(at, born, tree, limits)
        }
      }
    (some(none), some(some(_)), _) => person != tree.applicant
    else => true
  }
}

// Whether all that's been decided so far is right. It stays so, however births are narrowed.
pub spec fn Dating.is_sound(self, tree: Tree, limits: Limits) -> Bool {
  @is_whole(tree)
    and every at in 0..tree.links.size { @is_fair(at, @allowed[at], @clashes[at], tree, limits) }
    and every person in 0..tree.people.size { @is_dated(person, tree, limits) }
}

// Whether each link to the person that meets the minimum, and that a line reaches, is either set
// aside or fits all their birthdays.
pub spec fn Dating.is_settled(self, person: Int, minimum: Int, tree: Tree, limits: Limits) -> Bool {
  opaque

  every at in 0..tree.links.size {
    if leads_to(at, person, tree, @is_checked)
        and @strengths.get(at) is some(strength)
        and strength >= minimum
        and @start_of(at, tree) is not none
        and @clashes.get(at) is some(none) {
      @keeps(at, person, tree)
        and @births.get(person) is some(some(birth))
        and every born in birth.days.first..=birth.days.last { @allows(at, born, tree, limits) }
    }
  }
}

pub spec fn Dating.is_complete(self, minimum: Int, tree: Tree, limits: Limits) -> Bool {
  every person in 0..tree.people.size { @is_settled(person, minimum, tree, limits) }
}

pub spec fn Dating.is_exact(self, tree: Tree, limits: Limits) -> Bool {
  @is_sound(tree, limits) and @is_complete(0, tree, limits)
}

// The birthdays of some people, which are to fit the lines that are rated at least `minimum`.
pub spec data History { minimum: Int, births: List<Int?> }

pub spec fn History.is_in(self, days: Span, person: Int) -> Bool {
  @births.get(person) is some(some(day)) and days.has(day)
}

pub spec fn History.begins_with(self, lives: [Life?], tree: Tree) -> Bool {
  lives.get(tree.applicant) is some(some(life)) and @is_in(life.birth, tree.applicant)
}

// Whether it has the applicant, and fits each checked link that meets its minimum and leads on from
// someone whom it has.
pub spec fn History.fits(self, dating: Dating, tree: Tree, limits: Limits) -> Bool {
  @begins_with(dating.lives, tree) and every at, link in tree.links {
    if tree.destination(link) is some(person)
        and leads_to(at, person, tree, dating.is_checked)
        and dating.strengths.get(at) is some(strength)
        and strength >= @minimum
        and @births.get(tree.near_end(link)) is some(some(day)) {
      dates.is_day(day)
        and @births.get(person) is some(some(born))
        and carries(at, Span { first: day, last: day }, born, dating.lives, tree, limits)
    }
  }
}

pub spec data Reached { flags: List<Bool> }

// Whether the applicant is reached, and each checked link that meets the minimum and leads on from
// someone reached is kept, and reaches another.
pub spec fn Reached.is_kept_by(self, dating: Dating, minimum: Int, tree: Tree) -> Bool {
  @flags.get(tree.applicant) == true and every at, link in tree.links {
    if tree.destination(link) is some(person)
        and leads_to(at, person, tree, dating.is_checked)
        and dating.strengths.get(at) is some(strength)
        and strength >= minimum
        and @flags.get(tree.near_end(link)) == true {
      dating.keeps(at, person, tree) and @flags.get(person) == true
    }
  }
}

// Whether no line of checked links that meet the minimum has a clash.
pub spec fn Dating.spares(self, minimum: Int, tree: Tree) -> Bool {
  opaque

  any reached: Reached { reached.is_kept_by(self, minimum, tree) }
}
