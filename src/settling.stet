// Follows the links that lead to one person, and narrows their birth.
part of generations

// What the lines through `link` say of the birth of the person whom it leads to, and the rating of
// the strongest of them.
type Arrival { link: Size, birth: Birth, rating: Strength }

// Judges the new ones of `links`, which lead to the person, and narrows the person's birth. If that
// would leave no day, it returns the crossed ends instead.
fn Dating.settle(
  edit self,
  person: Size,
  links: [Size],
  minimum: Strength,
  room: Birth?,
  tree: Tree,
  limits: Limits,
) -> Birth? {
  proved require @is_sound(tree, limits), person < tree.people.size
  proved require are_links_to(links, person, tree, @is_checked, tree.links.size)
  claim @is_sound(tree, limits)
    and @follows_from(old self)
    and @differs_only_at(person, old self, tree)
  claim if result is none { @is_settled(person, minimum, tree, limits) }
  claim every history: History {
    if history.fits(old self, tree, limits)
        and history.minimum <= minimum
        and history.agrees_with(old self, tree)
        and history.fits_room(room, person) {
      result is none and history.agrees_with(self, tree)
    }
  }

  life = @lives[person] else return none
  arrivals = @arrive(person, links, minimum, life, tree, limits)
  prove every history: History {
    if history.fits(old self, tree, limits)
        and history.minimum <= minimum
        and history.agrees_with(old self, tree) {
      @clashes == (old @clashes)
        and every arrival in arrivals { history.is_in(arrival.birth.days, person) }
    }
  } by {
    allows_the_history(old self, history, tree, limits)
  }

  if arrivals.is_empty() { return none }

  rivals = @rivals(person, links, arrivals, life, room, tree, limits)
  @judge(person, arrivals, rivals, tree, limits)
  kept = arrivals.filter(arrival => @clashes[arrival.link] is none)
  crossed = @meet(person, life, kept, tree, limits)
  prove every at in links { @is_weighed(at, kept, minimum, tree) }
  prove every arrival in kept {
    every born: Int {
      arrival.birth.days.has(born) == @allows(arrival.link, born, tree, limits)
    }
  }

  crossed
}

// Follows those of `links` that meet the minimum and aren't set aside, to a person whose own dates
// allow `life`. Any that ends an impossible line is set aside.
fn Dating.arrive(
  edit self,
  person: Size,
  links: [Size],
  minimum: Strength,
  life: Life,
  tree: Tree,
  limits: Limits,
) -> List<Arrival> {
  proved require @is_sound(tree, limits), person < tree.people.size, @lives[person] == life
  proved require are_links_to(links, person, tree, @is_checked, tree.links.size)
  claim @is_sound(tree, limits)
    and @follows_from(old self)
    and @differs_only_at(person, old self, tree)
  claim self == Dating { ..old self, clashes: @clashes }
  claim @are_arrivals(result, person, tree, limits)
  claim every arrival in result {
    @clashes[arrival.link] is none and @strengths[arrival.link] >= minimum
  }

  claim every at in links { @is_weighed(at, result, minimum, tree) }
  claim every at, clash in @clashes {
    clash == (old @clashes)[at]
      or (@strengths[at] >= minimum
        and clash is some(:along_line(_, _))
        and (old self).is_fair(at, none, clash, tree, limits))
  }

  var arrivals = List<Arrival>()
  for done, at in links {
    invariant every arrival in arrivals {
      links[..done].has(arrival.link)
        and @clashes[arrival.link] is none
        and @strengths[arrival.link] >= minimum
    }

    if @strengths[at] < minimum or @clashes[at] is not none { continue }
    carried = @carried_along(at, life, tree, limits) catch clash {
      if @allowed[at] is not none { panic("a weaker line leaves room for a stronger one") }
      @clashes[at] = clash
      continue
    }

    if carried is some(birth) {
      rating = min(@ratings[tree.near_end(tree.links[at])], @strengths[at])
      arrivals.push(Arrival { link: at, birth, rating })
    }
  }

  proof stays_sound(old self, self, tree, limits)
  arrivals
}

// Sets aside the new arrivals that have to yield.
fn Dating.judge(
  edit self,
  person: Size,
  arrivals: [Arrival],
  rivals: Rivals,
  tree: Tree,
  limits: Limits,
) {
  proved require @is_sound(tree, limits), @are_arrivals(arrivals, person, tree, limits)
  proved require @are_rivals(rivals, person, tree, limits)
  proved require every arrival in arrivals { @clashes[arrival.link] is none }
  claim @is_sound(tree, limits)
    and @follows_from(old self)
    and @differs_only_at(person, old self, tree)
  claim @births == old @births and @widest == old @widest
  claim every arrival in arrivals { @allowed[arrival.link] is not none }
  claim every history: History {
    if history.agrees_with(old self, tree)
        and history.fits_rivals(rivals, person)
        and every arrival in arrivals {
          history.is_in(arrival.birth.days, person) and @strengths[arrival.link] >= history.minimum
        } {
      history.agrees_with(self, tree)
    }
  }

  for arrival in arrivals {
    if @allowed[arrival.link] is none {
      @clashes[arrival.link] = rivals.clash_with(arrival.birth.days)
      @agreed[arrival.link] = rivals.lost.days.overlap(rivals.equal.days)
    }

    @allowed[arrival.link] = arrival.birth.days
  }

  proof stays_sound(old self, self, tree, limits)
}

// Narrows the person's birth by the arrivals that are `kept`. If that would leave no day, it
// returns the crossed ends instead.
fn Dating.meet(
  edit self,
  person: Size,
  life: Life,
  kept: [Arrival],
  tree: Tree,
  limits: Limits,
) -> Birth? {
  proved require @is_sound(tree, limits), person < tree.people.size, @lives[person] == life
  proved require @are_arrivals(kept, person, tree, limits)
  proved require every arrival in kept { @holds(arrival.link) }
  claim @is_sound(tree, limits)
    and @follows_from(old self)
    and @differs_only_at(person, old self, tree)
  claim @allowed == old @allowed and @agreed == old @agreed and @clashes == old @clashes
  claim if result is none {
    every arrival in kept {
      @births[person] is some(birth) and is_within(birth.days, arrival.birth.days)
    }
  }

  claim every history: History {
    if history.agrees_with(old self, tree)
        and every arrival in kept { history.is_in(arrival.birth.days, person) } {
      result is none and history.agrees_with(self, tree)
    }
  }

  strongest = try kept.max_by(arrival => arrival.rating)
  birth = narrowed(@births[person] else Birth { days: life.birth }, kept)
  if birth.days.is_empty() { return birth }

  @widest = proof_only(
    if @births[person] is none { @widest.with_item_at(person, birth.days) } else { @widest }
  )
  @births[person] = birth
  @ratings[person] = max(@ratings[person], strongest.rating)
  proof is_dated_by(old self, self, person, life, kept, tree, limits)
  proof stays_sound(old self, self, tree, limits)
  none
}

fn narrowed(known: Birth, arrivals: [Arrival]) -> Birth {
  claim is_overlap(result.days, known.days, arrivals)

  var birth = known
  for arrival in arrivals { birth = birth.within(arrival.birth) }
  birth
}

// What the link at `at` says of the birth of the person whom it leads to, whose own dates allow
// `life`. That's none if no line reaches the link.
fn Dating.carried_along(self, at: Size, life: Life, tree: Tree, limits: Limits) -> Birth? {
  proved require @is_whole(tree), at < tree.links.size, @is_checked[at]
  proved require tree.destination(tree.links[at]) is some(person) and @lives[person] == life
  claim (succeeds and result is none) == (@start_of(at, tree) is none)
  claim if fails {
    fails Clash.along_line(_, _) and every born: Int { not @allows(at, born, tree, limits) }
  }

  claim if succeeds and result is some(birth) { @is_arrival(at, birth.days, tree, limits) }

  link = tree.links[at]
  match link.bond {
    :parentage(role, is_adoption) =>
      (try @births[link.from]).of_parent(at, life, role, is_adoption, limits)
    :marriage(date, _) => {
      recorded = tree.days_of(date, limits.about_years)
      days = chronology.wedding(recorded, @life_of(tree.applicant), life, limits) catch _ {
        panic("a checked marriage is possible")
      }

      Birth { days: chronology.spouse_birth(days, life, limits), first_origin: at, last_origin: at }
    }
  }
}

// What a child's birth says of that of their parent by the link `at`, whose own dates allow `life`.
internal fn Birth.of_parent(
  self,
  at: Size,
  life: Life,
  role: Role,
  is_adoption: Bool,
  limits: Limits,
) -> Birth {
  first_origin = @first_origin else at
  is_limited_by_death = life.last_child(role, is_adoption) <= @days.last
  last_origin = if is_limited_by_death { at } else { @last_origin else at }
  days = chronology.parent_birth(@days, life, role, is_adoption, limits) catch conflict {
    origin = if conflict == :parent_too_young { last_origin } else { first_origin }
    fail Clash.along_line(conflict, origin)
  }

  Birth { days, first_origin, last_origin }
}

// The days that both allow, each end with its origin.
internal fn Birth.within(self, other: Birth) -> Birth {
  Birth {
    days: @days.overlap(other.days),
    first_origin: if other.days.first > @days.first { other.first_origin } else { @first_origin },
    last_origin: if other.days.last < @days.last { other.last_origin } else { @last_origin },
  }
}
