// Checks dates across generations. A grandfather who died in 1746 can't have a grandchild born in
// 1980, though each link looks possible if the person between them has no dates.
//
// Dates are carried up only from the applicant and their spouses, so that a slip in a side branch
// can't cost the applicant a line.
part proofs/generations

import ./chronology { Life, Limits, LinkConflict }
import ./dates { Span }
import ./tree { Link, Tree }
import ./truth { Days, fits_link }

pub type Clash =
  // The parentage can't be true, counting back from the link `origin`.
  | along_line(conflict: LinkConflict, origin: Size)
  // The link `other` leads to the same person, and no birthday of theirs fits both lines.
  | between_lines(other: Size)

pub data Dating {
  lives: List<Life?>,      // for each person, what their own dates allow
  is_checked: List<Bool>,  // for each link, whether it passed the earlier checks
  births: List<Birth?>,    // for each person on the applicant's lines, what fits those lines
  clashes: List<Clash?>,   // for each link
}

// The days on which someone may have been born. Each origin is the link whose dates gave that end
// of the span, or none if the person's own did.
pub data Birth { days: Span, first_origin: Size? = none, last_origin: Size? = none }

// What the lines through `link` say of the birth of the person whom it leads to.
type Arrival { link: Size, birth: Birth }

// The links that are `is_checked` have to be possible each by itself.
pub fn carry_up(
  tree: Tree,
  take lives: List<Life?>,
  take is_checked: List<Bool>,
  ranks: [u32],
  limits: Limits,
) -> Dating {
  proved require are_ready(tree, lives, is_checked, ranks)
  claim result.lives == old lives and result.is_checked == old is_checked
  claim result.is_exact(tree, limits)

  links_to = links_by_destination(tree, is_checked)
  var dating = Dating {
    lives,
    is_checked,
    births: List.filled(tree.people.size, none),
    clashes: List.filled(tree.links.size, none),
  }

  order = children_first(ranks)
  for done, person in order {
    // Children come first, so settling a person never unsettles anyone before them.
    invariant every i in 0..done { dating.is_settled(order[i], tree, limits) }
    invariant every i in done..order.size { dating.is_untouched(order[i], tree) }

    spec before = dating
    dating.settle(person, links_to[person], tree, limits)
    prove every i in 0..done { dating.is_settled(order[i], tree, limits) } by {
      stays_settled(before, dating, order[i], person, ranks, tree, limits)
    }
  }

  dating
}

// For each person, the checked links that lead to them.
fn links_by_destination(tree: Tree, is_checked: [Bool]) -> List<List<Size>> {
  proved require is_checked.size == tree.links.size
  claim result.size == tree.people.size
  claim every person, links in result {
    are_links_to(links, person, tree, is_checked, tree.links.size)
  }

  var links_to = List.filled(tree.people.size, List<Size>())
  for at, link in tree.links {
    if is_checked[at] and tree.destination(link) is some(person) { links_to[person].push(at) }
  }

  links_to
}

// Everyone, from the highest rank to the lowest.
pub fn children_first(ranks: [u32]) -> List<Size> {
  claim every person in result { person < ranks.size }
  claim every person in 0..ranks.size { result.has(person) }
  claim every later in 0..result.size {
    every earlier in 0..later {
      result[earlier] != result[later] and ranks[result[earlier]] >= ranks[result[later]]
    }
  }

  var people = List<Size>.filled_by(ranks.size, person => person)
  people.sort_by_int(person => -Int(ranks[person]))
  people
}

pub fn Dating.life_of(self, person: Size) -> Life {
  claim @lives[person] == result

  @lives[person] else panic("everyone on a line has a possible life")
}

// Finds the person's birth, and the clashes of `links`, which lead to them.
fn Dating.settle(edit self, person: Size, links: [Size], tree: Tree, limits: Limits) {
  proved require @is_whole(tree), person < tree.people.size, @is_untouched(person, tree)
  proved require are_links_to(links, person, tree, @is_checked, tree.links.size)
  claim @is_whole(tree) and @is_settled(person, tree, limits)
  claim @differs_only_at(person, old self, tree)

  life = @lives[person] else return
  var arrivals = List<Arrival>()
  for done, at in links {
    invariant every i in done..links.size { @clashes[links[i]] is none }
    invariant every arrival in arrivals {
      links[..done].has(arrival.link) and @clashes[arrival.link] is none
    }

    invariant every i in 0..done { @is_weighed(links[i], arrivals, tree, limits) }

    carried = @carried_along(at, life, tree, limits) catch clash {
      @clashes[at] = clash
      continue
    }

    if carried is some(birth) { arrivals.push(Arrival { link: at, birth }) }
  }

  @meet(person, life, arrivals, tree, limits)
}

// Narrows the person's birth by each arrival that agrees with all the others. Nothing tells which
// of two lines that disagree is the wrong one, so neither is kept.
fn Dating.meet(
  edit self,
  person: Size,
  life: Life,
  arrivals: [Arrival],
  tree: Tree,
  limits: Limits,
) {
  proved require @is_whole(tree),
    person < tree.people.size,
    @lives[person] == life,
    @births[person] is none
  proved require @are_arrivals(arrivals, person, tree, limits)
  proved require every arrival in arrivals { @clashes[arrival.link] is none }
  proved require every at in 0..tree.links.size {
    if leads_to(at, person, tree, @is_checked) { @is_weighed(at, arrivals, tree, limits) }
  }

  claim @is_whole(tree) and @is_settled(person, tree, limits)
  claim @differs_only_at(person, old self, tree)

  others = rivals(arrivals)
  for done, arrival in arrivals {
    invariant @is_whole(tree)
      and @births == old @births
      and @differs_only_at(person, old self, tree)
    invariant every at in 0..tree.links.size {
      @clashes[at] == (old @clashes)[at] or any i in 0..done { arrivals[i].link == at }
    }

    invariant every i in 0..done {
      @clashes[arrivals[i].link] == others[i].map(other => Clash.between_lines(other))
    }

    if others[done] is some(other) { @clashes[arrival.link] = :between_lines(other) }
  }

  kept = arrivals.filter(arrival => @clashes[arrival.link] is none)
  if person == tree.applicant or not kept.is_empty() { @births[person] = narrowed(life, kept) }
}

// What the link at `at` says of the birth of the person whom it leads to, whose own dates allow
// `life`. That's none if no line reaches the link.
fn Dating.carried_along(self, at: Size, life: Life, tree: Tree, limits: Limits) -> Birth? {
  proved require @is_whole(tree), at < tree.links.size, @is_checked[at]
  proved require tree.destination(tree.links[at]) is some(person) and @lives[person] == life
  claim (succeeds and result is none) == (@start_of(at, tree) is none)
  claim if fails {
    fails Clash.along_line(_, _) and every born: Int { not @allows(at, born, tree, limits) }
  }

  claim if succeeds and result is some(birth) { @is_arrival(at, birth.days, tree, limits) }

  link = tree.links[at]
  match link.bond {
    :parentage(role, is_adoption) => {
      child = try @births[link.from]
      first_origin = child.first_origin else at
      is_limited_by_death = life.last_child(role, is_adoption) <= child.days.last
      last_origin = if is_limited_by_death { at } else { child.last_origin else at }
      days = chronology.parent_birth(child.days, life, role, is_adoption, limits) catch conflict {
        origin = if conflict == :parent_too_young { last_origin } else { first_origin }
        fail Clash.along_line(conflict, origin)
      }

      Birth { days, first_origin, last_origin }
    }
    :marriage(date, _) => {
      recorded = tree.days_of(date, limits.about_years)
      days = chronology.wedding(recorded, @life_of(tree.applicant), life, limits) catch _ {
        panic("a checked marriage is possible")
      }

      Birth { days: chronology.spouse_birth(days, life, limits), first_origin: at, last_origin: at }
    }
  }
}

// For each arrival, the link of another that has no day in common with it, if there is one.
fn rivals(arrivals: [Arrival]) -> List<Size?> {
  claim result.size == arrivals.size
  claim every at, rival in result {
    match rival {
      some(link) => any other in arrivals { other.link == link and are_apart(arrivals[at], other) }
      none => every other in arrivals { not are_apart(arrivals[at], other) }
    }
  }

  starts_last = arrivals.max_by(arrival => arrival.birth.days.first) else return []
  ends_first = arrivals.min_by(arrival => arrival.birth.days.last) else return []
  arrivals.map(arrival => if arrival.birth.days.last < starts_last.birth.days.first {
    starts_last.link
  } else if arrival.birth.days.first > ends_first.birth.days.last {
    ends_first.link
  } else {
    none
  })
}

// The days of the life that all the arrivals allow.
fn narrowed(life: Life, arrivals: [Arrival]) -> Birth {
  claim is_overlap(result.days, life, arrivals)

  var birth = Birth { days: life.birth }
  for arrival in arrivals {
    news = arrival.birth
    if news.days.first > birth.days.first { birth.first_origin = news.first_origin }
    if news.days.last < birth.days.last { birth.last_origin = news.last_origin }
    birth.days = birth.days.overlap(news.days)
  }

  birth
}

// The rest of this file says what a right Dating is, for the claims.

// Whether the link at `at` is checked, and a line would reach `person` by it.
pub spec fn leads_to(at: Int, person: Int, tree: Tree, is_checked: [Bool]) -> Bool {
  0 <= at < tree.links.size
    and at < is_checked.size
    and is_checked[at]
    and tree.destination(tree.links[at]) == person
}

// Whether each life has a birthday, and each checked link joins two lives and leads to no higher
// rank.
pub spec fn are_ready(tree: Tree, lives: [Life?], is_checked: [Bool], ranks: [u32]) -> Bool {
  ranks.size == tree.people.size
    and have_lives(tree, lives, is_checked)
    and every at, link in tree.links {
      if is_checked[at] and link.is_parentage() { ranks[link.to] < ranks[link.from] }
    }
}

pub spec fn have_lives(tree: Tree, lives: [Life?], is_checked: [Bool]) -> Bool {
  lives.size == tree.people.size
    and is_checked.size == tree.links.size
    and every found in lives {
      if found is some(life) { not life.birth.is_empty() and dates.is_day(life.birth.first) }
    }
    and every at, link in tree.links {
      if is_checked[at] {
        link.from != link.to and lives[link.from] is not none and lives[link.to] is not none
      }
    }
}

// Whether the lists are complete, and each birth is a part of its life.
pub spec fn Dating.is_whole(self, tree: Tree) -> Bool {
  have_lives(tree, @lives, @is_checked)
    and @births.size == tree.people.size
    and @clashes.size == tree.links.size
    and every person, found in @births {
      if found is some(birth) {
        @lives[person] is some(life)
          and life.birth.first <= birth.days.first <= birth.days.last <= life.birth.last
      }
    }
    and every at, clash in @clashes {
      if clash is not none {
        @is_checked[at] and tree.destination(tree.links[at]) is not none
      }
    }
}

// The possible birthdays of the person from whom the link is followed, or none if no line reaches
// them.
pub spec fn Dating.start_of(self, at: Int, tree: Tree) -> Span? {
  link = try tree.links.get(at)
  if link.is_parentage() {
    (try try @births.get(link.from)).days
  } else {
    (try try @lives.get(tree.applicant)).birth
  }
}

// Whether the link allows the person whom it leads to a birthday of `born`, if the person before
// them was born within `start`.
pub spec fn carries(
  at: Int,
  start: Span,
  born: Int,
  lives: [Life?],
  tree: Tree,
  limits: Limits,
) -> Bool {
  opaque

  link = tree.links.get(at) else return false
  some(some(near)) = lives.get(tree.source(link)) else return false
  person = tree.destination(link) else return false
  some(some(far)) = lives.get(person) else return false
  far.birth.has(born) and any day in start.first..=start.last {
    fits_link(
      tree,
      link,
      Days { birth: day, death: near.last_day },
      Days { birth: born, death: far.last_day },
      limits,
    )
  }
}

pub spec fn Dating.allows(self, at: Int, born: Int, tree: Tree, limits: Limits) -> Bool {
  @start_of(at, tree) is some(start) and carries(at, start, born, @lives, tree, limits)
}

// Whether a line reaches `person` by the link, and it isn't set aside.
pub spec fn Dating.keeps(self, at: Int, person: Int, tree: Tree) -> Bool {
  leads_to(at, person, tree, @is_checked)
    and @start_of(at, tree) is not none
    and @clashes.get(at) is some(none)
}

// Whether the link, which leads to `person`, has just the clash that the days call for.
pub spec fn Dating.is_judged(self, at: Size, person: Size, tree: Tree, limits: Limits) -> Bool {
  clash = @clashes.get(at) else return false
  match clash {
    none => if @start_of(at, tree) is not none {
      @births.get(person) is some(some(birth))
        and every born in birth.days.first..=birth.days.last { @allows(at, born, tree, limits) }
    }
    some(:along_line(_, _)) => @start_of(at, tree) is not none
      and every born: Int { not @allows(at, born, tree, limits) }
    some(:between_lines(other)) => leads_to(other, person, tree, @is_checked)
      and any born: Int { @allows(at, born, tree, limits) }
      and any born: Int { @allows(other, born, tree, limits) }
      and every born: Int {
        not (@allows(at, born, tree, limits) and @allows(other, born, tree, limits))
      }
  }
}

// Whether the links to the person are judged, and only those that are kept narrow the person's
// birth.
pub spec fn Dating.is_settled(self, person: Size, tree: Tree, limits: Limits) -> Bool {
  opaque

  found = @births.get(person) else return false
  every at in 0..tree.links.size {
    if leads_to(at, person, tree, @is_checked) { @is_judged(at, person, tree, limits) }
  }
    and match (found, @lives.get(person)) {
      (some(birth), some(some(life))) => (person == tree.applicant
          or any at in 0..tree.links.size { @keeps(at, person, tree) })
        and every born in life.birth.first..=life.birth.last {
          birth.days.has(born) or any at in 0..tree.links.size {
            @keeps(at, person, tree) and not @allows(at, born, tree, limits)
          }
        }
      (none, some(some(_))) => person != tree.applicant
      else => found is none
    }
}

pub spec fn Dating.is_exact(self, tree: Tree, limits: Limits) -> Bool {
  @is_whole(tree) and every person in 0..tree.people.size { @is_settled(person, tree, limits) }
}
