// Checks dates across generations. A grandfather who died in 1746 can't have a grandchild born in
// 1980, though each link looks possible if the person between them has no dates.
//
// Dates are carried up only from the applicant and their spouses, so that a slip in a side branch
// can't cost the applicant a line. The strongest lines are carried first, and what's decided for
// them stands, so that a weaker link can't either.
part yielding, proofs/generations

import ./chronology { Life, Limits, LinkConflict }
import ./dates { Span }
import ./society { Strength }
import ./tree { Link, Tree }
import ./truth { Days, fits_link }

pub type Clash =
  // The parentage can't be true, counting back from the link `origin`.
  | along_line(conflict: LinkConflict, origin: Size)
  // The link `other` leads to the same person, and no birthday of theirs fits both lines.
  | between_lines(other: Size)
  // No birthday fits both this line and the rest of a stronger one, which runs through `other`.
  | further_up(other: Size)

pub data Dating {
  // For each person:
  lives: List<Life?>,       // what their own dates allow
  births: List<Birth?>,     // what fits their lines, if they're on any of the applicant's
  ratings: List<Strength>,  // that of the strongest of those lines

  // For each link:
  is_checked: List<Bool>,  // whether it passed the earlier checks
  strengths: List<Strength>,
  allowed: List<Span?>,  // the birthdays that it last allowed, if it ends a possible line
  agreed: List<Span>,  // what the lines that it was compared with allow, though they may have lost
  clashes: List<Clash?>,
}

// The days on which someone may have been born. Each origin is the link whose dates gave that end
// of the span, or none if the person's own did.
pub data Birth { days: Span, first_origin: Size? = none, last_origin: Size? = none }

// What the lines through `link` say of the birth of the person whom it leads to, and the rating of
// the strongest of them.
type Arrival { link: Size, birth: Birth, rating: Strength }

// Everyone, children first, and for each person the checked links that lead to them.
type Plan { order: List<Size>, links_to: List<List<Size>> }

// The links that are `is_checked` have to be possible each by itself.
pub fn carry_up(
  tree: Tree,
  take lives: List<Life?>,
  take is_checked: List<Bool>,
  take strengths: List<Strength>,
  ranks: [u32],
  limits: Limits,
) -> Dating {
  proved require are_ready(tree, lives, is_checked, ranks)
  claim result.lives == old lives and result.is_checked == old is_checked
  claim result.is_exact(tree, limits)

  plan = Plan { order: children_first(ranks), links_to: links_by_destination(tree, is_checked) }
  levels = Set.of(strengths).keys().sorted().reversed()
  var dating = Dating.of_applicant(tree, lives, is_checked, strengths)
  var rooms = List<Birth?>.filled(tree.people.size, none)

  // Order only matters where something is set aside, so levels are tried together until then.
  var done = 0, stride = levels.size
  while done < levels.size {
    stride = min(stride, levels.size - done)
    var trial = dating
    disputes = trial.admit(levels[done + stride - 1], rooms, plan, tree, limits)
    is_peaceful = disputes.is_empty() and trial.clashes == dating.clashes
    if stride > 1 and not is_peaceful {
      stride /= 2
      continue
    }

    if disputes.is_empty() {
      dating = trial
      done += stride
      if is_peaceful { stride *= 2 }
    } else {
      dating.shut_out(edit rooms, trial.births, disputes, plan, tree, limits)
    }

    if done < levels.size { dating.find_rooms(edit rooms, plan, tree, limits) }
  }

  dating
}

// What's known before any link is followed.
fn Dating.of_applicant(
  tree: Tree,
  take lives: List<Life?>,
  take is_checked: List<Bool>,
  take strengths: List<Strength>,
) -> Dating {
  var births = List<Birth?>.filled(tree.people.size, none)
  births[tree.applicant] = lives[tree.applicant].map(life => Birth { days: life.birth })
  var ratings = List<Strength>.filled(tree.people.size, 0)
  ratings[tree.applicant] = u32.max_value()
  Dating {
    lives,
    is_checked,
    strengths,
    births,
    ratings,
    allowed: List.filled(tree.links.size, none),
    agreed: List.filled(tree.links.size, Span {}),
    clashes: List.filled(tree.links.size, none),
  }
}

// Judges the lines that are rated at least `minimum`, where they haven't been judged yet. Unless it
// returns no disputes, the dating is of no further use.
fn Dating.admit(
  edit self,
  minimum: Strength,
  rooms: [Birth?],
  plan: Plan,
  tree: Tree,
  limits: Limits,
) -> List<Dispute> {
  var disputes = List<Dispute>()
  for person in plan.order {
    life = @lives[person] else continue
    arrivals = @arrive(plan.links_to[person], minimum, life, tree, limits)
    if arrivals.is_empty() { continue }

    @judge(arrivals, @rivals(plan.links_to[person], arrivals, life, rooms[person]))
    if @meet(person, life, arrivals) is some(dispute) { disputes.push(dispute) }
  }

  disputes
}

// For each person, the checked links that lead to them.
fn links_by_destination(tree: Tree, is_checked: [Bool]) -> List<List<Size>> {
  proved require is_checked.size == tree.links.size
  claim result.size == tree.people.size
  claim every person, links in result {
    are_links_to(links, person, tree, is_checked, tree.links.size)
  }

  var links_to = List.filled(tree.people.size, List<Size>())
  for at, link in tree.links {
    if is_checked[at] and tree.destination(link) is some(person) { links_to[person].push(at) }
  }

  links_to
}

// Everyone, from the highest rank to the lowest.
pub fn children_first(ranks: [u32]) -> List<Size> {
  claim every person in result { person < ranks.size }
  claim every person in 0..ranks.size { result.has(person) }
  claim every later in 0..result.size {
    every earlier in 0..later {
      result[earlier] != result[later] and ranks[result[earlier]] >= ranks[result[later]]
    }
  }

  var people = List<Size>.filled_by(ranks.size, person => person)
  people.sort_by_int(person => -Int(ranks[person]))
  people
}

pub fn Dating.life_of(self, person: Size) -> Life {
  claim @lives[person] == result

  @lives[person] else panic("everyone on a line has a possible life")
}

// Follows those of `links` that meet the minimum and aren't set aside, to a person whose own dates
// allow `life`. Any that ends an impossible line is set aside.
fn Dating.arrive(
  edit self,
  links: [Size],
  minimum: Strength,
  life: Life,
  tree: Tree,
  limits: Limits,
) -> List<Arrival> {
  var arrivals = List<Arrival>()
  for at in links {
    if @strengths[at] < minimum or @clashes[at] is not none { continue }
    carried = @carried_along(at, life, tree, limits) catch clash {
      if @allowed[at] is not none { panic("a weaker line leaves room for a stronger one") }
      @clashes[at] = clash
      continue
    }

    if carried is some(birth) {
      arrivals.push(Arrival { link: at, birth, rating: @rating_through(at, tree) })
    }
  }

  arrivals
}

fn Dating.rating_through(self, at: Size, tree: Tree) -> Strength {
  link = tree.links[at]
  if link.is_parentage() { min(@ratings[link.from], @strengths[at]) } else { @strengths[at] }
}

// Sets aside the new arrivals that have to yield.
fn Dating.judge(edit self, arrivals: [Arrival], rivals: Rivals) {
  for arrival in arrivals {
    if @allowed[arrival.link] is none {
      @clashes[arrival.link] = rivals.clash_with(arrival.birth.days)
      @agreed[arrival.link] = rivals.lost.days.overlap(rivals.equal.days)
    }

    @allowed[arrival.link] = arrival.birth.days
  }
}

// Narrows the person's birth by the arrivals that are kept, unless that would leave no day.
fn Dating.meet(edit self, person: Size, life: Life, arrivals: [Arrival]) -> Dispute? {
  kept = arrivals.filter(arrival => @clashes[arrival.link] is none)
  strongest = try kept.max_by(arrival => arrival.rating)
  var birth = @births[person] else Birth { days: life.birth }
  for arrival in kept { birth = birth.within(arrival.birth) }
  if birth.days.is_empty() { return Dispute { person, birth } }

  @births[person] = birth
  @ratings[person] = max(@ratings[person], strongest.rating)
  none
}

// What the link at `at` says of the birth of the person whom it leads to, whose own dates allow
// `life`. That's none if no line reaches the link.
fn Dating.carried_along(self, at: Size, life: Life, tree: Tree, limits: Limits) -> Birth? {
  proved require @is_whole(tree), at < tree.links.size, @is_checked[at]
  proved require tree.destination(tree.links[at]) is some(person) and @lives[person] == life
  claim (succeeds and result is none) == (@start_of(at, tree) is none)
  claim if fails {
    fails Clash.along_line(_, _) and every born: Int { not @allows(at, born, tree, limits) }
  }

  claim if succeeds and result is some(birth) { @is_arrival(at, birth.days, tree, limits) }

  link = tree.links[at]
  match link.bond {
    :parentage(role, is_adoption) => {
      child = try @births[link.from]
      first_origin = child.first_origin else at
      is_limited_by_death = life.last_child(role, is_adoption) <= child.days.last
      last_origin = if is_limited_by_death { at } else { child.last_origin else at }
      days = chronology.parent_birth(child.days, life, role, is_adoption, limits) catch conflict {
        origin = if conflict == :parent_too_young { last_origin } else { first_origin }
        fail Clash.along_line(conflict, origin)
      }

      Birth { days, first_origin, last_origin }
    }
    :marriage(date, _) => {
      recorded = tree.days_of(date, limits.about_years)
      days = chronology.wedding(recorded, @life_of(tree.applicant), life, limits) catch _ {
        panic("a checked marriage is possible")
      }

      Birth { days: chronology.spouse_birth(days, life, limits), first_origin: at, last_origin: at }
    }
  }
}

// The days that both allow, each end with its origin.
fn Birth.within(self, other: Birth) -> Birth {
  Birth {
    days: @days.overlap(other.days),
    first_origin: if other.days.first > @days.first { other.first_origin } else { @first_origin },
    last_origin: if other.days.last < @days.last { other.last_origin } else { @last_origin },
  }
}

// The rest of this file says what a right Dating is, for the claims.

// Whether the link at `at` is checked, and a line would reach `person` by it.
pub spec fn leads_to(at: Int, person: Int, tree: Tree, is_checked: [Bool]) -> Bool {
  0 <= at < tree.links.size
    and at < is_checked.size
    and is_checked[at]
    and tree.destination(tree.links[at]) == person
}

// Whether each life has a birthday, and each checked link joins two lives and leads to no higher
// rank.
pub spec fn are_ready(tree: Tree, lives: [Life?], is_checked: [Bool], ranks: [u32]) -> Bool {
  ranks.size == tree.people.size
    and have_lives(tree, lives, is_checked)
    and every at, link in tree.links {
      if is_checked[at] and link.is_parentage() { ranks[link.to] < ranks[link.from] }
    }
}

pub spec fn have_lives(tree: Tree, lives: [Life?], is_checked: [Bool]) -> Bool {
  lives.size == tree.people.size
    and is_checked.size == tree.links.size
    and every found in lives {
      if found is some(life) { not life.birth.is_empty() and dates.is_day(life.birth.first) }
    }
    and every at, link in tree.links {
      if is_checked[at] {
        link.from != link.to and lives[link.from] is not none and lives[link.to] is not none
      }
    }
}

// Whether the lists are complete, and each birth is a part of its life.
pub spec fn Dating.is_whole(self, tree: Tree) -> Bool {
  have_lives(tree, @lives, @is_checked)
    and @births.size == tree.people.size
    and @clashes.size == tree.links.size
    and every person, found in @births {
      if found is some(birth) {
        @lives[person] is some(life)
          and life.birth.first <= birth.days.first <= birth.days.last <= life.birth.last
      }
    }
    and every at, clash in @clashes {
      if clash is not none {
        @is_checked[at] and tree.destination(tree.links[at]) is not none
      }
    }
}

// The possible birthdays of the person from whom the link is followed, or none if no line reaches
// them.
pub spec fn Dating.start_of(self, at: Int, tree: Tree) -> Span? {
  link = try tree.links.get(at)
  if link.is_parentage() {
    (try try @births.get(link.from)).days
  } else {
    (try try @lives.get(tree.applicant)).birth
  }
}

// Whether the link allows the person whom it leads to a birthday of `born`, if the person before
// them was born within `start`.
pub spec fn carries(
  at: Int,
  start: Span,
  born: Int,
  lives: [Life?],
  tree: Tree,
  limits: Limits,
) -> Bool {
  opaque

  link = tree.links.get(at) else return false
  some(some(near)) = lives.get(tree.source(link)) else return false
  person = tree.destination(link) else return false
  some(some(far)) = lives.get(person) else return false
  far.birth.has(born) and any day in start.first..=start.last {
    fits_link(
      tree,
      link,
      Days { birth: day, death: near.last_day },
      Days { birth: born, death: far.last_day },
      limits,
    )
  }
}

pub spec fn Dating.allows(self, at: Int, born: Int, tree: Tree, limits: Limits) -> Bool {
  @start_of(at, tree) is some(start) and carries(at, start, born, @lives, tree, limits)
}

// Whether a line reaches `person` by the link, and it isn't set aside.
pub spec fn Dating.keeps(self, at: Int, person: Int, tree: Tree) -> Bool {
  leads_to(at, person, tree, @is_checked)
    and @start_of(at, tree) is not none
    and @clashes.get(at) is some(none)
}

// Whether the link, which leads to `person`, has just the clash that the days call for.
pub spec fn Dating.is_judged(self, at: Size, person: Size, tree: Tree, limits: Limits) -> Bool {
  clash = @clashes.get(at) else return false
  match clash {
    none => if @start_of(at, tree) is not none {
      @births.get(person) is some(some(birth))
        and every born in birth.days.first..=birth.days.last { @allows(at, born, tree, limits) }
    }
    some(:along_line(_, _)) => @start_of(at, tree) is not none
      and every born: Int { not @allows(at, born, tree, limits) }
    some(:between_lines(other)) => leads_to(other, person, tree, @is_checked)
      and any born: Int { @allows(at, born, tree, limits) }
      and any born: Int { @allows(other, born, tree, limits) }
      and every born: Int {
        not (@allows(at, born, tree, limits) and @allows(other, born, tree, limits))
      }
    some(:further_up(_)) => true
  }
}

// Whether the links to the person are judged, and only those that are kept narrow the person's
// birth.
pub spec fn Dating.is_settled(self, person: Size, tree: Tree, limits: Limits) -> Bool {
  opaque

  found = @births.get(person) else return false
  every at in 0..tree.links.size {
    if leads_to(at, person, tree, @is_checked) { @is_judged(at, person, tree, limits) }
  }
    and match (found, @lives.get(person)) {
      (some(birth), some(some(life))) => (person == tree.applicant
          or any at in 0..tree.links.size { @keeps(at, person, tree) })
        and every born in life.birth.first..=life.birth.last {
          birth.days.has(born) or any at in 0..tree.links.size {
            @keeps(at, person, tree) and not @allows(at, born, tree, limits)
          }
        }
      (none, some(some(_))) => person != tree.applicant
      else => found is none
    }
}

pub spec fn Dating.is_exact(self, tree: Tree, limits: Limits) -> Bool {
  @is_whole(tree) and every person in 0..tree.people.size { @is_settled(person, tree, limits) }
}
