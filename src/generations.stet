// Checks dates across generations. A grandfather who died in 1746 can't have a grandchild born in
// 1980, though each link looks possible if the person between them has no dates.
//
// Dates are carried up only from the applicant and their spouses, so that a slip in a side branch
// can't cost the applicant a line.
import ./chronology { Life, Limits, LinkConflict }
import ./dates { Span }
import ./tree { Link, Tree }

pub type Clash =
  // The parentage can't be true, counting back from the link `origin`.
  | along_line(conflict: LinkConflict, origin: Size)
  // The link `other` leads to the same person, and no birthday of theirs fits both lines.
  | between_lines(other: Size)

pub data Dating {
  births: List<Span?>,    // for each person on the applicant's lines, the days that fit those lines
  clashes: List<Clash?>,  // for each link
}

// The days on which someone may have been born. Each origin is the link whose dates gave that end
// of the span, or none if the person's own did.
type Birth { days: Span, first_origin: Size? = none, last_origin: Size? = none }

// What the lines through `link` say of the birth of the person whom it leads to.
type Arrival { link: Size, birth: Birth }

// The links that are `is_usable` have to be possible each by itself, and their parents have to have
// lower `ranks` than their children.
pub fn carry_up(
  tree: Tree,
  lives: [Life?],
  is_usable: [Bool],
  ranks: [u32],
  limits: Limits,
) -> Dating {
  claim result.clashes.size == tree.links.size

  var links_to = List.filled(tree.people.size, List<Size>())
  for at, link in tree.links {
    if is_usable[at] and tree.destination(link) is some(person) { links_to[person].push(at) }
  }

  // Only those who have been reached have a Birth.
  var births = List<Birth?>.filled(tree.people.size, none)
  var found = List<Clash?>.filled(tree.links.size, none)
  for person in children_first(ranks) {
    life = lives[person] else continue
    var arrivals = List<Arrival>()
    for at in links_to[person] {
      carried = carried_along(tree, lives, births, at, life, limits) catch clash {
        found[at] = clash
        continue
      }

      if carried is some(birth) { arrivals.push(Arrival { link: at, birth }) }
    }

    // Nothing tells which of two lines that disagree is the wrong one, so neither is kept.
    var birth = Birth { days: life.birth }, is_reached = person == tree.applicant
    for at, rival in rivals(arrivals) {
      if rival is some(other) {
        found[arrivals[at].link] = :between_lines(other)
      } else {
        birth.narrow(arrivals[at].birth)
        is_reached = true
      }
    }

    if is_reached { births[person] = birth }
  }

  Dating { births: births.map(birth => birth?.days), clashes: found }
}

// Everyone, from the highest rank to the lowest.
pub fn children_first(ranks: [u32]) -> List<Size> {
  var people = List<Size>.filled_by(ranks.size, person => person)
  people.sort_by_int(person => -Int(ranks[person]))
  people
}

fn life_of(lives: [Life?], person: Size) -> Life {
  lives[person] else panic("a usable link joins two possible lives")
}

// What the link at `at` says of the birth of the person whom it leads to, whose own dates allow
// `life`. That's none if no line reaches the link.
fn carried_along(
  tree: Tree,
  lives: [Life?],
  births: [Birth?],
  at: Size,
  life: Life,
  limits: Limits,
) -> Birth? {
  link = tree.links[at]
  match link.bond {
    :parentage(role, is_adoption) => {
      child = try births[link.from]
      first_origin = child.first_origin else at
      last_origin = child.last_origin else at
      days = chronology.parent_birth(child.days, life, role, is_adoption, limits) catch conflict {
        origin = if conflict == :parent_too_young { last_origin } else { first_origin }
        fail Clash.along_line(conflict, origin)
      }

      Birth { days, first_origin, last_origin }
    }
    :marriage(date, _) => {
      recorded = tree.days_of(date, limits.about_years)
      days = chronology.wedding(recorded, life_of(lives, tree.applicant), life, limits) catch _ {
        panic("a usable marriage is possible")
      }

      Birth { days: chronology.spouse_birth(days, life, limits), first_origin: at, last_origin: at }
    }
  }
}

// For each arrival, the link of another that has no day in common with it, if there is one.
fn rivals(arrivals: [Arrival]) -> List<Size?> {
  starts_last = arrivals.max_by(arrival => arrival.birth.days.first) else return []
  ends_first = arrivals.min_by(arrival => arrival.birth.days.last) else return []
  arrivals.map(arrival => if arrival.birth.days.last < starts_last.birth.days.first {
    starts_last.link
  } else if arrival.birth.days.first > ends_first.birth.days.last {
    ends_first.link
  } else {
    none
  })
}

fn Birth.narrow(edit self, news: Birth) {
  if news.days.first > @days.first { @first_origin = news.first_origin }
  if news.days.last < @days.last { @last_origin = news.last_origin }
  @days = @days.overlap(news.days)
}
