// Checks dates across generations. A grandfather who died in 1746 can't have a grandchild born in
// 1980, though each link looks possible if the person between them has no dates.
//
// Dates are carried up only from the applicant and their spouses, so that a slip in a side branch
// can't cost the applicant a line.
import ./chronology { Life, Limits, LinkConflict }
import ./dates { Span }
import ./tree { Link, Tree }

// A parentage that can't be true, counting back from the link `origin`.
pub data Clash { conflict: LinkConflict, origin: Size }

// A birth is no earlier than `earliest` and no later than `latest`. The two may come from different
// descendants, and so may cross. That's why each is carried up by itself.
type Birth { earliest: Bound, latest: Bound }

// `origin` is the link whose dates gave the bound, or none if the person's own did.
type Bound { day: Int, origin: Size? = none }

// Returns the clash, if any, for each link. The links that are `is_usable` have to be possible each
// by itself, and `order` has to list their parents before their children.
pub fn clashes(
  tree: Tree,
  lives: [Life?],
  is_usable: [Bool],
  order: [u32],
  limits: Limits,
) -> List<Clash?> {
  claim result.size == tree.links.size

  var found = List<Clash?>.filled(tree.links.size, none)
  applicant = lives[tree.applicant] else return found

  // Only those who have been reached have a Birth.
  var births = List<Birth?>.filled(tree.people.size, none)
  births[tree.applicant] = Birth.within(applicant.birth, none)

  var parentages = List.filled(tree.people.size, List<Size>())
  for at, link in tree.links {
    if not is_usable[at] { continue }
    if link.is_parentage() { parentages[link.from].push(at) }
    if link.bond is :marriage(date, _) and link.other_than(tree.applicant) is some(person) {
      spouse = life_of(lives, person)
      days = chronology.wedding(
        tree.days_of(date, limits.about_years),
        applicant,
        spouse,
        limits,
      ) catch _ {
        panic("a usable marriage is possible")
      }

      narrow(
        edit births[person],
        spouse,
        Birth.within(chronology.spouse_birth(days, spouse, limits), at),
      )
    }
  }

  for _, person in reverse order {
    child = births[person] else continue
    for at in parentages[person] {
      link = tree.links[at]
      birth = child.carried_up(link, at, lives, limits) catch clash {
        found[at] = clash
        continue
      }

      narrow(edit births[link.to], life_of(lives, link.to), birth)
    }
  }

  found
}

fn life_of(lives: [Life?], person: Size) -> Life {
  lives[person] else panic("a usable link joins two possible lives")
}

fn Birth.within(days: Span, origin: Size?) -> Birth {
  Birth { earliest: Bound { day: days.first, origin }, latest: Bound { day: days.last, origin } }
}

// What a child's birth says of the parent's, along `link`, whose position is `at`.
fn Birth.carried_up(self, link: Link, at: Size, lives: [Life?], limits: Limits) -> Birth {
  own = life_of(lives, link.from).birth
  parent = life_of(lives, link.to)
  :parentage(role, is_adoption) = link.bond else panic("only a parentage carries a birth up")

  from_earliest = @earliest.origin else at
  early = chronology.parent_birth(
    Span { ..own, first: @earliest.day },
    parent,
    role,
    is_adoption,
    limits,
  ) catch conflict {
    fail Clash { conflict, origin: from_earliest }
  }

  from_latest = @latest.origin else at
  late = chronology.parent_birth(
    Span { ..own, last: @latest.day },
    parent,
    role,
    is_adoption,
    limits,
  ) catch conflict {
    fail Clash { conflict, origin: from_latest }
  }

  Birth {
    earliest: Bound { day: early.first, origin: from_earliest },
    latest: Bound { day: late.last, origin: from_latest },
  }
}

fn narrow(edit known: Birth?, life: Life, news: Birth) {
  var birth = known else Birth.within(life.birth, none)
  if news.earliest.day > birth.earliest.day { birth.earliest = news.earliest }
  if news.latest.day < birth.latest.day { birth.latest = news.latest }
  known = birth
}
