// What may really have happened: the very days of each life, and whether they fit what a tree says.
// Only claims use this. It says what the screening has to decide, and nothing of how.
import ../chronology { Life, Limits, could_be_parent, could_live, could_marry }
import ../dates { allows, day_of }
import ../society { ApprovedAncestor }
import ../tree { Link, Tree }

// The days on which someone was born, and died or will die.
pub spec data Days { birth: Int, death: Int }

// Whether the days fit the person's dates in the tree, and those of their `entry` in the register.
pub spec fn fits_person(
  tree: Tree,
  person: Size,
  entry: ApprovedAncestor?,
  days: Days,
  limits: Limits,
) -> Bool {
  given = tree.people.get(person) else return false
  applied = day_of(tree.applied)
  could_live(days.birth, days.death, person == tree.applicant, applied, limits)
    and allows(given.born, limits.about_years, days.birth)
    and allows(given.died, limits.about_years, days.death)
    and allows(entry?.born, limits.about_years, days.birth)
    and allows(entry?.died, limits.about_years, days.death)
    and if given.died is not none or entry?.died is not none { days.death <= applied }
}

// Whether the link could join two people who lived on these days.
pub spec fn fits_link(tree: Tree, link: Link, from: Days, to: Days, limits: Limits) -> Bool {
  link.from != link.to and match link.bond {
    :parentage(role, is_adoption) =>
      could_be_parent(to.birth, to.death, from.birth, role, is_adoption, limits)
    :marriage(date, _) => any day: Int { fits_wedding(tree, date, day, from, to, limits) }
  }
}

pub spec fn fits_wedding(
  tree: Tree,
  date: dates.Date?,
  day: Int,
  one: Days,
  other: Days,
  limits: Limits,
) -> Bool {
  allows(date, limits.about_years, day)
    and day <= day_of(tree.applied)
    and could_marry(one.birth, one.death, day, limits)
    and could_marry(other.birth, other.death, day, limits)
}

// The longest of the lives that begin on `birth`. It fits every link that a shorter one does.
pub spec fn longest(life: Life, birth: Int, limits: Limits) -> Days {
  Days { birth, death: life.last_day_from(birth, limits) }
}

// Whether `life` has just the birthdays that fit the person, and the last day that does.
pub spec fn sums_up(
  life: Life,
  tree: Tree,
  person: Size,
  entry: ApprovedAncestor?,
  limits: Limits,
) -> Bool {
  not life.birth.is_empty()
    and every birth in life.birth.first..=life.birth.last {
      fits_person(tree, person, entry, longest(life, birth, limits), limits)
    }
    and every days: Days {
      if fits_person(tree, person, entry, days, limits) {
        life.birth.has(days.birth) and days.death <= life.last_day
      }
    }
}
