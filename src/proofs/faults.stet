// What it means for a link to be possible by itself, and why two Lives are enough to decide that.
part of faults

import ../lifetimes { could_have_lived }
import ./truth { Days, fits_link }

// Whether some two lives fit the link and the dates of its people.
pub spec fn is_possible(link: Link, people: [Screened], society: Society, tree: Tree) -> Bool {
  any from: Days {
    any to: Days {
      could_have_lived(link.from, from, people, society, tree)
        and could_have_lived(link.to, to, people, society, tree)
        and fits_link(tree, link, from, to, society.date_limits)
    }
  }
}

// Whether the fault lies in how the link goes with others, and not in the link by itself.
pub spec fn needs_other_links(fault: Fault?, link: Link) -> Bool {
  fault is some(:clash(_) | :clash_in_loop(_)) or (fault == :own_ancestor and link.from != link.to)
}

pub spec fn are_own_faults(
  faults: [Fault?],
  people: [Screened],
  society: Society,
  tree: Tree,
) -> Bool {
  faults.size == tree.links.size and every at, link in tree.links {
    (faults[at] is none) == is_possible(link, people, society, tree)
  }
}

// Whether a birthday in each of the lives fits the link.
spec fn can_join(link: Link, from: Life, to: Life, tree: Tree, limits: chronology.Limits) -> Bool {
  match link.bond {
    :parentage(role, is_adoption) => any born in to.birth.first..=to.birth.last {
      any child_born in from.birth.first..=from.birth.last {
        chronology.could_be_parent(born, to.last_day, child_born, role, is_adoption, limits)
      }
    }
    :marriage(date, _) => any day: Int {
      dates.allows(date, limits.about_years, day)
        and day <= dates.day_of(tree.applied)
        and from.could_marry_on(day, limits)
        and to.could_marry_on(day, limits)
    }
  }
}

// A Life keeps all that a link needs to know of a person's dates.
proof fn lives_decide(
  link: Link,
  from: Life,
  to: Life,
  people: [Screened],
  society: Society,
  tree: Tree,
) {
  require are_exact(people, society, tree), link.from != link.to
  require link.from < people.size, people[link.from].lifetime == :possible(from)
  require link.to < people.size, people[link.to].lifetime == :possible(to)
  claim is_possible(link, people, society, tree)
    == can_join(link, from, to, tree, society.date_limits)
}
