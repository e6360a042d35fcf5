// Why the screening is right.
part of screening

// Whether a birthday in each of the lives fits the link.
spec fn can_join(link: Link, from: Life, to: Life, tree: Tree, limits: chronology.Limits) -> Bool {
  match link.bond {
    :parentage(role, is_adoption) => any born in to.birth.first..=to.birth.last {
      any child_born in from.birth.first..=from.birth.last {
        chronology.could_be_parent(born, to.last_day, child_born, role, is_adoption, limits)
      }
    }
    :marriage(date, _) => any day: Int {
      dates.allows(date, limits.about_years, day)
        and day <= dates.day_of(tree.applied)
        and from.could_marry_on(day, limits)
        and to.could_marry_on(day, limits)
    }
  }
}

// A Life keeps all that a link needs to know of a person's dates.
proof fn lives_decide(
  link: Link,
  from: Life,
  to: Life,
  people: [Screened],
  society: Society,
  tree: Tree,
) {
  require are_exact(people, society, tree), link.from != link.to
  require link.from < people.size, people[link.from].lifetime == :possible(from)
  require link.to < people.size, people[link.to].lifetime == :possible(to)
  claim is_possible(link, people, society, tree)
    == can_join(link, from, to, tree, society.date_limits)
}
