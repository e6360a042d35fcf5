// Why the screening is right.
part of screening

// Whether a birthday in each of the lives fits the link.
spec fn can_join(link: Link, from: Life, to: Life, tree: Tree, limits: chronology.Limits) -> Bool {
  match link.bond {
    :parentage(role, is_adoption) => any born in to.birth.first..=to.birth.last {
      any child_born in from.birth.first..=from.birth.last {
        chronology.could_be_parent(born, to.last_day, child_born, role, is_adoption, limits)
      }
    }
    :marriage(date, _) => any day: Int {
      dates.allows(date, limits.about_years, day)
        and day <= dates.day_of(tree.applied)
        and from.could_marry_on(day, limits)
        and to.could_marry_on(day, limits)
    }
  }
}

// A Life keeps all that a link needs to know of a person's dates.
proof fn lives_decide(
  link: Link,
  from: Life,
  to: Life,
  people: [Screened],
  society: Society,
  tree: Tree,
) {
  require are_exact(people, society, tree), link.from != link.to
  require link.from < people.size, people[link.from].lifetime == :possible(from)
  require link.to < people.size, people[link.to].lifetime == :possible(to)
  claim is_possible(link, people, society, tree)
    == can_join(link, from, to, tree, society.date_limits)
}

spec fn are_own_faults(faults: [Fault?], people: [Screened], society: Society, tree: Tree) -> Bool {
  faults.size == tree.links.size and every at, link in tree.links {
    (faults[at] is none) == is_possible(link, people, society, tree)
  }
}

spec fn adds_only_loops(
  faults: [Fault?],
  before: [Fault?],
  strengths: [Strength],
  people: [Screened],
  society: Society,
  tree: Tree,
) -> Bool {
  faults.size == before.size and every at, fault in faults {
    fault == before[at]
      or (before[at] is none
        and fault == :own_ancestor
        and closes_loop(at, strengths, people, society, tree))
      or (before[at] is none
        and fault is some(:clash_in_loop(_))
        and is_expendable(at, strengths, people, society, tree))
  }
}

proof fn the_weakest_closes_a_loop(
  at: Size,
  parentages: [Size],
  edges: [(Int, Int)],
  ranks: [u32],
  strengths: [Strength],
  people: [Screened],
  society: Society,
  tree: Tree,
) {
  require ranks.size == tree.people.size,
    strengths.size == tree.links.size,
    edges.size == parentages.size
  require every i, each in parentages {
    each < tree.links.size
      and tree.links[each].is_parentage()
      and is_possible(tree.links[each], people, society, tree)
      and edges[i].0 == tree.links[each].from
      and edges[i].1 == tree.links[each].to
  }

  require at < tree.links.size, tree.links[at].is_parentage()
  require ranking.leads_within_rank(edges, ranks, tree.links[at].to, tree.links[at].from)
  require every other in parentages {
    if ranks[tree.links[other].to] == ranks[tree.links[at].from]
        and ranks[tree.links[other].from] == ranks[tree.links[at].from] {
      strengths[other] >= strengths[at]
    }
  }

  claim closes_loop(at, strengths, people, society, tree)
}
