// Why the screening is right.
part of screening

spec fn adds_only_loops(
  faults: [Fault?],
  before: [Fault?],
  strengths: [Strength],
  people: [Screened],
  society: Society,
  tree: Tree,
) -> Bool {
  faults.size == before.size and every at, fault in faults {
    fault == before[at]
      or (before[at] is none
        and fault == :own_ancestor
        and closes_loop(at, strengths, people, society, tree))
      or (before[at] is none
        and fault is some(:clash_in_loop(_))
        and is_expendable(at, strengths, people, society, tree))
  }
}

proof fn the_weakest_closes_a_loop(
  at: Size,
  parentages: [Size],
  edges: [(Int, Int)],
  ranks: [u32],
  strengths: [Strength],
  people: [Screened],
  society: Society,
  tree: Tree,
) {
  require ranks.size == tree.people.size,
    strengths.size == tree.links.size,
    edges.size == parentages.size
  require every i, each in parentages {
    each < tree.links.size
      and tree.links[each].is_parentage()
      and is_possible(tree.links[each], people, society, tree)
      and edges[i].0 == tree.links[each].from
      and edges[i].1 == tree.links[each].to
  }

  require at < tree.links.size, tree.links[at].is_parentage()
  require ranking.leads_within_rank(edges, ranks, tree.links[at].to, tree.links[at].from)
  require every other in parentages {
    if ranks[tree.links[other].to] == ranks[tree.links[at].from]
        and ranks[tree.links[other].from] == ranks[tree.links[at].from] {
      strengths[other] >= strengths[at]
    }
  }

  claim closes_loop(at, strengths, people, society, tree)
}
