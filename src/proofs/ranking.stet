// How paths are extended, joined and turned around.
part of ranking

proof fn is_a_lead(edges: [(Int, Int)], path: Path, from: Int, to: Int) {
  require is_path(edges, path.people), path.joins(from, to)
  claim leads(edges, from, to)
}

proof fn leads_on(edges: [(Int, Int)], from: Int, via: Int, to: Int) {
  require leads(edges, from, via), leads(edges, via, to)
  claim leads(edges, from, to)

  prove every first: Path {
    every second: Path {
      if is_path(edges, first.people)
          and first.joins(from, via)
          and is_path(edges, second.people)
          and second.joins(via, to) {
        leads(edges, from, to)
      }
    }
  } by {
    is_a_lead(edges, Path { people: first.people + second.people[1..] }, from, to)
  }
}

proof fn leads_back(edges: [(Int, Int)], backward: [(Int, Int)], from: Int, to: Int) {
  require leads(edges, from, to), every edge in edges { backward.has((edge.1, edge.0)) }
  claim leads(backward, to, from)

  prove every path: Path {
    if is_path(edges, path.people) and path.joins(from, to) { leads(backward, to, from) }
  } by {
    is_a_lead(backward, Path { people: path.people.reversed() }, to, from)
  }
}

// Ranks never fall along the suspects, so they can't rise on the way around a loop of them either.
proof fn a_loop_keeps_its_rank(
  suspects: [(Int, Int)],
  edges: [(Int, Int)],
  ranks: [u32],
  child: Int,
  parent: Int,
) {
  require every edge in suspects { edges.has(edge) }
  require every (from, to) in suspects {
    0 <= from < ranks.size and 0 <= to < ranks.size and ranks[to] >= ranks[from]
  }

  require suspects.has((child, parent)), leads(suspects, parent, child)
  claim leads_within_rank(edges, ranks, parent, child)

  prove every path: Path {
    if is_path(suspects, path.people) and path.joins(parent, child) {
      leads_within_rank(edges, ranks, parent, child)
    }
  } by {
    prove every at, person in path.people { ranks.get(person) == ranks.get(parent) } by {
      ranks_never_fall(suspects, ranks, path.people, at, path.people.size - 1)
    }
  }
}

proof fn ranks_never_fall(
  edges: [(Int, Int)],
  ranks: [u32],
  people: [Int],
  earlier: Int,
  later: Int,
) {
  require every (from, to) in edges {
    0 <= from < ranks.size and 0 <= to < ranks.size and ranks[to] >= ranks[from]
  }

  require is_path(edges, people),
    0 <= earlier <= later < people.size,
    0 <= people[earlier] < ranks.size
  claim 0 <= people[later] < ranks.size and ranks[people[later]] >= ranks[people[earlier]]
  decreases later

  if earlier < later { ranks_never_fall(edges, ranks, people, earlier, later - 1) }
}

proof fn reached_from_its_root(
  edges: [(Int, Int)],
  roots: [Int],
  parents: graph.Graph,
  reached: [u32],
  at: Size,
) {
  require at < reached.size, parents.has_edges_among(edges)
  require every (from, to) in edges {
    0 <= from < roots.size and 0 <= to < roots.size and roots[from] == roots[to]
  }

  require every i, person in reached {
    person < roots.size
      and (roots[person] == person or parents.has_predecessor_in(person, reached, i))
  }

  claim leads(edges, roots[reached[at]], reached[at])
  decreases at

  person = Int(reached[at])
  if roots[person] == person {
    is_a_lead(edges, Path { people: [person] }, person, person)
  } else {
    prove every before in 0..at {
      if parents.has_edge(reached[before], reached[at]) { leads(edges, roots[person], person) }
    } by {
      reached_from_its_root(edges, roots, parents, reached, before)
      is_a_lead(edges, Path { people: [Int(reached[before]), person] }, reached[before], person)
      leads_on(edges, roots[person], reached[before], person)
    }
  }
}
