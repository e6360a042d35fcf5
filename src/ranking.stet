// Ranks people so that parents come below their children, which shows the links that are in loops.
// Each edge leads from a child to a parent.
part proofs/ranking

import graph

// Whether each of the people has an edge to the next.
pub spec fn is_path(edges: [(Int, Int)], people: [Int]) -> Bool {
  people.size > 0 and every i in 1..people.size { edges.has((people[i - 1], people[i])) }
}

// A path of any length. A list by itself would limit the paths that a claim speaks of.
pub spec data Path { people: List<Int> }

pub spec fn Path.joins(self, from: Int, to: Int) -> Bool {
  @people.size > 0 and @people[0] == from and @people[@people.size - 1] == to
}

pub spec fn leads(edges: [(Int, Int)], from: Int, to: Int) -> Bool {
  any path: Path { is_path(edges, path.people) and path.joins(from, to) }
}

// The same, by way of people who all share a rank.
pub spec fn leads_within_rank(edges: [(Int, Int)], ranks: [u32], from: Int, to: Int) -> Bool {
  any path: Path {
    is_path(edges, path.people)
      and path.joins(from, to)
      and every person in path.people { ranks.get(person) == ranks.get(from) }
  }
}

// Returns a rank for each person. A parent's is lower than their child's, unless the parent also
// descends from that child.
pub fn ranks(person_count: Size, edges: [(Int, Int)]) -> List<u32> {
  claim result.size == person_count
  claim every (child, parent) in edges {
    if result[parent] >= result[child] { leads_within_rank(edges, result, parent, child) }
  }

  groups = graph_of(person_count, edges).strongly_connected_components()
  suspects = edges.filter(edge => groups.labels[edge.1] >= groups.labels[edge.0])

  // The graph library doesn't prove its groups, and a wrong one would cost an applicant a link.
  if not suspects.is_empty() {
    roots = List.filled_by(person_count, person => Int(groups.root_of(person)))
    if not are_in_loops(suspects, roots) { panic("the people of a group descend from each other") }
    prove every (child, parent) in suspects {
      leads_within_rank(edges, groups.labels, parent, child)
    } by {
      a_loop_keeps_its_rank(suspects, edges, groups.labels, child, parent)
    }
  }

  groups.labels
}

// Whether each edge's parent leads to a root, and that root to the edge's child.
fn are_in_loops(edges: [(Int, Int)], roots: [Int]) -> Bool {
  claim if result {
    every (child, parent) in edges { leads(edges, parent, child) }
  }

  if edges.any(edge => roots[edge.0] != roots[edge.1]) { return false }

  backward = edges.map(edge => (edge.1, edge.0))
  is_above_root = reached_from_roots(edges, roots)
  is_below_root = reached_from_roots(backward, roots)
  prove every (child, parent) in edges {
    if is_above_root[child] and is_below_root[parent] { leads(edges, parent, child) }
  } by {
    leads_back(backward, edges, roots[parent], parent)
    leads_on(edges, parent, roots[parent], child)
  }

  edges.all(edge => is_above_root[edge.0] and is_below_root[edge.1])
}

fn reached_from_roots(edges: [(Int, Int)], roots: [Int]) -> List<Bool> {
  proved require every (from, to) in edges {
    0 <= from < roots.size and 0 <= to < roots.size and roots[from] == roots[to]
  }

  claim result.size == roots.size
  claim every person, is_reached in result {
    if is_reached { leads(edges, roots[person], person) }
  }

  starts = roots.filter(root => roots[root] == root)
  parents = graph_of(roots.size, edges)
  reached = parents.reachable(starts)
  var is_reached = List.filled(roots.size, false)
  for at, person in reached {
    proof reached_from_its_root(edges, roots, parents, reached, at)
    is_reached[person] = true
  }

  is_reached
}

fn graph_of(person_count: Size, edges: [(Int, Int)]) -> graph.Graph {
  graph.Graph.from_edges(person_count, edges) else panic("a tree's links join its own people")
}
