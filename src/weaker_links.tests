// Takes links out of drawn families, and compares the lines that are usable with and without them.
// This says nothing of how a conflict is decided.
import random
import ./families { Family, random_conflicts }
import ./screening

fn Family.links(self) -> List<Int> { List.filled_by(@parentages.size + @marriages.size, at => at) }

// Which of `links` are on usable lines rated at least `rating`, in a tree that has only those
// links.
fn Family.on_strong_lines(self, links: [Int], rating: Int) -> List<Int> {
  tree = Family {
    ..self,
    parentages: links.filter_map(at => @parentages.get(at)),
    marriages: links.filter_map(at => @marriages.get(at - @parentages.size)),
  }.tree()

  faults = screening.screen(@society([]), tree).faults

  var reached = Set<Int>.of([0]), found = Set<Int>()
  for _ in @people {
    for at, link in tree.links {
      if faults[at] is not none or @strength(links[at]) < rating { continue }
      if link.is_parentage() and not reached.has(link.from) { continue }
      _ = reached.add(tree.destination(link) else continue)
      _ = found.add(links[at])
    }
  }

  found.keys().sorted()
}

test "a line is usable just if it would be with every weaker link taken out" (seed: u64) {
  var rng = random.new(seed)
  for _ in 0..20 {
    family = random_conflicts(edit rng)
    for rating in 1..10 {
      strong = family.links().filter(at => family.strength(at) >= rating)
      expect family.on_strong_lines(family.links(), rating)
        == family.on_strong_lines(strong, rating)
    }
  }
}

test "adding a link never costs a line that's stronger than that link" (seed: u64) {
  var rng = random.new(seed)
  for _ in 0..20 {
    family = random_conflicts(edit rng)
    for added in family.links() {
      rating = family.strength(added) + 1
      expect family.on_strong_lines(family.links(), rating)
        == family.on_strong_lines(family.links().filter(at => at != added), rating)
    }
  }
}
