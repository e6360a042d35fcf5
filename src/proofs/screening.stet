// What `screen` claims of its answer, and why nobody is then their own ancestor.
part of screening

// Whether the dating began from these people and faults, and its clashes are the only faults since.
pub spec fn Screening.follows_dating(self, tree: Tree) -> Bool {
  generations.are_ready(tree, @dating.lives, @dating.is_checked, @ranks)
    and @people.size == @dating.lives.size
    and every at, person in @people { @dating.lives[at] == person.life() }
    and @faults.size == @dating.is_checked.size
    and @faults.size == @dating.clashes.size
    and every at, fault in @faults {
      match fault {
        none => @dating.is_checked[at] and @dating.clashes[at] is none
        some(:clash(clash)) => @dating.clashes[at] == clash
        else => not @dating.is_checked[at]
      }
    }
}

pub spec fn Screening.ranks_parents_lower(self, links: [Link]) -> Bool {
  @faults.size == links.size and every at, link in links {
    if link.is_parentage() and @faults[at] is none {
      link.from < @ranks.size and link.to < @ranks.size and @ranks[link.to] < @ranks[link.from]
    }
  }
}

// Whether `chain` lists usable parentages, each of whose parents is the child in the next.
pub spec fn Screening.is_ancestry(self, links: [Link], chain: [Size]) -> Bool {
  every at in chain {
    at < links.size and at < @faults.size and links[at].is_parentage() and @faults[at] is none
  } and every i in 1..chain.size { links[chain[i - 1]].to == links[chain[i]].from }
}

pub proof fn nobody_is_their_own_ancestor(society: Society, tree: Tree, chain: [Size]) {
  require chain.size > 0, screen(society, tree).is_ancestry(tree.links, chain)
  claim tree.links[chain[0]].from != tree.links[chain[chain.size - 1]].to

  ranks = screen(society, tree).ranks
  prove every i in 0..chain.size {
    ranks[tree.links[chain[i]].to] < ranks[tree.links[chain[0]].from]
  }
}
