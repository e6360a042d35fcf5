// Sets aside the links that can't be true, before any line is looked for. Evidence never rescues a
// link that's impossible by itself, but where links conflict, the weaker yields.
part proofs/screening

import ./faults { Fault, are_own_faults, is_possible, needs_other_links, own_fault }
import ./generations { Dating }
import ./lifetimes { Screened, are_exact }
import ./ranking
import ./reach { Reach }
import ./society { Society, Strength, is_rated, strength_of }
import ./stretches
import ./tree { Link, Tree }

pub data Screening {
  people: List<Screened>,
  faults: List<Fault?>,  // for each link, or none if it can be used
  ranks: List<u32>,      // for each person, lower for a parent than for their child
  dating: Dating,        // how the dates were carried up the lines
}

pub fn screen(society: Society, tree: Tree) -> Screening {
  claim result.people.size == tree.people.size
  claim result.ranks_parents_lower(tree.links)

  // Someone is an approved ancestor only if the tree gives that ancestor's id for them.
  claim every at, person in result.people {
    if person.approval is :confirmed(entry) {
      entry < society.approved_ancestors.size
        and tree.people[at].approved_as == society.approved_ancestors[entry].id
    }
  }

  claim are_exact(result.people, society, tree)
  claim every at, person in result.people { person.knows_if_living(society, tree, at) }

  // Some two lives fit each usable link, and none fit a link that's blamed for its own dates.
  claim every at, link in tree.links {
    if not needs_other_links(result.faults[at], link) {
      (result.faults[at] is none) == is_possible(link, result.people, society, tree)
    }
  }

  // A link is blamed for a loop only if it's in one that has no weaker link.
  claim every at in 0..tree.links.size {
    if result.faults[at] == :own_ancestor {
      closes_loop(at, result.dating.strengths, result.people, society, tree)
    }
  }

  // Nor do a loop's dates cost a link anything, if the lines as strong as its own could all be
  // true.
  claim every at in 0..tree.links.size {
    if result.faults[at] is some(:clash_in_loop(_)) {
      is_expendable(at, result.dating.strengths, result.people, society, tree)
    }
  }

  claim result.dating.strengths.size == tree.links.size and every at, link in tree.links {
    is_rated(society, link.evidence, result.dating.strengths[at])
  }

  // Every other fault is a clash that the days call for, and no such clash is dropped.
  claim result.dating.is_exact(tree, society.date_limits) and result.follows_dating(tree)
  claim every at, link in tree.links {
    if result.dating.is_checked[at] { is_possible(link, result.people, society, tree) }
  }

  claim every history: generations.History {
    if history.fits(result.dating, tree, society.date_limits) {
      result.dating.spares(history.minimum, tree)
    }
  }

  people = lifetimes.screen_people(society, tree)
  var faults = tree.links.map(link => own_fault(link, people, society, tree))
  strengths = tree.links.map(link => strength_of(society, link.evidence))
  ranks = break_loops(edit faults, strengths, people, society, tree)

  lives = people.map(person => person.life())
  is_checked = faults.map(fault => fault is none)
  dating = generations.carry_up(tree, lives, is_checked, strengths, ranks, society.date_limits)
  for at, found in dating.clashes {
    if found is some(clash) {
      faults[at] = :clash(clash)
    } else if faults[at] is some(:clash_in_loop(own)) {
      // Without the loop, it would be counted back along the whole line and not just the stretch.
      faults[at] = :clash_in_loop(dating.clash_beyond(at, tree, society.date_limits) else own)
    }
  }

  Screening { people, faults, ranks, dating }
}

// The person's spouse by this link, if it's a marriage that counts as current.
pub fn Screening.current_spouse(self, person: Size, link: Link) -> Size? {
  if link.bond is not :marriage(_, false) { return none }
  spouse = try link.other_than(person)
  if @people[spouse].is_living { spouse } else { none }
}

pub spec fn is_possible_parent(
  parent: Int,
  child: Int,
  minimum: Int,
  strengths: [Strength],
  people: [Screened],
  society: Society,
  tree: Tree,
) -> Bool {
  any at, link in tree.links {
    link.is_parentage()
      and link.from == child
      and link.to == parent
      and at < strengths.size
      and strengths[at] >= minimum
      and is_possible(link, people, society, tree)
  }
}

// Whether the tree gives each person in `line` the next as a parent, with dates that allow it and
// at least the minimum strength.
pub spec fn is_descent(
  line: [Int],
  minimum: Int,
  strengths: [Strength],
  people: [Screened],
  society: Society,
  tree: Tree,
) -> Bool {
  line.size > 0 and every i in 1..line.size {
    is_possible_parent(line[i], line[i - 1], minimum, strengths, people, society, tree)
  }
}

// Whether the link is a parentage whose parent is the child, or descends from the child by links
// that are no weaker.
pub spec fn closes_loop(
  at: Int,
  strengths: [Strength],
  people: [Screened],
  society: Society,
  tree: Tree,
) -> Bool {
  link = tree.links.get(at) else return false
  strength = strengths.get(at) else return false
  link.is_parentage()
    and (link.to == link.from or any path: ranking.Path {
      is_descent(path.people, strength, strengths, people, society, tree)
        and path.joins(link.to, link.from)
    })
}

// Whether the link is possible by itself, but the lines as strong as its own can't all be true.
pub spec fn is_expendable(
  at: Int,
  strengths: [Strength],
  people: [Screened],
  society: Society,
  tree: Tree,
) -> Bool {
  any reach: Reach {
    is_reach_of(reach, strengths, people, society, tree)
      and stretches.can_do_without(
        at,
        reach,
        people.map(person => person.life()),
        tree,
        society.date_limits,
      )
  }
}

pub spec fn is_reach_of(
  reach: Reach,
  strengths: [Strength],
  people: [Screened],
  society: Society,
  tree: Tree,
) -> Bool {
  reach.strengths == strengths and every at, link in tree.links {
    reach.is_possible.get(at) == is_possible(link, people, society, tree)
  }
}

// Whether the dating began from these people and faults, and its clashes are the only faults since.
pub spec fn Screening.follows_dating(self, tree: Tree) -> Bool {
  generations.are_ready(tree, @dating.lives, @dating.is_checked, @ranks)
    and @people.size == @dating.lives.size
    and every at, person in @people { @dating.lives[at] == person.life() }
    and @faults.size == @dating.is_checked.size
    and @faults.size == @dating.clashes.size
    and every at, fault in @faults {
      match fault {
        none => @dating.is_checked[at] and @dating.clashes[at] is none
        some(:clash(clash)) => @dating.clashes[at] == clash
        else => not @dating.is_checked[at]
      }
    }
}

pub spec fn Screening.ranks_parents_lower(self, links: [Link]) -> Bool {
  @faults.size == links.size and every at, link in links {
    if link.is_parentage() and @faults[at] is none {
      link.from < @ranks.size and link.to < @ranks.size and @ranks[link.to] < @ranks[link.from]
    }
  }
}

// Whether `chain` lists usable parentages, each of whose parents is the child in the next.
pub spec fn Screening.is_ancestry(self, links: [Link], chain: [Size]) -> Bool {
  every at in chain {
    at < links.size and at < @faults.size and links[at].is_parentage() and @faults[at] is none
  } and every i in 1..chain.size { links[chain[i - 1]].to == links[chain[i]].from }
}

pub proof fn nobody_is_their_own_ancestor(society: Society, tree: Tree, chain: [Size]) {
  require chain.size > 0, screen(society, tree).is_ancestry(tree.links, chain)
  claim tree.links[chain[0]].from != tree.links[chain[chain.size - 1]].to

  ranks = screen(society, tree).ranks
  prove every i in 0..chain.size {
    ranks[tree.links[chain[i]].to] < ranks[tree.links[chain[0]].from]
  }
}

// Sets aside the link that the dates blame for each loop, or else its weakest. Returns ranks that
// put each parent below their child by the rest.
fn break_loops(
  edit faults: List<Fault?>,
  strengths: [Strength],
  people: [Screened],
  society: Society,
  tree: Tree,
) -> List<u32> {
  proved require are_exact(people, society, tree), strengths.size == tree.links.size
  proved require are_own_faults(faults, people, society, tree)
  claim adds_only_loops(faults, old faults, strengths, people, society, tree)
  claim result.size == tree.people.size and every at, link in tree.links {
    if link.is_parentage() and faults[at] is none { result[link.to] < result[link.from] }
  }

  var by_strength = faults
  found = set_aside_weakest(edit by_strength, strengths, people, society, tree)
  if not set_aside_blamed(edit faults, found.lone_loops, strengths, people, society, tree) {
    faults = by_strength
    return found.ranks
  }

  set_aside_weakest(edit faults, strengths, people, society, tree).ranks
}

// Returns whether the dates blame any link for these loops.
fn set_aside_blamed(
  edit faults: List<Fault?>,
  lone_loops: [List<Size>],
  strengths: [Strength],
  people: [Screened],
  society: Society,
  tree: Tree,
) -> Bool {
  proved require are_exact(people, society, tree), strengths.size == tree.links.size
  proved require are_own_faults(faults, people, society, tree)
  claim adds_only_loops(faults, old faults, strengths, people, society, tree)

  if lone_loops.is_empty() { return false }

  lives = people.map(person => person.life())
  reach = Reach.of(tree, faults.map(fault => fault is none), strengths)
  var is_any_blamed = false
  for links in lone_loops {
    blame = stretches.blame(links, reach, lives, tree, society.date_limits) else continue
    faults[blame.link] = :clash_in_loop(blame.clash)
    is_any_blamed = true
  }

  is_any_blamed
}

// A loop is *lone* if any other that shares a person with it has a link weaker than all of its own.
type Loops { ranks: List<u32>, lone_loops: List<List<Size>> }

// Sets aside the weakest links of each loop of the links that have no fault.
fn set_aside_weakest(
  edit faults: List<Fault?>,
  strengths: [Strength],
  people: [Screened],
  society: Society,
  tree: Tree,
) -> Loops {
  proved require faults.size == tree.links.size, strengths.size == tree.links.size
  proved require every at, link in tree.links {
    if faults[at] is none { is_possible(link, people, society, tree) }
  }

  claim adds_only_loops(faults, old faults, strengths, people, society, tree)
  claim result.ranks.size == tree.people.size and every at, link in tree.links {
    if link.is_parentage() and faults[at] is none {
      result.ranks[link.to] < result.ranks[link.from]
    }
  }

  var lone_loops = List<List<Size>>()
  loop {
    parentages = List<Size>
      .filled_by(tree.links.size, at => at)
      .filter(at => tree.links[at].is_parentage() and faults[at] is none)
    edges = parentages.map(at => (Int(tree.links[at].from), Int(tree.links[at].to)))
    ranks = ranking.ranks(tree.people.size, edges)
    in_loops = parentages.filter(at => ranks[tree.links[at].to] >= ranks[tree.links[at].from])
    if in_loops.is_empty() { return Loops { ranks, lone_loops } }
    lone_loops += alone_in_their_rank(in_loops, ranks, tree)

    // Loops that touch share a rank. Those that outlast its weakest links are found next time.
    weakest = weakest_of_each_rank(in_loops, ranks, strengths, tree)
    prove every at in weakest { closes_loop(at, strengths, people, society, tree) } by {
      the_weakest_closes_a_loop(at, parentages, edges, ranks, strengths, people, society, tree)
    }

    for at in weakest { faults[at] = :own_ancestor }
  }
}

// The links of each rank in which nobody has two of them as a child, so that they make one loop.
fn alone_in_their_rank(links: [Size], ranks: [u32], tree: Tree) -> List<List<Size>> {
  var has_parent = List.filled(ranks.size, false), is_tangled = List.filled(ranks.size, false)
  for at in links {
    child = tree.links[at].from
    if has_parent[child] { is_tangled[ranks[child]] = true }
    has_parent[child] = true
  }

  links
    .filter(at => not is_tangled[ranks[tree.links[at].from]])
    .group_by(at => ranks[tree.links[at].from])
    .values()
}

// Those of `links` that are no stronger than any other whose child has the same rank.
fn weakest_of_each_rank(
  links: [Size],
  ranks: [u32],
  strengths: [Strength],
  tree: Tree,
) -> List<Size> {
  proved require ranks.size == tree.people.size, strengths.size == tree.links.size
  proved require every at in links { at < tree.links.size }
  claim every at in result {
    links.has(at) and every other in links {
      if ranks[tree.links[other].from] == ranks[tree.links[at].from] {
        strengths[other] >= strengths[at]
      }
    }
  }

  var least = Map<u32, Strength>()
  for done, at in links {
    invariant every other in links[..done] {
      least.get(ranks[tree.links[other].from]) is some(strength) and strength <= strengths[other]
    }

    rank = ranks[tree.links[at].from]
    least[rank] = min(least.get(rank) else strengths[at], strengths[at])
  }

  links.filter(at => least.get(ranks[tree.links[at].from]) == strengths[at])
}
