// Sets aside the links that can't be true, before any line is looked for. Evidence never rescues a
// link that's impossible by itself, but where links conflict, the weaker yields.
//
// There are four checks, and each sees only the links that passed those before it: each person's
// own dates (`lifetimes`), each link by itself (`faults`), `loops`, and dates across `generations`.
part proofs/screening

import ./faults { Fault, is_possible, needs_other_links, own_fault }
import ./generations { Dating }
import ./lifetimes { Screened, are_exact }
import ./loops { Breaks, closes_loop, is_expendable }
import ./society { Society, is_rated, strength_of }
import ./tree { Link, Tree }

pub data Screening {
  people: List<Screened>,
  faults: List<Fault?>,  // for each link, or none if it can be used
  ranks: List<u32>,      // for each person, lower for a parent than for their child
  dating: Dating,        // how the dates were carried up the lines
}

pub fn screen(society: Society, tree: Tree) -> Screening {
  claim result.people.size == tree.people.size
  claim result.ranks_parents_lower(tree.links)

  // Among other things, someone is an approved ancestor only if the tree gives that ancestor's id.
  claim are_exact(result.people, society, tree)
  claim every at, person in result.people { person.knows_if_living(society, tree, at) }

  // Some two lives fit each usable link, and none fit a link that's blamed for its own dates.
  claim every at, link in tree.links {
    if not needs_other_links(result.faults[at], link) {
      (result.faults[at] is none) == is_possible(link, result.people, society, tree)
    }
  }

  // A link is blamed for a loop only if it's in one that has no weaker link.
  claim every at in 0..tree.links.size {
    if result.faults[at] == :own_ancestor {
      closes_loop(at, result.dating.strengths, result.people, society, tree)
    }
  }

  // Nor do a loop's dates cost a link anything, if the lines as strong as its own could all be
  // true.
  claim every at in 0..tree.links.size {
    if result.faults[at] is some(:clash_in_loop(_)) {
      is_expendable(at, result.dating.strengths, result.people, society, tree)
    }
  }

  claim result.dating.strengths.size == tree.links.size and every at, link in tree.links {
    is_rated(society, link.evidence, result.dating.strengths[at])
  }

  // Every other fault is a clash that the days call for, and no such clash is dropped.
  claim result.dating.is_exact(tree, society.date_limits) and result.follows_dating(tree)
  claim every at, link in tree.links {
    if result.dating.is_checked[at] { is_possible(link, result.people, society, tree) }
  }

  claim every history: generations.History {
    if history.fits(result.dating, tree, society.date_limits) {
      result.dating.spares(history.minimum, tree)
    }
  }

  limits = society.date_limits
  people = lifetimes.screen_people(society, tree)
  var faults = tree.links.map(link => own_fault(link, people, society, tree))
  strengths = tree.links.map(link => strength_of(society, link.evidence))
  Breaks { losses, ranks } = loops.break_loops(faults, strengths, people, society, tree)

  lives = people.map(person => person.life())
  is_checked = List.filled_by(faults.size, at => faults[at] is none and losses[at] is none)
  dating = generations.carry_up(tree, lives, is_checked, strengths, ranks, limits)
  for at in 0..faults.size {
    if losses[at] is some(loss) {
      faults[at] = loss.fault(at, dating, tree, limits)
    } else if dating.clashes[at] is some(clash) {
      faults[at] = :clash(clash)
    }
  }

  Screening { people, faults, ranks, dating }
}

// The person's spouse by this link, if it's a marriage that counts as current.
pub fn Screening.current_spouse(self, person: Size, link: Link) -> Size? {
  if link.bond is not :marriage(_, false) { return none }
  spouse = try link.other_than(person)
  if @people[spouse].is_living { spouse } else { none }
}
