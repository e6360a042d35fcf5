// What a link has to be for a loop to cost it, and why that costs no lines that could all be true.
part of loops

import ../reach { covers, has_birthday, is_followed }

// Whether each link that's lost has no fault of its own, and is lost for a true reason.
pub spec fn are_fair(
  losses: [Loss?],
  own_faults: [Fault?],
  strengths: [Strength],
  people: [Screened],
  society: Society,
  tree: Tree,
) -> Bool {
  losses.size == own_faults.size and every at, loss in losses {
    match loss {
      none => true
      some(:weakest) => own_faults[at] is none and closes_loop(at, strengths, people, society, tree)
      some(:blamed(_)) =>
        own_faults[at] is none and is_expendable(at, strengths, people, society, tree)
    }
  }
}

// Whether each parentage that's left puts the parent below the child.
pub spec fn Breaks.leaves_no_loop(self, own_faults: [Fault?], tree: Tree) -> Bool {
  @ranks.size == tree.people.size and every at, link in tree.links {
    if link.is_parentage() and own_faults.get(at) is some(none) and @losses.get(at) is some(none) {
      @ranks[link.to] < @ranks[link.from]
    }
  }
}

// Whether the link is a parentage whose parent is the child, or descends from the child by links
// that are no weaker.
pub spec fn closes_loop(
  at: Int,
  strengths: [Strength],
  people: [Screened],
  society: Society,
  tree: Tree,
) -> Bool {
  link = tree.links.get(at) else return false
  strength = strengths.get(at) else return false
  link.is_parentage()
    and (link.to == link.from or any path: ranking.Path {
      is_descent(path.people, strength, strengths, people, society, tree)
        and path.joins(link.to, link.from)
    })
}

// Whether the tree gives each person in `line` the next as a parent, with dates that allow it and
// at least the minimum strength.
pub spec fn is_descent(
  line: [Int],
  minimum: Int,
  strengths: [Strength],
  people: [Screened],
  society: Society,
  tree: Tree,
) -> Bool {
  line.size > 0 and every i in 1..line.size {
    is_possible_parent(line[i], line[i - 1], minimum, strengths, people, society, tree)
  }
}

pub spec fn is_possible_parent(
  parent: Int,
  child: Int,
  minimum: Int,
  strengths: [Strength],
  people: [Screened],
  society: Society,
  tree: Tree,
) -> Bool {
  any at, link in tree.links {
    link.is_parentage()
      and link.from == child
      and link.to == parent
      and at < strengths.size
      and strengths[at] >= minimum
      and is_possible(link, people, society, tree)
  }
}

proof fn the_weakest_closes_a_loop(
  at: Size,
  parentages: [Size],
  edges: [(Int, Int)],
  ranks: [u32],
  strengths: [Strength],
  people: [Screened],
  society: Society,
  tree: Tree,
) {
  require ranks.size == tree.people.size,
    strengths.size == tree.links.size,
    edges.size == parentages.size
  require every i, each in parentages {
    each < tree.links.size
      and tree.links[each].is_parentage()
      and is_possible(tree.links[each], people, society, tree)
      and edges[i].0 == tree.links[each].from
      and edges[i].1 == tree.links[each].to
  }

  require at < tree.links.size, tree.links[at].is_parentage()
  require ranking.leads_within_rank(edges, ranks, tree.links[at].to, tree.links[at].from)
  require every other in parentages {
    if ranks[tree.links[other].to] == ranks[tree.links[at].from]
        and ranks[tree.links[other].from] == ranks[tree.links[at].from] {
      strengths[other] >= strengths[at]
    }
  }

  claim closes_loop(at, strengths, people, society, tree)
}

// Whether the link is possible by itself, but the lines as strong as its own can't all be true.
pub spec fn is_expendable(
  at: Int,
  strengths: [Strength],
  people: [Screened],
  society: Society,
  tree: Tree,
) -> Bool {
  any reach: Reach {
    is_reach_of(reach, strengths, people, society, tree)
      and can_do_without(at, reach, people.map(person => person.life()), tree, society.date_limits)
  }
}

pub spec fn is_reach_of(
  reach: Reach,
  strengths: [Strength],
  people: [Screened],
  society: Society,
  tree: Tree,
) -> Bool {
  reach.strengths == strengths and every at, link in tree.links {
    reach.is_possible.get(at) == is_possible(link, people, society, tree)
  }
}

// Whether the history's birthdays fit the parentage, and the lives of its two people.
pub spec fn fits_parentage(history: History, link: Link, lives: [Life?], limits: Limits) -> Bool {
  :parentage(role, is_adoption) = link.bond else return false
  some(some(child)) = lives.get(link.from) else return false
  some(some(parent)) = lives.get(link.to) else return false
  some(some(child_born)) = history.births.get(link.from) else return false
  some(some(born)) = history.births.get(link.to) else return false
  child.birth.has(child_born)
    and parent.birth.has(born)
    and chronology.could_be_parent(born, parent.last_day, child_born, role, is_adoption, limits)
}

// Whether the history fits all the parentages of the lines that meet its minimum.
pub spec fn is_true_of(
  history: History,
  reach: Reach,
  lives: [Life?],
  tree: Tree,
  limits: Limits,
) -> Bool {
  covers(history, reach.is_possible, reach.strengths, tree) and every at, link in tree.links {
    if link.is_parentage() and is_followed(at, history, reach.is_possible, reach.strengths, tree) {
      fits_parentage(history, link, lives, limits)
    }
  }
}

// Whether lines can only all be true if they're stronger than any through this parentage.
pub spec fn can_do_without(
  at: Int,
  reach: Reach,
  lives: [Life?],
  tree: Tree,
  limits: Limits,
) -> Bool {
  link = tree.links.get(at) else return false
  reach.rates_every_line(tree)
    and reach.is_possible[at]
    and link.is_parentage()
    and every history: History {
      if is_true_of(history, reach, lives, tree, limits) {
        history.minimum > min(reach.ratings[link.from], Int(reach.strengths[at]))
      }
    }
}

// Whether the parent in each of the links is the child in the next.
spec fn is_run(run: [Size], tree: Tree) -> Bool {
  run.size > 0
    and every at in run { at < tree.links.size and tree.links[at].is_parentage() }
    and every i in 1..run.size { tree.links[run[i - 1]].to == tree.links[run[i]].from }
}

// The lines that are as strong as the strongest through a blamed link go round its whole loop, or
// else along its whole stretch. This is why they can't all be true.
proof fn a_strong_run_is_true(
  reach: Reach,
  lives: [Life?],
  run: [Size],
  history: History,
  i: Size,
  tree: Tree,
  limits: Limits,
) {
  require reach.is_whole(tree), is_true_of(history, reach, lives, tree, limits)
  require is_run(run, tree), i < run.size, has_birthday(history, tree.links[run[0]].from)
  require every at in run {
    reach.is_possible[at] and reach.strengths[at] >= history.minimum
  }

  claim fits_parentage(history, tree.links[run[i]], lives, limits)
  claim history.births.get(tree.links[run[0]].from) is some(some(first))
    and history.births.get(tree.links[run[i]].to) is some(some(last))
    and last < first
  decreases i

  if i > 0 {
    a_strong_run_is_true(reach, lives, run, history, i - 1, tree, limits)
  }
}
