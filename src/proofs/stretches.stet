// Why blaming a link costs no lines that could all be true: the lines that are as strong as the
// strongest through it go round its whole loop, or else along its whole stretch.
part of stretches

import ../reach { covers, has_birthday, is_followed }

// Whether the history's birthdays fit the parentage, and the lives of its two people.
pub spec fn fits_parentage(history: History, link: Link, lives: [Life?], limits: Limits) -> Bool {
  :parentage(role, is_adoption) = link.bond else return false
  some(some(child)) = lives.get(link.from) else return false
  some(some(parent)) = lives.get(link.to) else return false
  some(some(child_born)) = history.births.get(link.from) else return false
  some(some(born)) = history.births.get(link.to) else return false
  child.birth.has(child_born)
    and parent.birth.has(born)
    and chronology.could_be_parent(born, parent.last_day, child_born, role, is_adoption, limits)
}

// Whether the history fits all the parentages of the lines that meet its minimum.
pub spec fn is_true_of(
  history: History,
  reach: Reach,
  lives: [Life?],
  tree: Tree,
  limits: Limits,
) -> Bool {
  covers(history, reach.is_possible, reach.strengths, tree) and every at, link in tree.links {
    if link.is_parentage() and is_followed(at, history, reach.is_possible, reach.strengths, tree) {
      fits_parentage(history, link, lives, limits)
    }
  }
}

// Whether lines can only all be true if they're stronger than any through this parentage.
pub spec fn can_do_without(
  at: Int,
  reach: Reach,
  lives: [Life?],
  tree: Tree,
  limits: Limits,
) -> Bool {
  link = tree.links.get(at) else return false
  reach.rates_every_line(tree)
    and reach.is_possible[at]
    and link.is_parentage()
    and every history: History {
      if is_true_of(history, reach, lives, tree, limits) {
        history.minimum > min(reach.ratings[link.from], Int(reach.strengths[at]))
      }
    }
}

// Whether the parent in each of the links is the child in the next.
spec fn is_run(run: [Size], tree: Tree) -> Bool {
  run.size > 0
    and every at in run { at < tree.links.size and tree.links[at].is_parentage() }
    and every i in 1..run.size { tree.links[run[i - 1]].to == tree.links[run[i]].from }
}

proof fn a_strong_run_is_true(
  reach: Reach,
  lives: [Life?],
  run: [Size],
  history: History,
  i: Size,
  tree: Tree,
  limits: Limits,
) {
  require reach.is_whole(tree), is_true_of(history, reach, lives, tree, limits)
  require is_run(run, tree), i < run.size, has_birthday(history, tree.links[run[0]].from)
  require every at in run {
    reach.is_possible[at] and reach.strengths[at] >= history.minimum
  }

  claim fits_parentage(history, tree.links[run[i]], lives, limits)
  claim history.births.get(tree.links[run[0]].from) is some(some(first))
    and history.births.get(tree.links[run[i]].to) is some(some(last))
    and last < first
  decreases i

  if i > 0 {
    a_strong_run_is_true(reach, lives, run, history, i - 1, tree, limits)
  }
}
