// Why blaming a link costs no lines that could all be true: the lines that are as strong as the
// strongest through it go round its whole loop, or else along its whole stretch.
part of stretches

spec fn Reach.is_whole(self, tree: Tree) -> Bool {
  generations.have_lives(tree, @lives, @is_possible)
    and @strengths.size == tree.links.size
    and @ratings.size == tree.people.size
}

// Whether the history's birthdays fit the parentage, and the lives of its two people.
pub spec fn fits_parentage(history: History, link: Link, lives: [Life?], limits: Limits) -> Bool {
  :parentage(role, is_adoption) = link.bond else return false
  some(some(child)) = lives.get(link.from) else return false
  some(some(parent)) = lives.get(link.to) else return false
  some(some(child_born)) = history.births.get(link.from) else return false
  some(some(born)) = history.births.get(link.to) else return false
  child.birth.has(child_born)
    and parent.birth.has(born)
    and chronology.could_be_parent(born, parent.last_day, child_born, role, is_adoption, limits)
}

pub spec fn has_birthday(history: History, person: Int) -> Bool {
  history.births.get(person) is some(some(_))
}

// Whether the history has everyone on the lines that meet its minimum.
pub spec fn covers(
  history: History,
  is_possible: [Bool],
  strengths: [Strength],
  tree: Tree,
) -> Bool {
  has_birthday(history, tree.applicant) and every at, link in tree.links {
    if is_followed(at, history, is_possible, strengths, tree)
        and tree.destination(link) is some(person) {
      has_birthday(history, person)
    }
  }
}

pub spec fn is_followed(
  at: Int,
  history: History,
  is_possible: [Bool],
  strengths: [Strength],
  tree: Tree,
) -> Bool {
  is_possible.get(at) == true
    and strengths.get(at) is some(strength)
    and strength >= history.minimum
    and tree.links.get(at) is some(link)
    and has_birthday(history, tree.source(link))
}

// Whether the history fits all the parentages of the lines that meet its minimum.
pub spec fn Reach.is_true_of(self, history: History, tree: Tree, limits: Limits) -> Bool {
  covers(history, @is_possible, @strengths, tree) and every at, link in tree.links {
    if link.is_parentage() and is_followed(at, history, @is_possible, @strengths, tree) {
      fits_parentage(history, link, @lives, limits)
    }
  }
}

// Whether each person has a line that's as strong as their rating.
spec fn are_attained(
  ratings: [Int],
  is_possible: [Bool],
  strengths: [Strength],
  tree: Tree,
) -> Bool {
  every history: History {
    if covers(history, is_possible, strengths, tree) {
      every person, rating in ratings {
        if rating >= max(history.minimum, 0) { has_birthday(history, person) }
      }
    }
  }
}

// Whether nobody has a line that's stronger than their rating.
pub spec fn Reach.rates_every_line(self, tree: Tree) -> Bool {
  @is_whole(tree) and @ratings[tree.applicant] == u32.max_value() and every at, link in tree.links {
    if @is_possible[at] and tree.destination(link) is some(person) {
      @ratings[person] >= min(@ratings[tree.source(link)], Int(@strengths[at]))
    }
  }
}

pub spec fn Reach.is_exact(self, tree: Tree) -> Bool {
  @rates_every_line(tree) and are_attained(@ratings, @is_possible, @strengths, tree)
}

// Whether lines can only all be true if they're stronger than any through this parentage.
pub spec fn Reach.can_do_without(self, at: Int, tree: Tree, limits: Limits) -> Bool {
  link = tree.links.get(at) else return false
  @rates_every_line(tree) and @is_possible[at] and link.is_parentage() and every history: History {
    if @is_true_of(history, tree, limits) {
      history.minimum > min(@ratings[link.from], Int(@strengths[at]))
    }
  }
}

// Whether the parent in each of the links is the child in the next.
spec fn is_run(run: [Size], tree: Tree) -> Bool {
  run.size > 0
    and every at in run { at < tree.links.size and tree.links[at].is_parentage() }
    and every i in 1..run.size { tree.links[run[i - 1]].to == tree.links[run[i]].from }
}

proof fn a_strong_run_is_true(
  reach: Reach,
  run: [Size],
  history: History,
  i: Size,
  tree: Tree,
  limits: Limits,
) {
  require reach.is_whole(tree), reach.is_true_of(history, tree, limits)
  require is_run(run, tree), i < run.size, has_birthday(history, tree.links[run[0]].from)
  require every at in run {
    reach.is_possible[at] and reach.strengths[at] >= history.minimum
  }

  claim fits_parentage(history, tree.links[run[i]], reach.lives, limits)
  claim history.births.get(tree.links[run[0]].from) is some(some(first))
    and history.births.get(tree.links[run[i]].to) is some(some(last))
    and last < first
  decreases i

  if i > 0 {
    a_strong_run_is_true(reach, run, history, i - 1, tree, limits)
  }
}
