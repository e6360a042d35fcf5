// What it means for everyone to be rated by their strongest line, for the claims.
part of reach

pub spec fn Reach.is_whole(self, tree: Tree) -> Bool {
  @is_possible.size == tree.links.size
    and @strengths.size == tree.links.size
    and @ratings.size == tree.people.size
}

pub spec fn has_birthday(history: History, person: Int) -> Bool {
  history.births.get(person) is some(some(_))
}

// Whether the history has everyone on the lines that meet its minimum.
pub spec fn covers(
  history: History,
  is_possible: [Bool],
  strengths: [Strength],
  tree: Tree,
) -> Bool {
  has_birthday(history, tree.applicant) and every at, link in tree.links {
    if is_followed(at, history, is_possible, strengths, tree)
        and tree.destination(link) is some(person) {
      has_birthday(history, person)
    }
  }
}

pub spec fn is_followed(
  at: Int,
  history: History,
  is_possible: [Bool],
  strengths: [Strength],
  tree: Tree,
) -> Bool {
  is_possible.get(at) == true
    and strengths.get(at) is some(strength)
    and strength >= history.minimum
    and tree.links.get(at) is some(link)
    and has_birthday(history, tree.near_end(link))
}

// Whether each person has a line that's as strong as their rating.
spec fn are_attained(
  ratings: [Int],
  is_possible: [Bool],
  strengths: [Strength],
  tree: Tree,
) -> Bool {
  every history: History {
    if covers(history, is_possible, strengths, tree) {
      every person, rating in ratings {
        if rating >= max(history.minimum, 0) { has_birthday(history, person) }
      }
    }
  }
}

// Whether nobody has a line that's stronger than their rating.
pub spec fn Reach.rates_every_line(self, tree: Tree) -> Bool {
  @is_whole(tree) and @ratings[tree.applicant] == u32.max_value() and every at, link in tree.links {
    if @is_possible[at] and tree.destination(link) is some(person) {
      @ratings[person] >= min(@ratings[tree.near_end(link)], Int(@strengths[at]))
    }
  }
}

pub spec fn Reach.is_exact(self, tree: Tree) -> Bool {
  @rates_every_line(tree) and are_attained(@ratings, @is_possible, @strengths, tree)
}
