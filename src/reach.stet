// How strongly the applicant's lines reach each person, before any loop is broken. A Dating can't
// say, since it needs a tree without loops, and rates only the lines that it keeps.
part proofs/reach

import ./generations { History }
import ./society { Strength }
import ./tree { Tree }

// The rating of the strongest line to somewhere, or `unreached`.
pub type Rating = Int
pub const unreached = -1

pub type Reach {
  pub readonly is_possible: List<Bool>,  // for each link, whether a line may follow it
  pub readonly strengths: List<Strength>,
  pub readonly ratings: List<Rating>,  // for each person
  links_to: List<List<Size>>,
}

pub fn Reach.of(tree: Tree, take is_possible: List<Bool>, take strengths: List<Strength>) -> Reach {
  proved require is_possible.size == tree.links.size, strengths.size == tree.links.size
  claim result.is_possible == old is_possible and result.strengths == old strengths
  claim result.is_exact(tree)

  ratings = rate_people(tree, is_possible, strengths)
  links_to = generations.links_by_destination(tree, is_possible)
  reach = Reach { is_possible, strengths, ratings, links_to }
  for at, link in tree.links {
    person = tree.destination(link) else continue
    if reach.is_possible[at] and reach.through(at, tree) > reach.ratings[person] {
      panic("everyone is rated by their strongest line")
    }
  }

  reach
}

// The strongest line that ends with the link.
pub fn Reach.through(self, at: Size, tree: Tree) -> Rating {
  min(@ratings[tree.near_end(tree.links[at])], Int(@strengths[at]))
}

// The strongest line that enters a loop at this person. `members` are the loop's links.
pub fn Reach.entering(self, person: Size, members: Set<Size>, tree: Tree) -> Rating {
  if person == tree.applicant { return @ratings[person] }
  @links_to[person].filter(at => not members.has(at)).map(at => @through(at, tree)).max()
    else unreached
}

// Follows the strongest lines first, so that each person's links are followed once.
fn rate_people(tree: Tree, is_possible: [Bool], strengths: [Strength]) -> List<Rating> {
  proved require is_possible.size == tree.links.size, strengths.size == tree.links.size
  claim result.size == tree.people.size and result[tree.applicant] == u32.max_value()
  claim are_attained(result, is_possible, strengths, tree)

  var links_from = List.filled(tree.people.size, List<Size>())
  for at, link in tree.links {
    invariant links_from.size == tree.people.size and every person, links in links_from {
      every each in links {
        each < at and is_possible[each] and tree.near_end(tree.links[each]) == person
      }
    }

    if is_possible[at] { links_from[tree.near_end(link)].push(at) }
  }

  var ratings = List<Rating>.filled(tree.people.size, unreached)
  ratings[tree.applicant] = u32.max_value()
  var waiting = Heap<(Rating, Size)>()
  waiting.push((ratings[tree.applicant], tree.applicant), (a, b) => a > b)
  while waiting.pop((a, b) => a > b) is some((rating, person)) {
    invariant are_attained(ratings, is_possible, strengths, tree)

    if rating != ratings[person] { continue }
    for at in links_from[person] {
      next = tree.destination(tree.links[at]) else continue
      through = min(rating, Int(strengths[at]))
      if through <= ratings[next] { continue }
      ratings[next] = through
      waiting.push((through, next), (a, b) => a > b)
    }
  }

  ratings
}
