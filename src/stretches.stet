// Finds the link that the dates blame for a loop of ancestry. A *stretch* is a run of a loop's
// links, youngest first, that has nobody twice. If no days fit one, its oldest link is to blame.
part proofs/stretches

import ./chronology { Life, Limits }
import ./dates { Span }
import ./generations { Birth, Clash, History }
import ./society { Strength }
import ./tree { Link, Tree }

// The rating of the strongest line to somewhere, or `unreached`.
type Rating = Int
const unreached = -1

// The applicant's lines before any loop is broken, by the links that are possible each by itself.
pub type Reach {
  pub readonly lives: List<Life?>,
  pub readonly is_possible: List<Bool>,
  pub readonly strengths: List<Strength>,
  pub readonly ratings: List<Rating>,  // for each person
  links_to: List<List<Size>>,
}

pub fn Reach.of(
  tree: Tree,
  take lives: List<Life?>,
  take is_possible: List<Bool>,
  take strengths: List<Strength>,
) -> Reach {
  proved require generations.have_lives(tree, lives, is_possible), strengths.size == tree.links.size
  claim result.lives == old lives
    and result.is_possible == old is_possible
    and result.strengths == old strengths
  claim result.is_exact(tree)

  ratings = rate_people(tree, is_possible, strengths)
  links_to = generations.links_by_destination(tree, is_possible)
  reach = Reach { lives, is_possible, strengths, ratings, links_to }
  for at, link in tree.links {
    person = tree.destination(link) else continue
    if reach.is_possible[at] and reach.through(at, tree) > reach.ratings[person] {
      panic("everyone is rated by their strongest line")
    }
  }

  reach
}

pub data Blame { link: Size, clash: Clash }

// `links` are those of one loop, in any order. Only the first impossible stretch is considered, on
// the way round from where the strongest line enters.
pub fn Reach.blame(self, links: [Size], tree: Tree, limits: Limits) -> Blame? {
  proved require @is_exact(tree)
  claim if result is some(found) { @can_do_without(found.link, tree, limits) }

  if links.count(at => @is_dated(tree.links[at].from, tree)) < 2 { return none }

  members = Set.of(links)
  entry = try links
    .map(at => tree.links[at].from)
    .min_by(person => (-@entering(person, members, tree), tree.people[person].id[..]))
  if @ratings[entry] == unreached { return none }

  round = in_order_from(entry, links, tree)
  (stretch, clash) = try @first_impossible_stretch(round, tree, limits)
  oldest = stretch[stretch.size - 1]

  // A line that joins the stretch partway may be sound, so a weaker link mustn't cost it anything.
  weakest = try links.map(at => @strengths[at]).min()
  if @joining(stretch, members, tree) > weakest { return none }

  @check_blame(oldest, if @through(oldest, tree) > weakest { stretch } else { round }, tree, limits)
  Blame { link: oldest, clash }
}

// Stops the program unless `run` can't be true, and is on a line as strong as any through `blamed`.
fn Reach.check_blame(self, blamed: Size, run: [Size], tree: Tree, limits: Limits) {
  proved require @is_exact(tree)
  claim @can_do_without(blamed, tree, limits)

  rating = @through(blamed, tree)
  start = tree.links[run[0]].from
  is_strong = unreached < rating <= @ratings[start]
    and run.all(at => @is_possible[at] and @strengths[at] >= rating)
  is_impossible = end_of(run, tree) == start or @follow(run, tree, limits) is not none
  if not (run.has(blamed) and is_strong and is_impossible) {
    panic("a link is blamed only by lines that are as strong as its own")
  }

  prove every history: History {
    if @is_true_of(history, tree, limits) { history.minimum > rating }
  } by {
    if history.minimum <= rating {
      prove every i, at in run { fits_parentage(history, tree.links[at], @lives, limits) } by {
        a_strong_run_is_true(self, run, history, i, tree, limits)
      }

      a_strong_run_is_true(self, run, history, run.size - 1, tree, limits)
    }
  }
}

fn end_of(run: [Size], tree: Tree) -> Size {
  claim is_run(run, tree) and result == tree.links[run[run.size - 1]].to

  var person = tree.links[run[0]].from
  for done, at in run {
    invariant done == 0 or (is_run(run[..done], tree) and person == tree.links[run[done - 1]].to)

    link = tree.links[at]
    if not link.is_parentage() or link.from != person { panic("a run of parentages is unbroken") }
    person = link.to
  }

  person
}

// Whether more is known of the person's birth than that it wasn't after the application.
fn Reach.is_dated(self, person: Size, tree: Tree) -> Bool {
  @life_of(person).birth != Span { last: dates.day_of(tree.applied) }
}

// The strongest line that enters a loop at this person. `members` are the loop's links.
fn Reach.entering(self, person: Size, members: Set<Size>, tree: Tree) -> Rating {
  if person == tree.applicant { return @ratings[person] }
  @links_to[person].filter(at => not members.has(at)).map(at => @through(at, tree)).max()
    else unreached
}

// The strongest line that enters the loop inside the stretch, and follows the rest of it.
fn Reach.joining(self, stretch: [Size], members: Set<Size>, tree: Tree) -> Rating {
  var rating = unreached
  for at in stretch[1..] {
    rating = min(max(rating, @entering(tree.links[at].from, members, tree)), Int(@strengths[at]))
  }

  rating
}

// The strongest line that ends with the link.
fn Reach.through(self, at: Size, tree: Tree) -> Rating {
  min(@ratings[tree.source(tree.links[at])], Int(@strengths[at]))
}

fn in_order_from(entry: Size, links: [Size], tree: Tree) -> List<Size> {
  by_child = Map.of(links, at => (tree.links[at].from, at))
  var round = List<Size>(), person = entry
  for _ in links {
    at = by_child.get(person) else panic("everyone in a loop has a parent there")
    round.push(at)
    person = tree.links[at].to
  }

  round
}

// The impossible stretch that ends first, and the shortest if there are several. It may go on past
// the end of `round` to its start.
fn Reach.first_impossible_stretch(
  self,
  round: [Size],
  tree: Tree,
  limits: Limits,
) -> (List<Size>, Clash)? {
  twice = round + round
  var start: Size = 0
  loop {
    (count, clash) = try @follow(twice[start..], tree, limits)
    if count >= round.size {
      // Someone was passed twice, and may only clash with their own dates.
      start += count - round.size + 1
      continue
    }

    longest = twice[start..start + count]
    impossible = List<Size>
      .filled_by(count, skipped => skipped)
      .partition_point(skipped => @follow(longest[skipped..], tree, limits) is not none)
    return (copy longest[impossible - 1..], clash)
  }
}

// Carries dates up a run of parentages. If they clash, it says how many links that took.
fn Reach.follow(self, run: [Size], tree: Tree, limits: Limits) -> (Size, Clash)? {
  claim every history: History {
    if is_run(run, tree)
        and every at in run { fits_parentage(history, tree.links[at], @lives, limits) } {
      result is none
    }
  }

  var birth = Birth { days: @life_of(tree.links[run[0]].from).birth }
  for done, at in run {
    invariant every history: History {
      if done < run.size
          and is_run(run, tree)
          and every each in run { fits_parentage(history, tree.links[each], @lives, limits) } {
        history.is_in(birth.days, tree.links[run[done]].from)
      }
    }

    :parentage(role, is_adoption) = tree.links[at].bond else panic("a loop has only parentages")
    life = @life_of(tree.links[at].to)
    carried = birth.of_parent(at, life, role, is_adoption, limits) catch clash {
      return (done + 1, clash)
    }

    birth = Birth { days: life.birth }.within(carried)
  }

  none
}

fn Reach.life_of(self, person: Size) -> Life {
  @lives[person] else panic("everyone in a loop has a possible life")
}

// Follows the strongest lines first, so that each person's links are followed once.
fn rate_people(tree: Tree, is_possible: [Bool], strengths: [Strength]) -> List<Rating> {
  proved require is_possible.size == tree.links.size, strengths.size == tree.links.size
  claim result.size == tree.people.size and result[tree.applicant] == u32.max_value()
  claim are_attained(result, is_possible, strengths, tree)

  var links_from = List.filled(tree.people.size, List<Size>())
  for at, link in tree.links {
    invariant links_from.size == tree.people.size and every person, links in links_from {
      every each in links {
        each < at and is_possible[each] and tree.source(tree.links[each]) == person
      }
    }

    if is_possible[at] { links_from[tree.source(link)].push(at) }
  }

  var ratings = List<Rating>.filled(tree.people.size, unreached)
  ratings[tree.applicant] = u32.max_value()
  var waiting = Heap<(Rating, Size)>()
  waiting.push((ratings[tree.applicant], tree.applicant), (a, b) => a > b)
  while waiting.pop((a, b) => a > b) is some((rating, person)) {
    invariant are_attained(ratings, is_possible, strengths, tree)

    if rating != ratings[person] { continue }
    for at in links_from[person] {
      next = tree.destination(tree.links[at]) else continue
      through = min(rating, Int(strengths[at]))
      if through <= ratings[next] { continue }
      ratings[next] = through
      waiting.push((through, next), (a, b) => a > b)
    }
  }

  ratings
}
