// Finds the link that the dates blame for a loop of ancestry. A *stretch* is a run of a loop's
// links, youngest first, that has nobody twice. If no days fit one, its oldest link is to blame.
import ./chronology { Life, Limits }
import ./dates { Span }
import ./generations { Birth, Clash }
import ./society { Strength }
import ./tree { Tree }

// The rating of the strongest line to somewhere, or `unreached`.
type Rating = Int
const unreached = -1

// The applicant's lines before any loop is broken, by the links that are possible each by itself.
pub type Reach {
  pub readonly lives: List<Life?>,
  pub readonly is_possible: List<Bool>,
  pub readonly strengths: List<Strength>,
  pub readonly ratings: List<Rating>,  // for each person
  links_to: List<List<Size>>,
}

pub fn Reach.of(
  tree: Tree,
  take lives: List<Life?>,
  take is_possible: List<Bool>,
  take strengths: List<Strength>,
) -> Reach {
  ratings = rate_people(tree, is_possible, strengths)
  links_to = generations.links_by_destination(tree, is_possible)
  Reach { lives, is_possible, strengths, ratings, links_to }
}

pub data Blame { link: Size, clash: Clash }

// `links` are those of one loop, in any order. Only the first impossible stretch is considered, on
// the way round from where the strongest line enters.
pub fn Reach.blame(self, links: [Size], tree: Tree, limits: Limits) -> Blame? {
  if links.count(at => @is_dated(tree.links[at].from, tree)) < 2 { return none }

  members = Set.of(links)
  entry = try links
    .map(at => tree.links[at].from)
    .min_by(person => (-@entering(person, members, tree), tree.people[person].id[..]))
  if @ratings[entry] == unreached { return none }

  round = in_order_from(entry, links, tree)
  (stretch, clash) = try @first_impossible_stretch(round, tree, limits)
  oldest = stretch[stretch.size - 1]

  // A line that joins the stretch partway may be sound, so a weaker link mustn't cost it anything.
  weakest = try links.map(at => @strengths[at]).min()
  if @joining(stretch, members, tree) > weakest { return none }

  Blame { link: oldest, clash }
}

// Whether more is known of the person's birth than that it wasn't after the application.
fn Reach.is_dated(self, person: Size, tree: Tree) -> Bool {
  @life_of(person).birth != Span { last: dates.day_of(tree.applied) }
}

// The strongest line that enters a loop at this person. `members` are the loop's links.
fn Reach.entering(self, person: Size, members: Set<Size>, tree: Tree) -> Rating {
  if person == tree.applicant { return @ratings[person] }
  @links_to[person].filter(at => not members.has(at)).map(at => @through(at, tree)).max()
    else unreached
}

// The strongest line that enters the loop inside the stretch, and follows the rest of it.
fn Reach.joining(self, stretch: [Size], members: Set<Size>, tree: Tree) -> Rating {
  var rating = unreached
  for at in stretch[1..] {
    rating = min(max(rating, @entering(tree.links[at].from, members, tree)), Int(@strengths[at]))
  }

  rating
}

// The strongest line that ends with the link.
fn Reach.through(self, at: Size, tree: Tree) -> Rating {
  min(@ratings[tree.source(tree.links[at])], Int(@strengths[at]))
}

fn in_order_from(entry: Size, links: [Size], tree: Tree) -> List<Size> {
  by_child = Map.of(links, at => (tree.links[at].from, at))
  var round = List<Size>(), person = entry
  for _ in links {
    at = by_child.get(person) else panic("everyone in a loop has a parent there")
    round.push(at)
    person = tree.links[at].to
  }

  round
}

// The impossible stretch that ends first, and the shortest if there are several. It may go on past
// the end of `round` to its start.
fn Reach.first_impossible_stretch(
  self,
  round: [Size],
  tree: Tree,
  limits: Limits,
) -> (List<Size>, Clash)? {
  twice = round + round
  var start: Size = 0
  loop {
    (count, clash) = try @follow(twice[start..], tree, limits)
    if count >= round.size {
      // Someone was passed twice, and may only clash with their own dates.
      start += count - round.size + 1
      continue
    }

    longest = twice[start..start + count]
    impossible = List<Size>
      .filled_by(count, skipped => skipped)
      .partition_point(skipped => @follow(longest[skipped..], tree, limits) is not none)
    return (copy longest[impossible - 1..], clash)
  }
}

// Carries dates up a run of parentages. If they clash, it says how many links that took.
fn Reach.follow(self, run: [Size], tree: Tree, limits: Limits) -> (Size, Clash)? {
  var birth = Birth { days: @life_of(tree.links[run[0]].from).birth }
  for done, at in run {
    :parentage(role, is_adoption) = tree.links[at].bond else panic("a loop has only parentages")
    life = @life_of(tree.links[at].to)
    carried = birth.of_parent(at, life, role, is_adoption, limits) catch clash {
      return (done + 1, clash)
    }

    birth = Birth { days: life.birth }.within(carried)
  }

  none
}

fn Reach.life_of(self, person: Size) -> Life {
  @lives[person] else panic("everyone in a loop has a possible life")
}

// Follows the strongest lines first, so that each person's links are followed once.
fn rate_people(tree: Tree, is_possible: [Bool], strengths: [Strength]) -> List<Rating> {
  var links_from = List.filled(tree.people.size, List<Size>())
  for at, link in tree.links {
    if is_possible[at] { links_from[tree.source(link)].push(at) }
  }

  var ratings = List<Rating>.filled(tree.people.size, unreached)
  ratings[tree.applicant] = u32.max_value()
  var waiting = Heap<(Rating, Size)>()
  waiting.push((ratings[tree.applicant], tree.applicant), (a, b) => a > b)
  while waiting.pop((a, b) => a > b) is some((rating, person)) {
    if rating != ratings[person] { continue }
    for at in links_from[person] {
      next = tree.destination(tree.links[at]) else continue
      through = min(rating, Int(strengths[at]))
      if through <= ratings[next] { continue }
      ratings[next] = through
      waiting.push((through, next), (a, b) => a > b)
    }
  }

  ratings
}
