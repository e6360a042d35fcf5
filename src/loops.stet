// Breaks the loops that would make someone their own ancestor. A *stretch* is a run of a loop's
// links, youngest first, that has nobody twice. If no days fit one, its oldest link is to blame.
part proofs/loops

import ./chronology { Life, Limits }
import ./dates { Span }
import ./faults { Fault, are_own_faults, is_possible }
import ./generations { Birth, Clash, Dating, History, life_in }
import ./lifetimes { Screened, are_exact }
import ./ranking
import ./reach { Rating, Reach, unreached }
import ./society { Society, Strength }
import ./tree { Link, Tree }

// Sets aside the link that the dates blame for each loop, or else its weakest. Returns ranks that
// put each parent below their child by the rest.
pub fn break_loops(
  edit faults: List<Fault?>,
  strengths: [Strength],
  people: [Screened],
  society: Society,
  tree: Tree,
) -> List<u32> {
  proved require are_exact(people, society, tree), strengths.size == tree.links.size
  proved require are_own_faults(faults, people, society, tree)
  claim adds_only_loops(faults, old faults, strengths, people, society, tree)
  claim result.size == tree.people.size and every at, link in tree.links {
    if link.is_parentage() and faults[at] is none { result[link.to] < result[link.from] }
  }

  var by_strength = faults
  found = set_aside_weakest(edit by_strength, strengths, people, society, tree)
  if not set_aside_blamed(edit faults, found.lone_loops, strengths, people, society, tree) {
    faults = by_strength
    return found.ranks
  }

  set_aside_weakest(edit faults, strengths, people, society, tree).ranks
}

// A loop is *lone* if any other that shares a person with it has a link weaker than all of its own.
type Loops { ranks: List<u32>, lone_loops: List<List<Size>> }

// Sets aside the weakest links of each loop of the links that have no fault.
fn set_aside_weakest(
  edit faults: List<Fault?>,
  strengths: [Strength],
  people: [Screened],
  society: Society,
  tree: Tree,
) -> Loops {
  proved require faults.size == tree.links.size, strengths.size == tree.links.size
  proved require every at, link in tree.links {
    if faults[at] is none { is_possible(link, people, society, tree) }
  }

  claim adds_only_loops(faults, old faults, strengths, people, society, tree)
  claim result.ranks.size == tree.people.size and every at, link in tree.links {
    if link.is_parentage() and faults[at] is none {
      result.ranks[link.to] < result.ranks[link.from]
    }
  }

  var lone_loops = List<List<Size>>()
  loop {
    parentages = List<Size>
      .filled_by(tree.links.size, at => at)
      .filter(at => tree.links[at].is_parentage() and faults[at] is none)
    edges = parentages.map(at => (Int(tree.links[at].from), Int(tree.links[at].to)))
    ranks = ranking.ranks(tree.people.size, edges)
    in_loops = parentages.filter(at => ranks[tree.links[at].to] >= ranks[tree.links[at].from])
    if in_loops.is_empty() { return Loops { ranks, lone_loops } }
    lone_loops += alone_in_their_rank(in_loops, ranks, tree)

    // Loops that touch share a rank. Those that outlast its weakest links are found next time.
    weakest = weakest_of_each_rank(in_loops, ranks, strengths, tree)
    prove every at in weakest { closes_loop(at, strengths, people, society, tree) } by {
      the_weakest_closes_a_loop(at, parentages, edges, ranks, strengths, people, society, tree)
    }

    for at in weakest { faults[at] = :own_ancestor }
  }
}

// The links of each rank in which nobody has two of them as a child, so that they make one loop.
fn alone_in_their_rank(links: [Size], ranks: [u32], tree: Tree) -> List<List<Size>> {
  var has_parent = List.filled(ranks.size, false), is_tangled = List.filled(ranks.size, false)
  for at in links {
    child = tree.links[at].from
    if has_parent[child] { is_tangled[ranks[child]] = true }
    has_parent[child] = true
  }

  links
    .filter(at => not is_tangled[ranks[tree.links[at].from]])
    .group_by(at => ranks[tree.links[at].from])
    .values()
}

// Those of `links` that are no stronger than any other whose child has the same rank.
fn weakest_of_each_rank(
  links: [Size],
  ranks: [u32],
  strengths: [Strength],
  tree: Tree,
) -> List<Size> {
  proved require ranks.size == tree.people.size, strengths.size == tree.links.size
  proved require every at in links { at < tree.links.size }
  claim every at in result {
    links.has(at) and every other in links {
      if ranks[tree.links[other].from] == ranks[tree.links[at].from] {
        strengths[other] >= strengths[at]
      }
    }
  }

  var least = Map<u32, Strength>()
  for done, at in links {
    invariant every other in links[..done] {
      least.get(ranks[tree.links[other].from]) is some(strength) and strength <= strengths[other]
    }

    rank = ranks[tree.links[at].from]
    least[rank] = min(least.get(rank) else strengths[at], strengths[at])
  }

  links.filter(at => least.get(ranks[tree.links[at].from]) == strengths[at])
}

// Returns whether the dates blame any link for these loops.
fn set_aside_blamed(
  edit faults: List<Fault?>,
  lone_loops: [List<Size>],
  strengths: [Strength],
  people: [Screened],
  society: Society,
  tree: Tree,
) -> Bool {
  proved require are_exact(people, society, tree), strengths.size == tree.links.size
  proved require are_own_faults(faults, people, society, tree)
  claim adds_only_loops(faults, old faults, strengths, people, society, tree)

  if lone_loops.is_empty() { return false }

  lives = people.map(person => person.life())
  reach = Reach.of(tree, faults.map(fault => fault is none), strengths)
  var is_any_blamed = false
  for links in lone_loops {
    blame = blame(links, reach, lives, tree, society.date_limits) else continue
    faults[blame.link] = :clash_in_loop(blame.clash)
    is_any_blamed = true
  }

  is_any_blamed
}

data Blame { link: Size, clash: Clash }

// `links` are those of one loop, in any order. Only the first impossible stretch is considered, on
// the way round from where the strongest line enters.
fn blame(links: [Size], reach: Reach, lives: [Life?], tree: Tree, limits: Limits) -> Blame? {
  proved require reach.is_exact(tree)
  claim if result is some(found) { can_do_without(found.link, reach, lives, tree, limits) }

  if links.count(at => is_dated(tree.links[at].from, lives, tree)) < 2 { return none }

  members = Set.of(links)
  entry = try links
    .map(at => tree.links[at].from)
    .min_by(person => (-reach.entering(person, members, tree), tree.people[person].id[..]))
  if reach.ratings[entry] == unreached { return none }

  round = in_order_from(entry, links, tree)
  (stretch, clash) = try first_impossible_stretch(round, lives, tree, limits)
  oldest = stretch[stretch.size - 1]

  // A line that joins the stretch partway may be sound, so a weaker link mustn't cost it anything.
  weakest = try links.map(at => reach.strengths[at]).min()
  if joining(stretch, members, reach, tree) > weakest { return none }

  run = if reach.through(oldest, tree) > weakest { stretch } else { round }
  check_blame(oldest, run, reach, lives, tree, limits)
  Blame { link: oldest, clash }
}

// Whether more is known of the person's birth than that it wasn't after the application.
fn is_dated(person: Size, lives: [Life?], tree: Tree) -> Bool {
  life_in(lives, person).birth != Span { last: dates.day_of(tree.applied) }
}

fn in_order_from(entry: Size, links: [Size], tree: Tree) -> List<Size> {
  by_child = Map.of(links, at => (tree.links[at].from, at))
  var round = List<Size>(), person = entry
  for _ in links {
    at = by_child.get(person) else panic("everyone in a loop has a parent there")
    round.push(at)
    person = tree.links[at].to
  }

  round
}

// The impossible stretch that ends first, and the shortest if there are several. It may go on past
// the end of `round` to its start.
fn first_impossible_stretch(
  round: [Size],
  lives: [Life?],
  tree: Tree,
  limits: Limits,
) -> (List<Size>, Clash)? {
  twice = round + round
  var start: Size = 0
  loop {
    (count, clash) = try follow(twice[start..], lives, tree, limits)
    if count >= round.size {
      // Someone was passed twice, and may only clash with their own dates.
      start += count - round.size + 1
      continue
    }

    longest = twice[start..start + count]
    impossible = List<Size>
      .filled_by(count, skipped => skipped)
      .partition_point(skipped => follow(longest[skipped..], lives, tree, limits) is not none)
    return (copy longest[impossible - 1..], clash)
  }
}

// Carries dates up a run of parentages. If they clash, it says how many links that took.
fn follow(run: [Size], lives: [Life?], tree: Tree, limits: Limits) -> (Size, Clash)? {
  claim every history: History {
    if is_run(run, tree)
        and every at in run { fits_parentage(history, tree.links[at], lives, limits) } {
      result is none
    }
  }

  var birth = Birth { days: life_in(lives, tree.links[run[0]].from).birth }
  for done, at in run {
    invariant every history: History {
      if done < run.size
          and is_run(run, tree)
          and every each in run { fits_parentage(history, tree.links[each], lives, limits) } {
        history.is_in(birth.days, tree.links[run[done]].from)
      }
    }

    :parentage(role, is_adoption) = tree.links[at].bond else panic("a loop has only parentages")
    life = life_in(lives, tree.links[at].to)
    carried = birth.of_parent(at, life, role, is_adoption, limits) catch clash {
      return (done + 1, clash)
    }

    birth = Birth { days: life.birth }.within(carried)
  }

  none
}

// The strongest line that enters the loop inside the stretch, and follows the rest of it.
fn joining(stretch: [Size], members: Set<Size>, reach: Reach, tree: Tree) -> Rating {
  var rating = unreached
  for at in stretch[1..] {
    rating =
      min(max(rating, reach.entering(tree.links[at].from, members, tree)), Int(reach.strengths[at]))
  }

  rating
}

// Stops the program unless `run` can't be true, and is on a line as strong as any through `blamed`.
fn check_blame(
  blamed: Size,
  run: [Size],
  reach: Reach,
  lives: [Life?],
  tree: Tree,
  limits: Limits,
) {
  proved require reach.is_exact(tree)
  claim can_do_without(blamed, reach, lives, tree, limits)

  rating = reach.through(blamed, tree)
  start = tree.links[run[0]].from
  is_strong = unreached < rating <= reach.ratings[start]
    and run.all(at => reach.is_possible[at] and reach.strengths[at] >= rating)
  is_impossible = end_of(run, tree) == start or follow(run, lives, tree, limits) is not none
  if not (run.has(blamed) and is_strong and is_impossible) {
    panic("a link is blamed only by lines that are as strong as its own")
  }

  prove every history: History {
    if is_true_of(history, reach, lives, tree, limits) { history.minimum > rating }
  } by {
    if history.minimum <= rating {
      prove every i, at in run { fits_parentage(history, tree.links[at], lives, limits) } by {
        a_strong_run_is_true(reach, lives, run, history, i, tree, limits)
      }

      a_strong_run_is_true(reach, lives, run, history, run.size - 1, tree, limits)
    }
  }
}

fn end_of(run: [Size], tree: Tree) -> Size {
  claim is_run(run, tree) and result == tree.links[run[run.size - 1]].to

  var person = tree.links[run[0]].from
  for done, at in run {
    invariant done == 0 or (is_run(run[..done], tree) and person == tree.links[run[done - 1]].to)

    link = tree.links[at]
    if not link.is_parentage() or link.from != person { panic("a run of parentages is unbroken") }
    person = link.to
  }

  person
}

// Why a parentage that wasn't checked can't carry on from the usable lines, if it can't.
pub fn clash_beyond(at: Size, dating: Dating, tree: Tree, limits: Limits) -> Clash? {
  link = tree.links[at]
  :parentage(role, is_adoption) = link.bond else return none
  child = try dating.births[link.from]
  _ = child.of_parent(at, dating.life_of(link.to), role, is_adoption, limits) catch clash {
    return clash
  }

  none
}
