// Breaks the loops that would make someone their own ancestor. The rule has three steps, which come
// in this order below:
// 1. Each loop loses its weakest links.
// 2. But if the dates blame a link of a loop, it loses that one instead.
// 3. Once dates have been carried up the lines that are left, each lost link is given its fault.
part proofs/loops

import ./chronology { Life, Limits }
import ./dates { Span }
import ./faults { Fault, are_own_faults, is_possible }
import ./generations { Birth, Clash, Dating, History, life_in }
import ./lifetimes { Screened, are_exact }
import ./ranking
import ./reach { Rating, Reach, unreached }
import ./society { Society, Strength }
import ./tree { Link, Tree }

// Why a loop loses a link.
pub type Loss = weakest | blamed(Clash)

pub data Breaks {
  losses: List<Loss?>,  // for each link
  ranks: List<u32>,     // for each person, lower for a parent than for their child by what's left
}

// A loop's links, in any order. It's *lone* if any other loop that shares a person with it has a
// link weaker than all of its own.
type Loop = List<Size>

// Only links with no fault of their own can make a loop.
pub fn break_loops(
  own_faults: [Fault?],
  strengths: [Strength],
  people: [Screened],
  society: Society,
  tree: Tree,
) -> Breaks {
  proved require are_exact(people, society, tree), strengths.size == tree.links.size
  proved require are_own_faults(own_faults, people, society, tree)
  claim are_fair(result.losses, own_faults, strengths, people, society, tree)
  claim result.leaves_no_loop(own_faults, tree)

  // Only a lone loop is judged by its dates. It's step 1 that shows which those are, by taking away
  // the weaker loops around them, so it comes first even though step 2 may overrule it.
  no_losses = List<Loss?>.filled(tree.links.size, none)
  (by_strength, lone_loops) = lose_weakest(no_losses, own_faults, strengths, people, society, tree)
  by_dates =
    lose_blamed(lone_loops, own_faults, strengths, people, society, tree) else return by_strength

  // A blamed link may break other loops too, so step 1 starts afresh on the loops that are left.
  lose_weakest(by_dates, own_faults, strengths, people, society, tree).0
}

// Step 1. Adds the weakest links of each loop to `losses`. It also returns the lone loops.
fn lose_weakest(
  take losses: List<Loss?>,
  own_faults: [Fault?],
  strengths: [Strength],
  people: [Screened],
  society: Society,
  tree: Tree,
) -> (Breaks, List<Loop>) {
  proved require are_own_faults(own_faults, people, society, tree),
    strengths.size == tree.links.size
  proved require are_fair(losses, own_faults, strengths, people, society, tree)
  claim are_fair(result.0.losses, own_faults, strengths, people, society, tree)
  claim result.0.leaves_no_loop(own_faults, tree)

  var lone_loops = List<Loop>()
  loop {
    parentages = List<Size>
      .filled_by(tree.links.size, at => at)
      .filter(at => tree.links[at].is_parentage() and own_faults[at] is none and losses[at] is none)
    edges = parentages.map(at => (Int(tree.links[at].from), Int(tree.links[at].to)))
    ranks = ranking.ranks(tree.people.size, edges)
    in_loops = parentages.filter(at => ranks[tree.links[at].to] >= ranks[tree.links[at].from])
    if in_loops.is_empty() { return (Breaks { losses, ranks }, lone_loops) }
    lone_loops += alone_in_their_rank(in_loops, ranks, tree)

    // Loops that touch share a rank. Those that outlast its weakest links are found next time.
    weakest = weakest_of_each_rank(in_loops, ranks, strengths, tree)
    prove every at in weakest { closes_loop(at, strengths, people, society, tree) } by {
      the_weakest_closes_a_loop(at, parentages, edges, ranks, strengths, people, society, tree)
    }

    for at in weakest { losses[at] = :weakest }
  }
}

// The links of each rank in which nobody has two of them as a child, so that they make one loop.
fn alone_in_their_rank(links: [Size], ranks: [u32], tree: Tree) -> List<Loop> {
  var has_parent = List.filled(ranks.size, false), is_tangled = List.filled(ranks.size, false)
  for at in links {
    child = tree.links[at].from
    if has_parent[child] { is_tangled[ranks[child]] = true }
    has_parent[child] = true
  }

  links
    .filter(at => not is_tangled[ranks[tree.links[at].from]])
    .group_by(at => ranks[tree.links[at].from])
    .values()
}

// Those of `links` that are no stronger than any other whose child has the same rank.
fn weakest_of_each_rank(
  links: [Size],
  ranks: [u32],
  strengths: [Strength],
  tree: Tree,
) -> List<Size> {
  proved require ranks.size == tree.people.size, strengths.size == tree.links.size
  proved require every at in links { at < tree.links.size }
  claim every at in result {
    links.has(at) and every other in links {
      if ranks[tree.links[other].from] == ranks[tree.links[at].from] {
        strengths[other] >= strengths[at]
      }
    }
  }

  var least = Map<u32, Strength>()
  for done, at in links {
    invariant every other in links[..done] {
      least.get(ranks[tree.links[other].from]) is some(strength) and strength <= strengths[other]
    }

    rank = ranks[tree.links[at].from]
    least[rank] = min(least.get(rank) else strengths[at], strengths[at])
  }

  links.filter(at => least.get(ranks[tree.links[at].from]) == strengths[at])
}

// Step 2. Returns the losses that the dates call for, or none if they blame no link.
fn lose_blamed(
  lone_loops: [Loop],
  own_faults: [Fault?],
  strengths: [Strength],
  people: [Screened],
  society: Society,
  tree: Tree,
) -> List<Loss?>? {
  proved require are_own_faults(own_faults, people, society, tree),
    strengths.size == tree.links.size
  claim if result is some(losses) {
    are_fair(losses, own_faults, strengths, people, society, tree)
  }

  if lone_loops.is_empty() { return none }

  lives = people.map(person => person.life())
  reach = Reach.of(tree, own_faults.map(fault => fault is none), strengths)
  var losses = List<Loss?>.filled(tree.links.size, none), is_any_blamed = false
  for links in lone_loops {
    found = blame(links, reach, lives, tree, society.date_limits) else continue
    losses[found.link] = :blamed(found.clash)
    is_any_blamed = true
  }

  if is_any_blamed { losses } else { none }
}

data Blame { link: Size, clash: Clash }

// A *stretch* is a run of a loop's links, youngest first, that has nobody twice. If no days fit
// one, its oldest link is to blame. Only the first such stretch is considered, on the way round
// from where the strongest line enters.
fn blame(links: Loop, reach: Reach, lives: [Life?], tree: Tree, limits: Limits) -> Blame? {
  proved require reach.is_exact(tree)
  claim if result is some(found) { can_do_without(found.link, reach, lives, tree, limits) }

  if links.count(at => is_dated(tree.links[at].from, lives, tree)) < 2 { return none }

  // It's entered by the strongest line, or on a tie at the first id. A side branch has no entry.
  members = Set.of(links)
  entry = try links
    .map(at => tree.links[at].from)
    .min_by(person => (-reach.entering(person, members, tree), tree.people[person].id[..]))
  if reach.ratings[entry] == unreached { return none }

  round = in_order_from(entry, links, tree)
  (stretch, clash) = try first_impossible_stretch(round, lives, tree, limits)
  oldest = stretch[stretch.size - 1]

  // A line that joins the stretch partway may be sound, so a weaker link mustn't cost it anything.
  weakest = try links.map(at => reach.strengths[at]).min()
  if joining(stretch, members, reach, tree) > weakest { return none }

  // Lines as strong as the strongest through `oldest` either go all round the loop, or else follow
  // the whole stretch.
  run = if reach.through(oldest, tree) > weakest { stretch } else { round }
  check_blame(oldest, run, reach, lives, tree, limits)
  Blame { link: oldest, clash }
}

// Whether more is known of the person's birth than that it wasn't after the application.
fn is_dated(person: Size, lives: [Life?], tree: Tree) -> Bool {
  life_in(lives, person).birth != Span { last: dates.day_of(tree.applied) }
}

// The loop's links from child to parent, starting with the one whose child is `entry`.
fn in_order_from(entry: Size, links: [Size], tree: Tree) -> List<Size> {
  by_child = Map.of(links, at => (tree.links[at].from, at))
  var round = List<Size>(), person = entry
  for _ in links {
    at = by_child.get(person) else panic("everyone in a loop has a parent there")
    round.push(at)
    person = tree.links[at].to
  }

  round
}

// The impossible stretch that ends first, and the shortest if there are several. It may go on past
// the end of `round` to its start, so the search goes round twice.
//
// It needn't try every stretch, since a run that's impossible stays so if it starts earlier. So the
// first clash on the way round shows where the stretch ends, and halving finds where it starts.
fn first_impossible_stretch(
  round: [Size],
  lives: [Life?],
  tree: Tree,
  limits: Limits,
) -> (List<Size>, Clash)? {
  twice = round + round
  var start: Size = 0
  loop {
    (length, clash) = try follow(twice[start..], lives, tree, limits)
    if length >= round.size {
      // Someone was passed twice, and may only clash with their own dates. So it starts again, with
      // the longest stretch that ends there.
      start += length - round.size + 1
      continue
    }

    longest = twice[start..start + length]
    first_possible_start = List<Size>
      .filled_by(length, at => at)
      .partition_point(at => follow(longest[at..], lives, tree, limits) is not none)
    return (copy longest[first_possible_start - 1..], clash)
  }
}

// Carries dates up a run of parentages. If they clash, it says how many links that took.
fn follow(run: [Size], lives: [Life?], tree: Tree, limits: Limits) -> (Size, Clash)? {
  claim every history: History {
    if is_run(run, tree)
        and every at in run { fits_parentage(history, tree.links[at], lives, limits) } {
      result is none
    }
  }

  var birth = Birth { days: life_in(lives, tree.links[run[0]].from).birth }
  for done, at in run {
    invariant every history: History {
      if done < run.size
          and is_run(run, tree)
          and every each in run { fits_parentage(history, tree.links[each], lives, limits) } {
        history.is_in(birth.days, tree.links[run[done]].from)
      }
    }

    :parentage(role, is_adoption) = tree.links[at].bond else panic("a loop has only parentages")
    life = life_in(lives, tree.links[at].to)
    carried = birth.of_parent(at, life, role, is_adoption, limits) catch clash {
      return (done + 1, clash)
    }

    birth = Birth { days: life.birth }.within(carried)
  }

  none
}

// The strongest line that enters the loop inside the stretch, and follows the rest of it.
fn joining(stretch: [Size], members: Set<Size>, reach: Reach, tree: Tree) -> Rating {
  var rating = unreached
  for at in stretch[1..] {
    rating =
      min(max(rating, reach.entering(tree.links[at].from, members, tree)), Int(reach.strengths[at]))
  }

  rating
}

// Stops the program unless `run` can't be true, and is on a line as strong as any through `blamed`.
fn check_blame(
  blamed: Size,
  run: [Size],
  reach: Reach,
  lives: [Life?],
  tree: Tree,
  limits: Limits,
) {
  proved require reach.is_exact(tree)
  claim can_do_without(blamed, reach, lives, tree, limits)

  rating = reach.through(blamed, tree)
  start = tree.links[run[0]].from
  is_strong = unreached < rating <= reach.ratings[start]
    and run.all(at => reach.is_possible[at] and reach.strengths[at] >= rating)
  is_impossible = end_of(run, tree) == start or follow(run, lives, tree, limits) is not none
  if not (run.has(blamed) and is_strong and is_impossible) {
    panic("a link is blamed only by lines that are as strong as its own")
  }

  prove every history: History {
    if is_true_of(history, reach, lives, tree, limits) { history.minimum > rating }
  } by {
    if history.minimum <= rating {
      prove every i, at in run { fits_parentage(history, tree.links[at], lives, limits) } by {
        a_strong_run_is_true(reach, lives, run, history, i, tree, limits)
      }

      a_strong_run_is_true(reach, lives, run, history, run.size - 1, tree, limits)
    }
  }
}

// The parent in the run's last link. It stops the program if the run is broken.
fn end_of(run: [Size], tree: Tree) -> Size {
  claim is_run(run, tree) and result == tree.links[run[run.size - 1]].to

  var person = tree.links[run[0]].from
  for done, at in run {
    invariant done == 0 or (is_run(run[..done], tree) and person == tree.links[run[done - 1]].to)

    link = tree.links[at]
    if not link.is_parentage() or link.from != person { panic("a run of parentages is unbroken") }
    person = link.to
  }

  person
}

// Step 3. The fault of the link at `at`, where `dating` is of the links that no loop lost.
pub fn Loss.fault(self, at: Size, dating: Dating, tree: Tree, limits: Limits) -> Fault {
  match self {
    :weakest => :own_ancestor
    // The reason is the one that the link would be given with no loop, counted back along the whole
    // line. The stretch's own is only for a link that the usable lines don't make impossible.
    :blamed(in_stretch) =>
      :clash_in_loop(clash_along_lines(at, dating, tree, limits) else in_stretch)
  }
}

// Why the parentage can't carry on from the usable lines, if it can't.
fn clash_along_lines(at: Size, dating: Dating, tree: Tree, limits: Limits) -> Clash? {
  link = tree.links[at]
  :parentage(role, is_adoption) = link.bond else return none
  child = try dating.births[link.from]
  _ = child.of_parent(at, dating.life_of(link.to), role, is_adoption, limits) catch clash {
    return clash
  }

  none
}
