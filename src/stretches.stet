// Finds the link that the dates blame for a loop of ancestry. A *stretch* is a run of a loop's
// links, youngest first, that has nobody twice. If no days fit one, its oldest link is to blame.
part proofs/stretches

import ./chronology { Life, Limits }
import ./dates { Span }
import ./generations { Birth, Clash, History, life_in }
import ./reach { Rating, Reach, unreached }
import ./tree { Link, Tree }

pub data Blame { link: Size, clash: Clash }

// `links` are those of one loop, in any order. Only the first impossible stretch is considered, on
// the way round from where the strongest line enters.
pub fn blame(links: [Size], reach: Reach, lives: [Life?], tree: Tree, limits: Limits) -> Blame? {
  proved require reach.is_exact(tree)
  claim if result is some(found) { can_do_without(found.link, reach, lives, tree, limits) }

  if links.count(at => is_dated(tree.links[at].from, lives, tree)) < 2 { return none }

  members = Set.of(links)
  entry = try links
    .map(at => tree.links[at].from)
    .min_by(person => (-reach.entering(person, members, tree), tree.people[person].id[..]))
  if reach.ratings[entry] == unreached { return none }

  round = in_order_from(entry, links, tree)
  (stretch, clash) = try first_impossible_stretch(round, lives, tree, limits)
  oldest = stretch[stretch.size - 1]

  // A line that joins the stretch partway may be sound, so a weaker link mustn't cost it anything.
  weakest = try links.map(at => reach.strengths[at]).min()
  if joining(stretch, members, reach, tree) > weakest { return none }

  run = if reach.through(oldest, tree) > weakest { stretch } else { round }
  check_blame(oldest, run, reach, lives, tree, limits)
  Blame { link: oldest, clash }
}

// Stops the program unless `run` can't be true, and is on a line as strong as any through `blamed`.
fn check_blame(
  blamed: Size,
  run: [Size],
  reach: Reach,
  lives: [Life?],
  tree: Tree,
  limits: Limits,
) {
  proved require reach.is_exact(tree)
  claim can_do_without(blamed, reach, lives, tree, limits)

  rating = reach.through(blamed, tree)
  start = tree.links[run[0]].from
  is_strong = unreached < rating <= reach.ratings[start]
    and run.all(at => reach.is_possible[at] and reach.strengths[at] >= rating)
  is_impossible = end_of(run, tree) == start or follow(run, lives, tree, limits) is not none
  if not (run.has(blamed) and is_strong and is_impossible) {
    panic("a link is blamed only by lines that are as strong as its own")
  }

  prove every history: History {
    if is_true_of(history, reach, lives, tree, limits) { history.minimum > rating }
  } by {
    if history.minimum <= rating {
      prove every i, at in run { fits_parentage(history, tree.links[at], lives, limits) } by {
        a_strong_run_is_true(reach, lives, run, history, i, tree, limits)
      }

      a_strong_run_is_true(reach, lives, run, history, run.size - 1, tree, limits)
    }
  }
}

fn end_of(run: [Size], tree: Tree) -> Size {
  claim is_run(run, tree) and result == tree.links[run[run.size - 1]].to

  var person = tree.links[run[0]].from
  for done, at in run {
    invariant done == 0 or (is_run(run[..done], tree) and person == tree.links[run[done - 1]].to)

    link = tree.links[at]
    if not link.is_parentage() or link.from != person { panic("a run of parentages is unbroken") }
    person = link.to
  }

  person
}

// Whether more is known of the person's birth than that it wasn't after the application.
fn is_dated(person: Size, lives: [Life?], tree: Tree) -> Bool {
  life_in(lives, person).birth != Span { last: dates.day_of(tree.applied) }
}

// The strongest line that enters the loop inside the stretch, and follows the rest of it.
fn joining(stretch: [Size], members: Set<Size>, reach: Reach, tree: Tree) -> Rating {
  var rating = unreached
  for at in stretch[1..] {
    rating =
      min(max(rating, reach.entering(tree.links[at].from, members, tree)), Int(reach.strengths[at]))
  }

  rating
}

fn in_order_from(entry: Size, links: [Size], tree: Tree) -> List<Size> {
  by_child = Map.of(links, at => (tree.links[at].from, at))
  var round = List<Size>(), person = entry
  for _ in links {
    at = by_child.get(person) else panic("everyone in a loop has a parent there")
    round.push(at)
    person = tree.links[at].to
  }

  round
}

// The impossible stretch that ends first, and the shortest if there are several. It may go on past
// the end of `round` to its start.
fn first_impossible_stretch(
  round: [Size],
  lives: [Life?],
  tree: Tree,
  limits: Limits,
) -> (List<Size>, Clash)? {
  twice = round + round
  var start: Size = 0
  loop {
    (count, clash) = try follow(twice[start..], lives, tree, limits)
    if count >= round.size {
      // Someone was passed twice, and may only clash with their own dates.
      start += count - round.size + 1
      continue
    }

    longest = twice[start..start + count]
    impossible = List<Size>
      .filled_by(count, skipped => skipped)
      .partition_point(skipped => follow(longest[skipped..], lives, tree, limits) is not none)
    return (copy longest[impossible - 1..], clash)
  }
}

// Carries dates up a run of parentages. If they clash, it says how many links that took.
fn follow(run: [Size], lives: [Life?], tree: Tree, limits: Limits) -> (Size, Clash)? {
  claim every history: History {
    if is_run(run, tree)
        and every at in run { fits_parentage(history, tree.links[at], lives, limits) } {
      result is none
    }
  }

  var birth = Birth { days: life_in(lives, tree.links[run[0]].from).birth }
  for done, at in run {
    invariant every history: History {
      if done < run.size
          and is_run(run, tree)
          and every each in run { fits_parentage(history, tree.links[each], lives, limits) } {
        history.is_in(birth.days, tree.links[run[done]].from)
      }
    }

    :parentage(role, is_adoption) = tree.links[at].bond else panic("a loop has only parentages")
    life = life_in(lives, tree.links[at].to)
    carried = birth.of_parent(at, life, role, is_adoption, limits) catch clash {
      return (done + 1, clash)
    }

    birth = Birth { days: life.birth }.within(carried)
  }

  none
}
