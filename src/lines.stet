// Lines from the applicant, and the search for the best of them.
part proofs/lines

import ./pedigree { Pedigree, Step }
import ./society { Route }

// `route` is a position in the routes that were searched. A line has no steps if the applicant's
// own surname is enough.
pub data Line { route: Size, steps: List<Step> }

// The link that a line is rated by. Of equals, it's the one nearest the applicant.
pub fn Line.weakest(self) -> Step? {
  claim (result is none) == @steps.is_empty()
  claim if result is some(weakest) { @steps.has(weakest) and holds_to(@steps, weakest.strength) }

  @steps.min_by(step => step.strength)
}

// The links that keep the line from meeting `minimum`.
pub fn Line.links_below(self, minimum: Int) -> List<Step> {
  claim result.size == count_below(@steps, minimum)
  claim result.is_empty() == holds_to(@steps, minimum)

  @steps.filter(step => step.strength < minimum)
}

pub spec fn holds_to(steps: [Step], minimum: Int) -> Bool {
  every step in steps { step.strength >= minimum }
}

pub spec fn count_below(steps: [Step], minimum: Int) -> Int {
  steps.count(step => step.strength < minimum)
}

internal spec fn Line.qualifies(self, pedigree: Pedigree, routes: [Route]) -> Bool {
  @route < routes.size and pedigree.qualifies(routes[@route], @steps)
}

// Whether no line by the route has fewer links below `minimum` than the one that was found.
pub spec fn is_nearest(pedigree: Pedigree, route: Route, minimum: Int, found: Line?) -> Bool {
  every other: [Step] {
    if pedigree.qualifies(route, other) {
      found is some(line) and count_below(line.steps, minimum) <= count_below(other, minimum)
    }
  }
}

// Whether every line by the route has a link as weak as any in the one that was found.
pub spec fn is_strongest(pedigree: Pedigree, route: Route, found: Line?) -> Bool {
  every other: [Step] {
    if pedigree.qualifies(route, other) {
      found is some(line) and every step in line.steps { not holds_to(other, step.strength + 1) }
    }
  }
}

// The search reached `person` by `links` links, `weak` of which are below the minimum. `came` has
// the position of the visit before, and the step from there.
type Visit { person: Size, links: Size, weak: Size, came: (Size, Step)? }

// Returns a qualifying line with the fewest links below `minimum`, and of those the shortest.
pub fn fewest_below(pedigree: Pedigree, route: Route, minimum: Int) -> List<Step>? {
  claim if result is some(steps) { pedigree.qualifies(route, steps) }
  claim every other: [Step] {
    if pedigree.qualifies(route, other) {
      result is some(steps) and count_below(steps, minimum) <= count_below(other, minimum)
    }
  }

  visits = explore(pedigree, route, minimum)
  var best: Size? = none
  for at, visit in visits {
    invariant if best is some(found) {
      found < visits.size and pedigree.may_end_at(route, visits[found].person)
    }

    invariant every i in 0..at {
      if pedigree.may_end_at(route, visits[i].person) {
        best is some(found) and visits[found].weak <= visits[i].weak
      }
    }

    if pedigree.is_goal(route, visit.person)
        and not (best is some(other) and visits[other].shortfall() <= visit.shortfall()) {
      best = at
    }
  }

  prove every other: [Step] {
    if pedigree.is_walk(route, other) {
      matches(route, visits, pedigree.end_of(other), other.size, count_below(other, minimum))
    }
  } by {
    every_walk_is_matched(pedigree, route, minimum, visits, other)
  }

  end = try best
  proof path_is_a_walk(pedigree, route, minimum, visits, end)
  trace_back(visits, end)
}

// A person is visited again only by a line that improves on their latest visit. In the order that
// `comes_first` gives, that's at most twice, or twice for each generation if the route has a limit.
fn explore(pedigree: Pedigree, route: Route, minimum: Int) -> List<Visit> {
  claim result.size > 0 and are_sound(pedigree, route, minimum, result)
  claim every visit in result { is_done(pedigree, route, minimum, result, visit) }

  var visits: List<Visit> = [Visit { person: pedigree.applicant, links: 0, weak: 0, came: none }]
  var latest = List<Size?>.filled(pedigree.steps.size, none)
  var waiting = Heap<Size>()
  waiting.push(0, (a, b) => comes_first(a, b, visits, route))
  while waiting.pop((a, b) => comes_first(a, b, visits, route)) is some(at) {
    // Every visit stands for a real line, and has had all its steps followed unless it's waiting.
    invariant visits.size > 0 and are_sound(pedigree, route, minimum, visits)
    invariant points_to_visits(latest, visits)
    invariant every i in 0..visits.size {
      waiting.items().has(i) or is_done(pedigree, route, minimum, visits, visits[i])
    }

    visit = visits[at]
    for done, step in pedigree.steps[visit.person] {
      invariant are_sound(pedigree, route, minimum, visits)
      invariant every i in 0..visits.size {
        i == at or waiting.items().has(i) or is_done(pedigree, route, minimum, visits, visits[i])
      }

      invariant every i in 0..done {
        is_followed(pedigree, route, minimum, visits, visit, pedigree.steps[visit.person][i])
      }

      if not pedigree.allows(route, visit.person, visit.links, step) { continue }
      weak = if step.strength < minimum { visit.weak + 1 } else { visit.weak }
      next = Visit { person: step.to, links: visit.links + 1, weak, came: (at, step) }
      if latest[step.to] is some(earlier) and not next.improves_on(visits[earlier], route) {
        continue
      }

      latest[step.to] = visits.size
      visits.push(next)
      waiting.push(visits.size - 1, (a, b) => comes_first(a, b, visits, route))
    }
  }

  visits
}

fn Visit.shortfall(self) -> (Size, Size) { (@weak, @links) }

// A shorter line may be the only one within a generation limit, however weak it is.
fn Visit.improves_on(self, other: Visit, route: Route) -> Bool {
  @shortfall() < other.shortfall() or (route.max_generations is not none and @links < other.links)
}

// Under a generation limit, the shortest lines go first. Otherwise those with fewest weak links do.
fn comes_first(one: Size, other: Size, visits: [Visit], route: Route) -> Bool {
  if route.max_generations is not none and visits[one].links != visits[other].links {
    return visits[one].links < visits[other].links
  }

  (visits[one].shortfall(), one) < (visits[other].shortfall(), other)
}

fn trace_back(visits: [Visit], end: Size) -> List<Step> {
  claim if leads_back(visits) { result == path_to(visits, end) }

  var steps = List<Step>(), at = end
  while visits[at].came is some((before, step)) {
    invariant if leads_back(visits) {
      path_to(visits, at) + steps.reversed() == path_to(visits, end)
    }

    steps.push(step)
    at = before
  }

  steps.reversed()
}

// Returns a line by any of the routes with the fewest links below `minimum`.
pub fn nearest(pedigree: Pedigree, routes: [Route], minimum: Int) -> Line? {
  claim if result is some(line) { line.qualifies(pedigree, routes) }
  claim every route in routes { is_nearest(pedigree, route, minimum, result) }

  var best: Line? = none
  for at, route in routes {
    line = Line { route: at, steps: fewest_below(pedigree, route, minimum) else continue }
    if best is some(other) and other.shortfall(minimum) <= line.shortfall(minimum) { continue }
    best = line
  }

  best
}

fn Line.shortfall(self, minimum: Int) -> (Int, Int) { (@links_below(minimum).size, @steps.size) }

// Returns a line whose weakest link is strongest, and of those the shortest. It asks for a line
// that beats the best so far until there's none, so it searches at most once for each strength.
pub fn strongest(pedigree: Pedigree, routes: [Route]) -> Line? {
  claim if result is some(line) { line.qualifies(pedigree, routes) }
  claim every route in routes { is_strongest(pedigree, route, result) }

  var best = try nearest(pedigree, routes, 0)
  while best.weakest() is some(weakest) {
    higher = Int(weakest.strength) + 1
    rival = nearest(pedigree, routes, higher) else panic("some line qualifies")
    if not rival.links_below(higher).is_empty() { break }
    best = rival
  }

  best
}
