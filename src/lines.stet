// Lines from the applicant, and the search for the best of them.
import ./pedigree { Pedigree, Step }
import ./society { Route }

// `route` is a position in the routes that were searched. A line has no steps if the applicant's
// own surname is enough.
pub data Line { route: Size, steps: List<Step> }

// The link that a line is rated by. Of equals, it's the one nearest the applicant.
pub fn Line.weakest(self) -> Step? {
  claim (result is none) == @steps.is_empty()
  claim if result is some(weakest) { @steps.has(weakest) and holds_to(@steps, weakest.strength) }

  @steps.min_by(step => step.strength)
}

// The links that keep the line from meeting `minimum`.
pub fn Line.links_below(self, minimum: Int) -> List<Step> {
  claim result.size == count_below(@steps, minimum)
  claim result.is_empty() == holds_to(@steps, minimum)

  @steps.filter(step => step.strength < minimum)
}

pub spec fn holds_to(steps: [Step], minimum: Int) -> Bool {
  every step in steps { step.strength >= minimum }
}

pub spec fn count_below(steps: [Step], minimum: Int) -> Int {
  steps.count(step => step.strength < minimum)
}

// The search reached `person` by `links` links, `weak` of which are below the minimum. `came` has
// the position of the visit before, and the step from there.
type Visit { person: Size, links: Size, weak: Size, came: (Size, Step)? }

// Returns a qualifying line with the fewest links below `minimum`, and of those the shortest.
pub fn fewest_below(pedigree: Pedigree, route: Route, minimum: Int) -> List<Step>? {
  visits = explore(pedigree, route, minimum)
  var best: Size? = none
  for at, visit in visits {
    if pedigree.is_goal(route, visit.person)
        and not (best is some(other) and visits[other].weak <= visit.weak) {
      best = at
    }
  }

  trace_back(visits, try best)
}

// Goes out breadth first. A person is visited again only by a line with fewer weak links, and the
// earlier visit is kept too, since its shorter line may be the only one within the generation
// limit.
fn explore(pedigree: Pedigree, route: Route, minimum: Int) -> List<Visit> {
  var visits: List<Visit> = [Visit { person: pedigree.applicant, links: 0, weak: 0, came: none }]
  var latest = List<Size?>.filled(pedigree.steps.size, none)
  var at = 0
  while at < visits.size {
    visit = visits[at]
    for step in pedigree.steps[visit.person] {
      if not pedigree.allows(route, visit.person, visit.links, step) { continue }
      weak = if step.strength < minimum { visit.weak + 1 } else { visit.weak }
      if latest[step.to] is some(earlier) and visits[earlier].weak <= weak { continue }

      latest[step.to] = visits.size
      visits.push(Visit { person: step.to, links: visit.links + 1, weak, came: (at, step) })
    }

    at += 1
  }

  visits
}

fn trace_back(visits: [Visit], end: Size) -> List<Step> {
  var steps = List<Step>(), at = end
  while visits[at].came is some((before, step)) {
    steps.push(step)
    at = before
  }

  steps.reversed()
}

// Returns a line by any of the routes with the fewest links below `minimum`.
pub fn nearest(pedigree: Pedigree, routes: [Route], minimum: Int) -> Line? {
  var best: Line? = none
  for at, route in routes {
    line = Line { route: at, steps: fewest_below(pedigree, route, minimum) else continue }
    if best is some(other) and other.shortfall(minimum) <= line.shortfall(minimum) { continue }
    best = line
  }

  best
}

fn Line.shortfall(self, minimum: Int) -> (Int, Int) { (@links_below(minimum).size, @steps.size) }

// Returns a line whose weakest link is strongest, and of those the shortest. It asks for a line
// that beats the best so far until there's none, so it searches at most once for each strength.
pub fn strongest(pedigree: Pedigree, routes: [Route]) -> Line? {
  var best = try nearest(pedigree, routes, 0)
  while best.weakest() is some(weakest) {
    higher = Int(weakest.strength) + 1
    rival = nearest(pedigree, routes, higher) else panic("some line qualifies")
    if not rival.links_below(higher).is_empty() { break }
    best = rival
  }

  best
}
