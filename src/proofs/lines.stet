// Why the search is right. Each visit stands for a real line, and every step out of a visit is
// matched by another visit that's no weaker, nor longer if the route has a limit. So every line is
// matched.
part of lines

spec fn weakness(step: Step, minimum: Int) -> Int {
  if step.strength < minimum { 1 } else { 0 }
}

spec fn leads_back(visits: [Visit]) -> Bool {
  every at, visit in visits {
    if visit.came is some((before, _)) { before < at }
  }
}

spec fn path_to(visits: [Visit], at: Size) -> [Step] {
  decreases at

  visit = visits.get(at) else return []
  (before, step) = visit.came else return []
  if before < at { path_to(visits, before) + [step] } else { [] }
}

spec fn extends(
  pedigree: Pedigree,
  route: Route,
  minimum: Int,
  from: Visit,
  step: Step,
  visit: Visit,
) -> Bool {
  pedigree.leads_on(route, from.person, from.links, step)
    and visit.person == step.to
    and visit.links == from.links + 1
    and visit.weak == from.weak + weakness(step, minimum)
}

spec fn are_sound(pedigree: Pedigree, route: Route, minimum: Int, visits: [Visit]) -> Bool {
  every at, visit in visits {
    match visit.came {
      some((before, step)) =>
        before < at and extends(pedigree, route, minimum, visits[before], step, visit)
      none => visit.person == pedigree.applicant and visit.links == 0 and visit.weak == 0
    }
  }
}

spec fn matches(route: Route, visits: [Visit], person: Size, links: Int, weak: Int) -> Bool {
  any visit in visits {
    visit.person == person
      and visit.weak <= weak
      and (route.max_generations is none or visit.links <= links)
  }
}

spec fn is_followed(
  pedigree: Pedigree,
  route: Route,
  minimum: Int,
  visits: [Visit],
  from: Visit,
  step: Step,
) -> Bool {
  if pedigree.permits(route, from.person, from.links, step) {
    matches(route, visits, step.to, from.links + 1, from.weak + weakness(step, minimum))
  }
}

// Whether every step out of the visit is matched.
spec fn is_done(
  pedigree: Pedigree,
  route: Route,
  minimum: Int,
  visits: [Visit],
  visit: Visit,
) -> Bool {
  visit.person < pedigree.steps.size and every step in pedigree.steps[visit.person] {
    is_followed(pedigree, route, minimum, visits, visit, step)
  }
}

spec fn points_to_visits(latest: [Size?], visits: [Visit]) -> Bool {
  every person, found in latest {
    if found is some(at) { at < visits.size and visits[at].person == person }
  }
}

proof fn path_is_a_walk(pedigree: Pedigree, route: Route, minimum: Int, visits: [Visit], at: Size) {
  require at < visits.size, are_sound(pedigree, route, minimum, visits)
  claim pedigree.is_walk(route, path_to(visits, at))
  claim pedigree.end_of(path_to(visits, at)) == visits[at].person
  claim path_to(visits, at).size == visits[at].links
  claim count_below(path_to(visits, at), minimum) == visits[at].weak
  decreases at

  if visits[at].came is some((before, _)) {
    path_is_a_walk(pedigree, route, minimum, visits, before)
  }
}

proof fn every_walk_is_matched(
  pedigree: Pedigree,
  route: Route,
  minimum: Int,
  visits: [Visit],
  steps: [Step],
) {
  require visits.size > 0, are_sound(pedigree, route, minimum, visits)
  require every visit in visits { is_done(pedigree, route, minimum, visits, visit) }
  require pedigree.is_walk(route, steps)
  claim matches(route, visits, pedigree.end_of(steps), steps.size, count_below(steps, minimum))

  if steps.last() is some(last) {
    before = steps[..steps.size - 1]
    every_walk_is_matched(pedigree, route, minimum, visits, before)
  }
}
