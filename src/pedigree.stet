// A screened tree as the society sees it, and what makes a line through it qualify.
import ./screening { Screening }
import ./society { Route, Society, Spellings, Standing, Strength, is_listed, is_rated, strength_of }
import ./tree { Role, Tree }

// `marks` and `steps` have an item for each person.
pub data Pedigree {
  applicant: Size,
  is_applicant_possible: Bool,
  marks: List<Marks>,
  steps: List<List<Step>>,
}

pub data Marks { is_approved: Bool, has_clan_surname: Bool, has_associated_surname: Bool }

// A usable link, followed away from the applicant. `link` is its position in the tree's links.
pub data Step { link: Size, from: Size, to: Size, tie: Tie, strength: Strength }
pub type Tie = parent(role: Role, is_adoption: Bool) | spouse(Standing)

pub fn Pedigree.of(society: Society, tree: Tree, screening: Screening) -> Pedigree {
  claim result.applicant == tree.applicant and result.marks.size == tree.people.size
  claim result.is_applicant_possible == (screening.people[tree.applicant].lifetime is :possible(_))
  claim result.has_only_usable_steps(society, tree, screening)

  // No usable link is left out.
  claim every at in 0..tree.links.size {
    if screening.faults[at] is none and step_along(society, tree, screening, at) is some(step) {
      step.from < result.steps.size and result.steps[step.from].has(step)
    }
  }

  // A name never makes anyone an approved ancestor.
  claim every at, marks in result.marks {
    marks.is_approved == (screening.people[at].approval is :confirmed(_))
  }

  // Each person's own surname is looked up in each of the society's lists.
  claim every at, marks in result.marks {
    marks.has_clan_surname == is_listed(society.clan_surnames, tree.people[at].surname)
      and marks.has_associated_surname
        == is_listed(society.associated_surnames, tree.people[at].surname)
  }

  clan = Spellings.of(society.clan_surnames)
  associated = Spellings.of(society.associated_surnames)
  marks = List.filled_by(tree.people.size, at => Marks {
    is_approved: screening.people[at].approval is :confirmed(_),
    has_clan_surname: clan.has(tree.people[at].surname),
    has_associated_surname: associated.has(tree.people[at].surname),
  })

  var steps = List.filled(tree.people.size, List<Step>())
  for at in 0..tree.links.size {
    if screening.faults[at] is none and step_along(society, tree, screening, at) is some(step) {
      steps[step.from].push(step)
    }
  }

  is_applicant_possible = screening.people[tree.applicant].lifetime is :possible(_)
  Pedigree { applicant: tree.applicant, is_applicant_possible, marks, steps }
}

// Puts back the links that were set aside, with no strength, and overlooks the applicant's dates.
// This is only for showing what stands in an applicant's way, and no class is ever supported from
// it.
pub fn Pedigree.with_set_aside(
  self,
  society: Society,
  tree: Tree,
  screening: Screening,
) -> Pedigree {
  var steps = @steps
  for at, fault in screening.faults {
    if fault is not none and step_along(society, tree, screening, at) is some(step) {
      steps[step.from].push(Step { ..step, strength: 0 })
    }
  }

  Pedigree { ..self, is_applicant_possible: true, steps }
}

// Of the marriages, only the applicant's own lead anywhere.
fn step_along(society: Society, tree: Tree, screening: Screening, at: Size) -> Step? {
  claim if result is some(step) {
    step.link == at and step.is_faithful(society, tree, screening)
  }

  claim (result is not none)
    == (tree.links[at].is_parentage()
      or tree.links[at].from == tree.applicant
      or tree.links[at].to == tree.applicant)

  link = tree.links[at]
  strength = strength_of(society, link.evidence)
  match link.bond {
    :parentage(role, is_adoption) => Step {
      link: at,
      from: link.from,
      to: link.to,
      tie: :parent(role, is_adoption),
      strength,
    }
    :marriage(_, is_divorced) => {
      to = try link.other_than(tree.applicant)
      tie = Tie.spouse(standing(is_divorced, not screening.people[to].is_living))
      Step { link: at, from: tree.applicant, to, tie, strength }
    }
  }
}

table standing(is_divorced: Bool, has_spouse_died: Bool) -> Standing {
  true  | _     => :divorced
  false | true  => :widowed
  false | false => :current
}

// Whether a line by this route, of `links_so_far` links that end at `person`, may go on by `step`.
pub fn Pedigree.allows(self, route: Route, person: Size, links_so_far: Size, step: Step) -> Bool {
  claim result == @permits(route, person, links_so_far, step)

  needs_marriage = not route.through_marriage.is_empty()
  if step.to == @applicant { return false }

  match step.tie {
    :spouse(standing) => person == @applicant and route.through_marriage.has(standing)
    :parent(role, is_adoption) => {
      generation = if needs_marriage { links_so_far } else { links_so_far + 1 }
      not (needs_marriage and person == @applicant)
        and follows(route.parents, role)
        and (route.adoption or not is_adoption)
        and not (route.max_generations is some(limit) and generation > limit)
    }
  }
}

table follows(parents: society.Parents, role: Role) -> Bool {
  :either       | _       => true
  :fathers_only | :father => true
  :mothers_only | :mother => true
  _             | _       => false
}

// Whether a line by this route may end at `person`. The applicant's own surname can count if their
// dates are possible, but they aren't their own ancestor or their own spouse.
pub fn Pedigree.is_goal(self, route: Route, person: Size) -> Bool {
  claim result == @may_end_at(route, person)

  marks = @marks[person]
  if person == @applicant
      and (not @is_applicant_possible
        or route.to == :approved_ancestor
        or not route.through_marriage.is_empty()) {
    return false
  }

  match route.to {
    :approved_ancestor => marks.is_approved
    :clan_surname => marks.has_clan_surname
    :associated_surname => marks.has_associated_surname
  }
}

// The rest of this file says what a qualifying line is, for the claims.

// Whether the step says just what its link in the tree says.
pub spec fn Step.is_faithful(self, society: Society, tree: Tree, screening: Screening) -> Bool {
  link = tree.links.get(@link) else return false
  is_rated(society, link.evidence, @strength) and match link.bond {
    :parentage(role, is_adoption) =>
      @from == link.from and @to == link.to and @tie == :parent(role, is_adoption)
    :marriage(_, is_divorced) => @from == tree.applicant
      and ((@from, @to) == (link.from, link.to) or (@from, @to) == (link.to, link.from))
      and @to < screening.people.size
      and @tie is :spouse(standing)
      and (standing == :divorced) == is_divorced
      and if not is_divorced { (standing == :current) == screening.people[@to].is_living }
  }
}

pub spec fn Step.is_usable(self, society: Society, tree: Tree, screening: Screening) -> Bool {
  @is_faithful(society, tree, screening)
    and @link < screening.faults.size
    and screening.faults[@link] is none
}

pub spec fn Pedigree.has_only_usable_steps(
  self,
  society: Society,
  tree: Tree,
  screening: Screening,
) -> Bool {
  every person, steps in @steps {
    every step in steps {
      step.from == person and step.is_usable(society, tree, screening)
    }
  }
}

pub spec fn Pedigree.permits(
  self,
  route: Route,
  person: Size,
  links_so_far: Int,
  step: Step,
) -> Bool {
  marriages = if route.through_marriage.size > 0 { 1 } else { 0 }
  is_marriage_due = marriages == 1 and person == @applicant
  step.to != @applicant and match step.tie {
    :spouse(standing) => is_marriage_due and route.through_marriage.has(standing)
    :parent(role, is_adoption) => not is_marriage_due
      and if is_adoption { route.adoption }
      and if route.parents == :fathers_only { role == :father }
      and if route.parents == :mothers_only { role == :mother }
      and if route.max_generations is some(limit) { links_so_far + 1 - marriages <= limit }
  }
}

pub spec fn Pedigree.may_end_at(self, route: Route, person: Size) -> Bool {
  person < @marks.size
    and if person == @applicant { @is_applicant_possible }
    and if route.through_marriage.size > 0 { person != @applicant }
    and if route.to == :approved_ancestor { person != @applicant and @marks[person].is_approved }
    and if route.to == :clan_surname { @marks[person].has_clan_surname }
    and if route.to == :associated_surname { @marks[person].has_associated_surname }
}

pub spec fn Pedigree.end_of(self, steps: [Step]) -> Size {
  if steps.size == 0 { @applicant } else { steps[steps.size - 1].to }
}

pub spec fn Pedigree.leads_on(
  self,
  route: Route,
  person: Size,
  links_so_far: Int,
  step: Step,
) -> Bool {
  person < @steps.size and @steps[person].has(step) and @permits(route, person, links_so_far, step)
}

// Whether the steps run unbroken from the applicant, and the route permits each of them.
pub spec fn Pedigree.is_walk(self, route: Route, steps: [Step]) -> Bool {
  last = steps.last() else return true
  before = steps[..steps.size - 1]
  @is_walk(route, before) and @leads_on(route, @end_of(before), before.size, last)
}

pub spec fn Pedigree.qualifies(self, route: Route, steps: [Step]) -> Bool {
  @is_walk(route, steps) and @may_end_at(route, @end_of(steps))
}

// In a walk, each step starts where the one before it ended, and the route permits it there.
pub proof fn each_step_leads_on(pedigree: Pedigree, route: Route, steps: [Step], at: Size) {
  require pedigree.is_walk(route, steps), at < steps.size
  claim pedigree.leads_on(
    route,
    if at == 0 { pedigree.applicant } else { steps[at - 1].to },
    at,
    steps[at],
  )

  if at < steps.size - 1 {
    each_step_leads_on(pedigree, route, steps[..steps.size - 1], at)
  }
}
