// Compares `assess` with a model that tries every line, on small trees. The model is written from
// the rules' words, and shares no code with the library.
import random
import ./dated_model
import ./families { Family, random_classes, random_conflicts, random_family }
import ./lines { Line }
import ./membership { assess }
import ./screening { Screening }
import ./society { Class, Route, Standing }
import ./tree { Person }

// A family, with what the model of dates says of its links and its approved ancestor.
data Model { family: Family, could_apply: Bool, is_usable: List<Bool>, approved: Text? }

fn Model.of(family: Family, screening: Screening) -> Model {
  findings = dated_model.check_screening(family, screening)
  Model {
    family,
    could_apply: dated_model.could_apply(family),
    is_usable: findings.map(finding => finding == :usable),
    approved: dated_model.approved_id(family),
  }
}

const no_links = 100  // The rating of a line that has no link to weaken it.

fn Family.member(self, id: Str) -> Person {
  @people.first_where(each => each.id == id) else panic("{id} is in the family")
}

// Whether they do by links of at least the minimum strength.
fn Family.descends_from(self, id: Str, ancestor: Str, minimum: Int) -> Bool {
  var found = Set<Text>.of([id])
  for _ in @people {
    for at, link in @parentages {
      if found.has(link.child) and @strength(at) >= minimum { _ = found.add(link.parent) }
    }
  }

  found.has(ancestor)
}

// Every line by the route, as the positions of its links: the parentages and then the marriages.
fn Model.all_lines(self, route: Route) -> List<List<Int>> {
  if not @could_apply { return [] }
  if route.through_marriage.is_empty() { return @lines_from("0", route, []) }

  var found = List<List<Int>>()
  for at, wedding in @family.marriages {
    (one, other) = wedding.spouses
    if (one == "0") == (other == "0") or not @is_usable[@family.parentages.size + at] { continue }
    spouse = @family.member(if one == "0" { other } else { one })
    standing: Standing = if wedding.divorced {
      :divorced
    } else if dated_model.is_living(@family, spouse.id) {
      :current
    } else {
      :widowed
    }

    if not route.through_marriage.has(standing) { continue }
    for rest in @lines_from(spouse.id, route, []) {
      found.push([@family.parentages.size + at] + rest)
    }
  }

  found
}

// `below` has the line's earlier generations, to which it never comes back.
fn Model.lines_from(self, id: Str, route: Route, below: List<Text>) -> List<List<Int>> {
  var found = List<List<Int>>()
  is_goal = match route.to {
    :approved_ancestor => id != "0" and @approved == id
    :clan_surname => @family.member(id).surname == "Gunn"
    :associated_surname => @family.member(id).surname == "Wilson"
  }

  if is_goal { found.push([]) }
  if route.max_generations is some(limit) and below.size == limit { return found }

  for at, link in @family.parentages {
    if link.child != id or link.parent == "0" or not @is_usable[at] { continue }
    if link.parent == id or below.has(link.parent) { continue }
    if link.adopted and not route.adoption { continue }
    if route.parents == :fathers_only and link.role == :mother { continue }
    if route.parents == :mothers_only and link.role == :father { continue }
    for rest in @lines_from(link.parent, route, below + [id]) { found.push([at] + rest) }
  }

  found
}

fn Model.rating(self, line: [Int]) -> Int {
  line.map(link => @family.strength(link)).min() else no_links
}

fn Model.lacking(self, line: [Int], class: Class) -> List<Int> {
  line.filter(link => @family.strength(link) < class.minimum_strength)
}

fn Family.assessed(self, classes: [Class]) -> membership.Assessment {
  assess(@society(classes), @tree())
}

// Checks that the line is one that its route allows, and returns its links.
fn Model.checked(self, line: Line, class: Class) -> List<Int> {
  links = line.steps.map(step => Int(step.link))
  expect @all_lines(class.routes[line.route]).has(links)
  expect (line.weakest().map(step => Int(step.strength)) else no_links) == @rating(links)
  links
}

// A class is called blocked just when it would have a line if nothing were set aside.
fn Model.check_no_usable_line(self, class: Class, verdict: membership.Verdict) {
  unscreened = Model { ..self, could_apply: true, is_usable: @is_usable.map(_ => true) }
  if verdict is :blocked(line) {
    expect unscreened.all_lines(class.routes[line.route])
      .has(line.steps.map(step => Int(step.link)))
    expect line.steps.is_empty() == class.routes.any(route => unscreened.all_lines(route).has([]))
  } else {
    expect verdict == :no_line and class.routes.all(route => unscreened.all_lines(route).is_empty())
  }
}

// Returns whether the class is supported.
fn Model.check_verdict(self, class: Class, verdict: membership.Verdict) -> Bool {
  candidates = class.routes.flat_map(route => @all_lines(route))
  best = candidates.map(line => (@rating(line), -line.size)).max() else {
    @check_no_usable_line(class, verdict)
    return false
  }

  if best.0 >= class.minimum_strength {
    expect verdict is :supported(line)
      and (@rating(@checked(line, class)), -line.steps.size) == best
    return true
  }

  :too_weak(strongest, nearest) = verdict else panic("the line is too weak")
  expect (@rating(@checked(strongest, class)), -strongest.steps.size) == best
  needed = @lacking(@checked(nearest, class), class)
  expect nearest.links_below(class.minimum_strength).map(step => Int(step.link)) == needed
  expect needed.size == candidates.map(line => @lacking(line, class).size).min()

  // The records that were named do earn the class, unless they also strengthen a line that was set
  // aside.
  mended = @family.strengthened(needed, class.minimum_strength)
  expect mended.assessed([class]).recommended == 0
    or dated_model.strengthens_a_lost_line(@family, mended, @is_usable)
  false
}

fn check_verdicts(edit rng: random.Rng, family: Family) -> membership.Assessment {
  classes = random_classes(edit rng)
  assessment = family.assessed(classes)
  model = Model.of(family, assessment.screening)
  supported =
    List.filled_by(classes.size, at => model.check_verdict(classes[at], assessment.verdicts[at]))
  expect assessment.recommended == supported.find(true)
  expect assessment.recommended is none or dated_model.could_apply(family)
  assessment
}

test "every verdict agrees with trying every line" (seed: u64) {
  var rng = random.new(seed)
  for _ in 0..5 {
    family = random_family(edit rng)
    assessment = check_verdicts(edit rng, family)
    for at, link in family.parentages {
      expect (assessment.screening.faults[at] is not none)
        == family.descends_from(link.parent, link.child, family.strength(at))
    }
  }
}

test "on dated trees, every verdict agrees with trying every line that's possible" (seed: u64) {
  var rng = random.new(seed)
  for _ in 0..10 {
    family = random_conflicts(edit rng)
    _ = check_verdicts(edit rng, family)
  }
}
