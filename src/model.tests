// Compares `assess` with a model that tries every line, on small undated trees. The model is
// written from the rules' words, and shares no code with the library.
import random
import ./families { Family, random_class, random_family }
import ./lines { Line }
import ./membership { assess }
import ./samples { evidence }
import ./society { Class, Route, Standing }
import ./tree { Person }

const no_links = 100  // The rating of a line that has no link to weaken it.

fn Family.member(self, id: Str) -> Person {
  @people.first_where(each => each.id == id) else panic("{id} is in the family")
}

fn Family.descends_from(self, id: Str, ancestor: Str) -> Bool {
  var found = Set<Text>.of([id])
  for _ in @people {
    for link in @parentages {
      if found.has(link.child) { _ = found.add(link.parent) }
    }
  }

  found.has(ancestor)
}

// Every line by the route, as the positions of its links: the parentages and then the marriages.
fn Family.all_lines(self, route: Route) -> List<List<Int>> {
  if route.through_marriage.is_empty() { return @lines_from("0", route, 0) }

  var found = List<List<Int>>()
  for at, wedding in @marriages {
    (one, other) = wedding.spouses
    if (one == "0") == (other == "0") { continue }
    spouse = @member(if one == "0" { other } else { one })
    standing: Standing = if wedding.divorced {
      :divorced
    } else if spouse.died is none {
      :current
    } else {
      :widowed
    }

    if not route.through_marriage.has(standing) { continue }
    for rest in @lines_from(spouse.id, route, 0) { found.push([@parentages.size + at] + rest) }
  }

  found
}

fn Family.lines_from(self, id: Str, route: Route, generations: Int) -> List<List<Int>> {
  var found = List<List<Int>>()
  is_goal = match route.to {
    :approved_ancestor => id != "0" and @member(id).approved_as == "A"
    :clan_surname => @member(id).surname == "Gunn"
    :associated_surname => @member(id).surname == "Wilson"
  }

  if is_goal { found.push([]) }
  if route.max_generations is some(limit) and generations == limit { return found }

  for at, link in @parentages {
    if link.child != id or link.parent == "0" or @descends_from(link.parent, id) { continue }
    if link.adopted and not route.adoption { continue }
    if route.parents == :fathers_only and link.role == :mother { continue }
    if route.parents == :mothers_only and link.role == :father { continue }
    for rest in @lines_from(link.parent, route, generations + 1) { found.push([at] + rest) }
  }

  found
}

fn Family.strength(self, link: Int) -> Int {
  items = if link < @parentages.size {
    @parentages[link].evidence
  } else {
    @marriages[link - @parentages.size].evidence
  }

  items.first()?.kind.to_int() else 0
}

fn Family.rating(self, line: [Int]) -> Int { line.map(link => @strength(link)).min() else no_links }

fn Family.lacking(self, line: [Int], class: Class) -> List<Int> {
  line.filter(link => @strength(link) < class.minimum_strength)
}

fn Family.assessed(self, classes: [Class]) -> membership.Assessment {
  assess(@society(classes), @tree())
}

// Checks that the line is one that its route allows, and returns its links.
fn Family.checked(self, line: Line, class: Class) -> List<Int> {
  links = line.steps.map(step => Int(step.link))
  expect @all_lines(class.routes[line.route]).has(links)
  expect (line.weakest().map(step => Int(step.strength)) else no_links) == @rating(links)
  links
}

// Returns whether the class is supported.
fn Family.check_verdict(self, class: Class, verdict: membership.Verdict) -> Bool {
  candidates = class.routes.flat_map(route => @all_lines(route))
  best = candidates.map(line => (@rating(line), -line.size)).max() else {
    expect verdict is :no_line | :blocked(_)
    return false
  }

  if best.0 >= class.minimum_strength {
    expect verdict is :supported(line)
      and (@rating(@checked(line, class)), -line.steps.size) == best
    return true
  }

  :too_weak(strongest, nearest) = verdict else panic("the line is too weak")
  expect (@rating(@checked(strongest, class)), -strongest.steps.size) == best
  needed = @lacking(@checked(nearest, class), class)
  expect nearest.links_below(class.minimum_strength).map(step => Int(step.link)) == needed
  expect needed.size == candidates.map(line => @lacking(line, class).size).min()

  // The records that were named do earn the class.
  var mended = self
  for link in needed {
    record = evidence(class.minimum_strength)
    if link < @parentages.size {
      mended.parentages[link].evidence += record
    } else {
      mended.marriages[link - @parentages.size].evidence += record
    }
  }

  expect mended.assessed([class]).recommended == 0
  false
}

test "every verdict agrees with trying every line" (seed: u64) {
  var rng = random.new(seed)
  for _ in 0..5 {
    family = random_family(edit rng)
    classes = [random_class(edit rng), random_class(edit rng), random_class(edit rng)]
    assessment = family.assessed(classes)
    supported =
      List.filled_by(classes.size, at => family.check_verdict(classes[at], assessment.verdicts[at]))
    expect assessment.recommended == supported.find(true)

    for at, link in family.parentages {
      expect (assessment.screening.faults[at] is not none)
        == family.descends_from(link.parent, link.child)
    }
  }
}
