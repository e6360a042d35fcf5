import ./dates
import ./samples { adoptive, father, marriage, mother, person, society_with, tree_of }
import ./tree { Marriage, Parentage }

const lineal = Route { to: :approved_ancestor, parents: :either, adoption: false }
const named = Route { to: :clan_surname, parents: :either, adoption: true }
const married = Route { ..named, through_marriage: [:current] }

fn assessed(
  people: [tree.Person],
  parentages: [Parentage],
  marriages: [Marriage] = [],
) -> Assessment {
  rules = society_with([
    Class { name: "Lineal", minimum_strength: 7, routes: [lineal] },
    Class { name: "Full", minimum_strength: 5, routes: [named] },
    Class { name: "Associate", minimum_strength: 3, routes: [married] },
  ])

  assess(rules, tree_of(people, parentages, marriages))
}

fn family() -> List<tree.Person> {
  [person("me"), person("dad"), person("mum"), person("george", surname: "Gunn", approved_as: "A")]
}

fn needed(verdict: Verdict, minimum: Int) -> List<Size> {
  :too_weak(_, nearest) = verdict else panic("the line is too weak")
  nearest.links_below(minimum).map(step => step.link)
}

table class_earned(strength: Int) -> Size? {
  7..=9 => 0
  5..=6 => 1
  else  => none
}

test "the weakest link decides the class" {
  strength = each(0..10)
  expect assessed(family(), [father("me", "dad"), father("dad", "george", strength)]).recommended
    == class_earned(strength)
}

test "an adoption earns only the classes whose rules accept it" {
  assessment = assessed(family(), [adoptive(father("me", "dad")), father("dad", "george")])
  expect assessment.recommended == 1 and assessment.verdicts[0] == :no_line
}

test "a marriage record is named when it's what's lacking" {
  assessment = assessed(family(), [], [marriage("me", "george", strength: 2)])
  expect assessment.recommended is none
  expect needed(assessment.verdicts[2], 3) == [0]
  expect assessed(family(), [], [marriage("me", "george", strength: 3)]).recommended == 2
}

test "the records named are the fewest, and on the strongest line if that's as few" {
  by_mum = [mother("me", "mum"), father("mum", "george", 1)]
  expect needed(
    assessed(family(), by_mum + [father("me", "dad", 6), father("dad", "george", 6)]).verdicts[0],
    7,
  ) == [1]
  expect needed(
    assessed(family(), by_mum + [father("me", "dad", 7), father("dad", "george", 6)]).verdicts[0],
    7,
  ) == [3]
}

test "a namesake of an approved ancestor isn't that ancestor" {
  namesake = tree.Person { ..person("other"), name: "George Gunn" }
  approved = tree.Person { ..person("george", approved_as: "A"), name: "George Gunn" }
  expect assessed([person("me"), namesake, approved], [father("me", "other")]).verdicts[0]
    == :no_line
}

test "a namesake's parents aren't borrowed" {
  people = family() + [tree.Person { ..person("other"), name: "dad" }]
  expect assessed(people, [father("me", "dad"), father("other", "george")]).recommended is none
}

test "a line through an impossible link supports nothing, and is named" {
  people = [person("me", "1980"), person("dad"), person("ann", surname: "Gunn", approved_as: "B")]
  assessment = assessed(people, [father("me", "dad"), mother("dad", "ann")])
  expect assessment.recommended is none
  expect assessment.verdicts[0] is :blocked(line) and line.steps.map(step => step.link) == [0, 1]
}

test "an applicant whose own dates are impossible gets no class, even by their own surname" {
  people = [person("me", "1800", "1850", surname: "Gunn")] + family()[1..]
  assessment = assessed(people, [father("me", "george")])
  expect assessment.verdicts[0] is :blocked(_) and assessment.recommended is none
  expect assessment.verdicts[1] == :blocked(Line { route: 0, steps: [] })
}

// The class of an applicant, born in 1935, who married in 1955. The register's "W" died in 1990.
fn class_by_marriage_to(spouse: tree.Person) -> Text? {
  var rules = society_with(society.Standing.all.map(standing => Class {
    name: standing.name,
    minimum_strength: 1,
    routes: [Route { ..named, through_marriage: [standing] }],
  }))

  rules.approved_ancestors.push(society.ApprovedAncestor {
    id: "W",
    name: "William Gunn",
    died: dates.parse("1990"),
  })

  couple = tree_of([person("me", "1935"), spouse], [], [marriage("me", spouse.id, "1955")])
  rules.classes[try assess(rules, couple).recommended].name
}

test "a death in the register ends a marriage" {
  expect class_by_marriage_to(person("x", surname: "Gunn")) == "current"
  expect class_by_marriage_to(person("x", surname: "Gunn", approved_as: "W")) == "widowed"
}

test "a spouse who is too old to be alive has died, though no death is given" {
  expect class_by_marriage_to(person("x", "1906", surname: "Gunn")) == "current"
  expect class_by_marriage_to(person("x", "1905", surname: "Gunn")) == "widowed"
}
