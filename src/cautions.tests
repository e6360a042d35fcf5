import random
import ./dated_model
import ./families { Family }
import ./samples { adoptive, father, marriage, mother, person, society_with, tree_of }
import ./tree { Marriage, Parentage, Person }

fn found(people: [Person], parentages: [Parentage], marriages: [Marriage] = []) -> List<Caution> {
  rules = society_with([])
  family = tree_of(people, parentages, marriages)
  find(rules, family, screening.screen(rules, family))
}

fn trio() -> List<Person> { [person("me"), person("a"), person("b")] }

expect found(trio(), [father("me", "a", 10)]) == [:unknown_evidence(0, "10")]
expect found(trio(), [father("me", "a"), mother("b", "a")]) == [:father_and_mother(1, 0)]

test "only two usable birth parents in one role are rivals" {
  expect found(trio(), [father("me", "a"), father("me", "b")]) == [:rival_parents(1, 0)]
  expect found(trio(), [
    father("me", "a"),
    each(mother("me", "b"), adoptive(father("me", "b")), father("me", "a"), father("me", "me")),
  ]) == []
}

test "a namesake is pointed out, unless the tree says who the ancestor is" {
  people = [person("me"), person("george gunn")]
  expect found(people, []) == [:namesake(1, 0)]
  expect found(people + [person("x", approved_as: "A")], []) == []
}

test "two lines that meet are pointed out if they need different birthdays for someone below" {
  // The line through "dad" needs an applicant born after 1941, and then "mum" is too young for x.
  people = [
    person("me"),
    person("dad", "1930"),
    person("mum"),
    person("grandad", "1830"),
    person("x"),
  ]
  parentages = [
    father("me", "dad"),
    mother("me", "mum"),
    father("dad", "grandad"),
    mother("grandad", "x"),
    mother("mum", "x"),
  ]
  expect found(people, parentages) == [:contradiction([0, 1, 3, 4])]
  expect found(people, parentages[..4]) == []
}

test "a mother who is also an ancestor six generations up is pointed out, with no dates at all" {
  people = List.filled_by(7, at => person("{at}"))
  line = List.filled_by(6, at => mother("{at}", "{at + 1}"))
  expect found(people, line + [mother("0", "5")]) == [:rival_parents(6, 0)]
  expect found(people, line + [mother("0", "6")])
    == [:rival_parents(6, 0), :contradiction([0, 1, 2, 3, 4, 5, 6])]
}

test "a spouse who counts as living is pointed out if their father died too long ago" {
  died = each("", "1970")
  people = [person("me", "1935"), person("husband", died: died), person("x", died: "1880")]
  expect found(people, [father("husband", "x")], [marriage("me", "husband", "1955")])
    == if died == "" { [:contradiction([0, 1])] } else { [] }
}

test "a mother is pointed out if a side branch gives her a child 130 years earlier" {
  people = [person("me", "1980"), person("mum"), person("sister", "1850")]
  expect found(people, [mother("me", "mum"), mother("sister", "mum")]) == [:contradiction([0, 1])]
}

test "a mother is pointed out if she married 180 years before the birth" {
  people = [person("me", "1980"), person("mum"), person("x")]
  expect found(people, [mother("me", "mum")], [marriage("mum", "x", "1800")])
    == [:contradiction([0, 1])]
}

test "an adoption or a divorce can't be hidden by entering the link again without it" {
  expect found(trio(), [adoptive(father("me", "a")), father("me", "a")]) == [:entered_twice(1, 0)]
  divorce = Marriage { ..marriage("me", "a"), divorced: true }
  expect found(trio(), [], [divorce, marriage("a", "me")]) == [:entered_twice(1, 0)]
}

fn join_the_same_people(one: tree.Link, other: tree.Link) -> Bool {
  one.is_parentage() == other.is_parentage()
    and ((one.from, one.to) == (other.from, other.to)
      or (not one.is_parentage() and (one.from, one.to) == (other.to, other.from)))
}

fn disagree(one: tree.Link, other: tree.Link) -> Bool {
  join_the_same_people(one, other) and match (one.bond, other.bond) {
    (:parentage(_, is_adoption), :parentage(_, is_other)) => is_adoption != is_other
    (:marriage(_, is_divorced), :marriage(_, is_other)) => is_divorced != is_other
    else => false
  }
}

test "two people's links are pointed out just when they disagree on adoption or divorce" (
  seed: u64,
) {
  var rng = random.new(seed)
  family = families.random_family(edit rng)
  links = family.tree().links
  pairs = found(family.people, family.parentages, family.marriages)
    .filter_map(caution => if caution is :entered_twice(link, other) {
      (link, other)
    } else {
      none
    })

  expect pairs.all(((link, other)) => disagree(links[link], links[other]))
  for link in links {
    expect links.any(other => disagree(link, other))
      == pairs.any(pair => join_the_same_people(link, links[pair.0]))
  }
}

// The person's usable marriages to living people, with no divorce, each with that spouse.
fn Family.marriages_of(self, id: Str, screened: Screening) -> List<(Size, Text)> {
  var current = List<(Size, Text)>()
  for at, wedding in @marriages {
    link = @parentages.size + at
    (one, other) = wedding.spouses
    if wedding.divorced or screened.faults[link] is not none or (id != one and id != other) {
      continue
    }

    spouse = if id == one { other } else { one }
    if dated_model.is_living(self, spouse) { current.push((link, spouse)) }
  }

  current
}

// Returns the people who were pointed out.
fn check_random_marriages(edit rng: random.Rng) -> List<Size> {
  var family = families.random_dated_family(edit rng)
  size = min(family.people.size, 5)
  for _ in 0..rng.below(5) {
    family.marriages.push(marriage("{rng.below(size)}", "{rng.below(size)}"))
  }

  screened = screening.screen(family.society([]), family.tree())
  spouses = family.marriages_of("0", screened).map(((_, spouse)) => spouse)
  var people = List<Size>(), expected = List<Caution>()
  for at, member in family.people {
    current = family.marriages_of(member.id, screened)
    if (at == 0 or spouses.has(member.id)) and Set.of(current.map(each => each.1)).size > 1 {
      people.push(at)
      expected.push(:current_marriages(at, current.map(each => each.0)))
    }
  }

  cautions = find(family.society([]), family.tree(), screened)
  expect cautions == cautions.filter(each => each is not :current_marriages(_, _)) + expected
  people
}

test "the applicant and their spouses are pointed out, last, just if married to several" (
  seed: u64,
) {
  var rng = random.new(seed)
  for _ in 0..20 { _ = check_random_marriages(edit rng) }
}

test "the drawn marriages point out applicants, spouses and both" {
  var rng = random.new(1), pointed_out = List<List<Size>>()
  for _ in 0..1000 { pointed_out.push(check_random_marriages(edit rng)) }
  expect pointed_out.count(people => people == [0]) >= 10
  expect pointed_out.count(people => people.size == 1 and people != [0]) >= 10
  expect pointed_out.count(people => people.size > 1) >= 10
}
