import ./samples { adoptive, father, mother, person, society_with, tree_of }
import ./tree { Parentage, Person }

fn found(people: [Person], parentages: [Parentage]) -> List<Caution> {
  rules = society_with([])
  family = tree_of(people, parentages)
  find(rules, family, screening.screen(rules, family))
}

fn trio() -> List<Person> { [person("me"), person("a"), person("b")] }

expect found(trio(), [father("me", "a", 10)]) == [:unknown_evidence(0, "10")]
expect found(trio(), [father("me", "a"), mother("b", "a")]) == [:father_and_mother(1, 0)]

test "only two usable birth parents in one role are rivals" {
  expect found(trio(), [father("me", "a"), father("me", "b")]) == [:rival_parents(1, 0)]
  expect found(trio(), [
    father("me", "a"),
    each(mother("me", "b"), adoptive(father("me", "b")), father("me", "a"), father("me", "me")),
  ]) == []
}

test "a namesake is pointed out, unless the tree says who the ancestor is" {
  people = [person("me"), person("george gunn")]
  expect found(people, []) == [:namesake(1, 0)]
  expect found(people + [person("x", approved_as: "A")], []) == []
}
