import ./samples { adoptive, father, marriage, mother, pedigree_of, person, tree_of }

const any_descent = Route { to: :clan_surname, parents: :either, adoption: true }

// The people whom a line may go on to from `from`, after that many links.
fn Pedigree.onward(self, route: Route, from: Size = 0, links: Size = 0) -> List<Size> {
  @steps[from].filter(step => @allows(route, from, links, step)).map(step => step.to)
}

test "the rules say which parents count" {
  people = ["me", "dad", "mum", "new dad", "new mum", "impossible"].map(
    id => person(id, died: if id == "impossible" { "1800" } else { "" })
  )
  pedigree = pedigree_of(tree_of(people, [
    father("me", "dad"),
    mother("me", "mum"),
    adoptive(father("me", "new dad")),
    adoptive(mother("me", "new mum")),
    father("me", "impossible"),
  ]))
  expect pedigree.onward(any_descent) == [1, 2, 3, 4]
  expect pedigree.onward(Route { ..any_descent, adoption: false }) == [1, 2]
  expect pedigree.onward(Route { ..any_descent, parents: :fathers_only }) == [1, 3]
  expect pedigree.onward(Route { ..any_descent, parents: :mothers_only, adoption: false }) == [2]
  expect pedigree.onward(Route { ..any_descent, max_generations: 0 }) == []
}

test "the rules say which spouses count, and generations count from the spouse" {
  people = [
    person("me"),
    person("wife"),
    person("late", died: "2000"),
    person("former"),
    person("x"),
    person("y"),
  ]
  marriages = [
    marriage("me", "wife"),
    marriage("late", "me"),
    tree.Marriage { ..marriage("me", "former"), divorced: true },
    marriage("wife", "y"),
  ]
  pedigree = pedigree_of(tree_of(people, [father("wife", "x"), father("me", "y")], marriages))
  expect pedigree.onward(any_descent) == [5]
  expect pedigree.onward(Route { ..any_descent, through_marriage: [:widowed] }) == [2]

  route = Route { ..any_descent, through_marriage: [:current, :divorced], max_generations: 1 }
  expect pedigree.onward(route) == [1, 3]
  expect pedigree.onward(route, 1, 1) == [4]
  expect pedigree.onward(Route { ..route, max_generations: 0 }, 1, 1) == []
}

test "the applicant can bear the name, but isn't their own ancestor or spouse" {
  pedigree = pedigree_of(tree_of([person("me", surname: "GUN", approved_as: "A")], []))
  expect pedigree.is_goal(any_descent, 0)
  expect not pedigree.is_goal(Route { ..any_descent, to: :associated_surname }, 0)
  expect not pedigree.is_goal(Route { ..any_descent, to: :approved_ancestor }, 0)
  expect not pedigree.is_goal(Route { ..any_descent, through_marriage: [:current] }, 0)
}
