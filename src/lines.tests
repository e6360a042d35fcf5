import random
import ./samples { father, marriage, mother, pedigree_of, person, tree_of }
import ./tree { Marriage, Parentage }

const descent = Route { to: :clan_surname, parents: :either, adoption: true }

// Only "Gunn" and "Gun" bear the name.
fn family(parentages: [Parentage], marriages: [Marriage] = []) -> Pedigree {
  people = ["me", "a", "b", "c", "Gunn", "Gun"].map(id => person(id, surname: id))
  pedigree_of(tree_of(people, parentages, marriages))
}

fn links(line: Line?) -> List<Size> {
  (line else panic("there's a line")).steps.map(step => step.link)
}

test "the line whose weakest link is strongest wins, however strong the rest of another is" {
  pedigree = family([
    father("me", "a", 9),
    father("a", "Gunn", 3),
    mother("me", "b", 5),
    mother("b", "c", 4),
    father("c", "Gun", 4),
  ])
  line = strongest(pedigree, [descent]) else panic("there's a line")
  expect links(line) == [2, 3, 4]
  expect line.weakest()?.link == 3
}

test "of equally strong lines the shortest wins, by whichever route" {
  pedigree =
    family([father("me", "a", 9), father("a", "Gunn", 5)], [marriage("me", "Gun", strength: 5)])
  line = strongest(pedigree, [descent, Route { ..descent, through_marriage: [:current] }])
  expect links(line) == [2] and line?.route == 1
}

test "a weaker way to an ancestor is kept when the stronger is too long" {
  pedigree = family([
    father("me", "a", 2),
    mother("me", "b", 9),
    father("b", "a", 9),
    father("a", "Gunn", 9),
  ])
  expect links(strongest(pedigree, [descent])) == [1, 2, 3]
  expect links(strongest(pedigree, [Route { ..descent, max_generations: 2 }])) == [0, 3]
  expect strongest(pedigree, [Route { ..descent, max_generations: 1 }]) is none
}

test "the line that needs the fewest records may not be the strongest" {
  pedigree = family([
    father("me", "a", 5),
    father("a", "Gunn", 5),
    mother("me", "b", 9),
    father("b", "Gun", 0),
  ])
  expect links(strongest(pedigree, [descent])) == [0, 1]
  expect links(nearest(pedigree, [descent], 6)) == [2, 3]
}

test "a line never runs down to a child or across an ancestor's marriage" {
  pedigree = family([father("me", "a"), father("Gunn", "a")], [marriage("a", "Gun")])
  expect strongest(pedigree, [descent, Route { ..descent, through_marriage: [:current] }]) is none
}

test "a ladder, where each longer way has fewer weak links, doesn't swell the search" {
  people = List.filled_by(201, at => person("{at}"))
  parentages = List.filled_by(200, at => mother("{at}", "{at + 1}", 9))
    + List.filled_by(100, at => father("{2 * at}", "{2 * at + 2}", 1))
  expect explore(pedigree_of(tree_of(people, parentages)), descent, 5).size <= 2 * people.size
}

test "nobody is visited more than twice, or twice for each generation allowed" (seed: u64) {
  var rng = random.new(seed), parentages = List<Parentage>()
  for _ in 0..80 {
    child = rng.below(27)
    parentages.push(father("{child}", "{child + 1 + rng.below(3)}", rng.below(10)))
  }

  pedigree = pedigree_of(tree_of(List.filled_by(30, at => person("{at}")), parentages))
  limit: u32? = if rng.below(2) == 0 { none } else { u32(1 + rng.below(12)) }
  visits = explore(pedigree, Route { ..descent, max_generations: limit }, rng.below(10))
  for at in 0..30 {
    expect visits.count(visit => visit.person == at) <= 2 * (limit else 1)
  }
}
