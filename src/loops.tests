import random
import ./families
import ./samples { adoptive, father, marriage, mother, person, society_with, tree_of }
import ./screening
import ./tree { Marriage, Parentage, Person }

fn faults_of(
  people: [Person],
  parentages: [Parentage],
  marriages: [Marriage] = [],
) -> List<Fault?> {
  screening.screen(society_with([]), tree_of(people, parentages, marriages)).faults
}

test "every link of a loop of equals is set aside, even an adoption, and no other" {
  people = [person("me"), person("a"), person("b"), person("c")]
  parentages = [
    father("me", "a"),
    father("a", "b"),
    adoptive(father("b", "a")),
    father("b", "c"),
    father("c", "c"),
  ]
  expect faults_of(people, parentages) == [none, :own_ancestor, :own_ancestor, none, :own_ancestor]
}

test "each loop loses just its weakest links, even if it shares a link with another" {
  people = [person("me"), person("a"), person("b"), person("c")]
  parentages = [father("a", "b", 5), father("b", "c", 3), father("c", "a", 3)]
  expect faults_of(people, parentages) == [none, :own_ancestor, :own_ancestor]
  expect faults_of(people, parentages + [father("b", "a", 9)])
    == [:own_ancestor, :own_ancestor, :own_ancestor, none]
}

test "a loop that the dates break keeps its other links" {
  people = [person("me", "1980"), person("a", "1950"), person("b", "1920")]
  parentages = [father("me", "a"), father("a", "b", each(0, 9)), father("b", "me")]
  expect faults_of(people, parentages) == [none, none, :conflict(:parent_too_young)]
}

test "a marriage of cousins is no loop" {
  people = [person("me"), person("dad"), person("mum"), person("elder")]
  parentages = [
    father("me", "dad"),
    mother("me", "mum"),
    father("dad", "elder"),
    father("mum", "elder"),
  ]
  expect faults_of(people, parentages, [marriage("dad", "mum")]).all(fault => fault is none)
}

fn in_loop(origin: Size) -> Fault? { :clash_in_loop(:along_line(:parent_too_young, origin)) }

// Links 0 to 3 make a loop of fathers with these strengths, from john by duncan, walter and old.
// Walter was born in 1822.
fn round_walter(
  john_born: Str,
  duncan_born: Str,
  strengths: [Int],
  more: [Parentage],
) -> List<Fault?> {
  people = [
    person("me"),
    person("john", john_born),
    person("duncan", duncan_born),
    person("walter", "1822"),
    person("old"),
    person("mum"),
  ]
  round =
    List.filled_by(4, at => father(people[1 + at].id, people[1 + (at + 1) % 4].id, strengths[at]))
  faults_of(people, round + more)
}

test "a loop loses just the oldest link of a stretch that can't fit, whatever its strengths" {
  strengths = [each(3, 9), each(3, 9), each(3, 9), each(3, 9)]
  expect round_walter("1894", "", strengths, [father("me", "john", each(0, 9))])
    == [none, none, none, in_loop(2), none]
}

test "a loop so broken keeps a weaker link further up" {
  expect round_walter("1894", "", [9, 3, 9, 9], [father("me", "walter")])
    == [none, none, none, in_loop(2), none]
}

test "a loop with one dated person, or in a side branch, loses its weakest link" {
  expect round_walter("", "", [6, 7, 7, 7], [father("me", "john")])
    == [:own_ancestor, none, none, none, none]
  expect round_walter("1894", "", [6, 7, 7, 7], []) == [:own_ancestor, none, none, none]
}

test "a line that joins a stretch partway loses its link only to a loop that's as strong" {
  expect round_walter("", "1853", [9, 9, 9, 7], [father("me", "john", 7)])
    == [in_loop(2), none, none, none, none]
  expect round_walter("", "1853", [9, 9, 9, 7], [father("me", "john", 8)])
    == [none, none, none, :own_ancestor, none]
}

test "a second line into a loop changes nothing, if it has to follow the whole stretch" {
  more = [father("me", "john"), mother("me", "mum"), father("mum", each("duncan", "walter"))]
  expect round_walter("1894", "", [6, 7, 7, 7], more)
    == [none, none, none, in_loop(2), none, none, none]
}

test "a loop that overlaps another is judged by its dates only if it's the stronger" {
  line = father("me", "john")
  expect round_walter("1894", "", [6, 7, 7, 7], [line, father("duncan", "old", 5)])
    == [none, none, none, in_loop(2), none, none]
  expect round_walter("1894", "", [6, 7, 7, 7], [line, father("duncan", "old", 6)])
    == [:own_ancestor, none, none, none, none, :own_ancestor]
}

test "a loop that its dates break loses what a line to a twin would, for the same reasons" (
  seed: u64,
) {
  var rng = random.new(seed)
  for _ in 0..20 {
    family = families.random_closed_line(edit rng)
    var opened = copy family
    edit last = opened.parentages[family.parentages.size - 1]
    entry = family.people.first_where(each => each.id == last.parent) else panic("that's an id")
    last.parent = "twin"
    opened.people.push(Person { ..entry, id: "twin" })

    // The applicant's twin wouldn't have to be alive.
    if entry.id == "0" { continue }

    faults = faults_of(family.people, family.parentages)
    without_loop = faults_of(opened.people, opened.parentages)
    for at, fault in faults {
      if fault is some(:clash_in_loop(reason)) and without_loop[at] is not none {
        expect without_loop[at] == :clash(reason)
        expect faults.count(each => each is not none) == 1
      }
    }
  }
}
