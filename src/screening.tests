import random
import ./chronology { LinkConflict }
import ./families
import ./samples { adoptive, father, marriage, mother, person, society_with, tree_of }
import ./tree { Person }

fn screened(
  people: [Person],
  parentages: [tree.Parentage],
  marriages: [tree.Marriage] = [],
) -> Screening {
  screen(society_with([]), tree_of(people, parentages, marriages))
}

test "only the impossible link is set aside" {
  people = [person("me", "1980"), person("dad", "1950"), person("mum", "1950", "1975")]
  expect screened(people, [father("me", "dad"), mother("me", "mum")]).faults
    == [none, :conflict(:parent_dead)]
}

test "no link to an impossible life is used" {
  people = [person("me", "1980"), person("dad", "1950", "1940"), person("gran")]
  screening = screened(people, [father("me", "dad"), mother("dad", "gran")])
  expect screening.people[1].lifetime == :impossible(:died_before_birth)
  expect screening.faults == [:impossible_life(1), :impossible_life(1)]
}

test "impossible marriages are set aside" {
  people = [person("me", "1980"), person("wife", "1982")]
  marriages = [
    marriage("me", "me"),
    marriage("me", "wife", "2028"),
    marriage("me", "wife", "1990"),
    marriage("wife", "me"),
  ]
  expect screened(people, [], marriages).faults
    == [:own_spouse, :married_after_application, :conflict(:no_day_to_marry), none]
}

test "every link of a loop of equals is set aside, even an adoption, and no other" {
  people = [person("me"), person("a"), person("b"), person("c")]
  parentages = [
    father("me", "a"),
    father("a", "b"),
    adoptive(father("b", "a")),
    father("b", "c"),
    father("c", "c"),
  ]
  expect screened(people, parentages).faults
    == [none, :own_ancestor, :own_ancestor, none, :own_ancestor]
}

test "each loop loses just its weakest links, even if it shares a link with another" {
  people = [person("me"), person("a"), person("b"), person("c")]
  parentages = [father("a", "b", 5), father("b", "c", 3), father("c", "a", 3)]
  expect screened(people, parentages).faults == [none, :own_ancestor, :own_ancestor]
  expect screened(people, parentages + [father("b", "a", 9)]).faults
    == [:own_ancestor, :own_ancestor, :own_ancestor, none]
}

test "a loop that the dates break keeps its other links" {
  people = [person("me", "1980"), person("a", "1950"), person("b", "1920")]
  parentages = [father("me", "a"), father("a", "b", each(0, 9)), father("b", "me")]
  expect screened(people, parentages).faults == [none, none, :conflict(:parent_too_young)]
}

test "a marriage of cousins is no loop" {
  people = [person("me"), person("dad"), person("mum"), person("elder")]
  parentages = [
    father("me", "dad"),
    mother("me", "mum"),
    father("dad", "elder"),
    father("mum", "elder"),
  ]
  expect screened(people, parentages, [marriage("dad", "mum")]).faults.all(fault => fault is none)
}

test "the register's dates count when the tree gives none" {
  people = [person("me", "1980"), person("x", approved_as: "B")]
  expect screened(people, [mother("me", "x")]).faults == [:conflict(:parent_dead)]
}

fn clash(conflict: LinkConflict, origin: Size) -> Fault? { :clash(:along_line(conflict, origin)) }

test "undated people can't hide skipped generations, and nor can strong evidence" {
  people = [person("me", "1980"), person("dad"), person("x", approved_as: "B")]
  expect screened(people, [father("me", "dad", each(0, 9)), mother("dad", "x")]).faults
    == [none, clash(:parent_dead, 0)]
}

test "undated people can't hide too many generations" {
  people = [person("me", "1980-01-01"), person("a"), person("b"), person("c", "1944-01-01")]
  parentages = [father("me", "a"), father("a", "b"), father("b", "c")]
  expect screened(people, parentages).faults == [none, none, none]

  later = people[..3] + [person("c", "1944-01-02")]
  expect screened(later, parentages).faults == [none, none, clash(:parent_too_young, 0)]
}

test "a clash is counted back from a death, if that's what leaves no room" {
  people = [person("me", "1980"), person("a"), person("b", died: "1900"), person("c", "1885")]
  expect screened(people, [father("me", "a"), father("a", "b"), father("b", "c")]).faults
    == [none, none, clash(:parent_too_young, 1)]
}

test "a marriage dates an undated spouse" {
  people = [person("me", "1980"), person("wife"), person("x", "1700")]
  expect screened(people, [father("wife", "x")], [marriage("wife", "me", "2005")]).faults
    == [clash(:parent_too_old, 1), none]
}

test "a slip in a side branch doesn't cost the applicant a line" {
  people = [person("me", "1980"), person("dad"), person("gran", "1920"), person("sister", "1882")]
  parentages = [father("me", "dad"), mother("dad", "gran"), father("sister", "dad")]
  expect screened(people, parentages).faults == [none, none, none]
}

fn disagrees_with(other: Size) -> Fault? { :clash(:between_lines(other)) }

// Links 3 and 4 make the undated x the mother of both "grandad" and "mum".
fn lines_that_meet(grandad_born: Str, more: [tree.Parentage] = []) -> List<Fault?> {
  people = [
    person("me", "1960"),
    person("dad", "1930"),
    person("mum", "1935-01-01"),
    person("grandad", grandad_born),
    person("x"),
    person("y"),
  ]
  parentages = [
    father("me", "dad"),
    mother("me", "mum"),
    father("dad", "grandad"),
    mother("grandad", "x"),
    mother("mum", "x"),
  ]
  screened(people, parentages + more).faults
}

test "an ancestor on two lines has to fit both, to the day" {
  expect lines_that_meet(each("1860", "1886-01-01"))
    == [none, none, none, disagrees_with(4), disagrees_with(3)]
  expect lines_that_meet("1886-01-02") == [none, none, none, none, none]
}

test "a third line that disagrees with neither is kept" {
  expect lines_that_meet("1860", [mother("dad", "y"), mother("y", "x")])[3..]
    == [disagrees_with(4), disagrees_with(3), none, none]
}

test "a spouse's line has to fit an ancestor whom the applicant shares" {
  people = [person("me", "1990"), person("wife", "1930"), person("x")]
  parentages = [mother("me", "x"), mother("wife", "x")]
  expect screened(people, parentages).faults == [none, none]
  expect screened(people, parentages, [marriage("me", "wife")]).faults
    == [disagrees_with(1), disagrees_with(0), none]
}

fn yields_to(other: Size) -> Fault? { :clash(:further_up(other)) }

// Statutory records give "me" undated parents who share the undated mother x. Each of `guesses` is
// born in its year, and is a further parent of "me" and a child of someone else, by these
// strengths.
fn with_guesses(guesses: [(Str, Str, Int)], more: [tree.Parentage] = []) -> List<Fault?> {
  var people = ["me", "mum", "dad", "x"].map(id => person(id)) + [person("y", "1800")]
  var parentages: List<tree.Parentage> = [
    mother("me", "mum"),
    father("me", "dad"),
    mother("mum", "x"),
    mother("dad", "x"),
  ]
  for (born, parent, strength) in guesses {
    people.push(person(born, born))
    parentages += [father("me", born, strength), mother(born, parent)]
  }

  faults = screened(people, parentages + more).faults
  expect faults[..4].all(fault => fault is none)
  List.filled_by(guesses.size, at => faults[5 + 2 * at]) + faults[4 + 2 * guesses.size..]
}

test "a weaker line that disagrees with a stronger one yields, even if that one has lost" {
  expect with_guesses([("1900", "x", 7), ("1960", "x", 5), ("1940", "x", 3), ("1905", "x", 3)])
    == [none, disagrees_with(5), none, disagrees_with(7)]
}

test "a weaker line yields to the rest of a line only if that's stronger all the way up" {
  guess = [("1990", "x", 5)]
  expect with_guesses(guess, [mother("x", "y", 6)]) == [yields_to(2), none]
  expect with_guesses(guess, [mother("x", "y", each(4, 5))]) == [none, clash(:parent_too_old, 5)]
}

test "weaker lines that are only to blame together all yield, or just the weakest" {
  expect with_guesses([("1990", "mum", 3)]) == [none]
  expect with_guesses([("1850", "dad", 3)]) == [none]
  expect with_guesses([("1990", "mum", 3), ("1850", "dad", 3)]) == [yields_to(0), yields_to(1)]
  expect with_guesses([("1990", "mum", 3), ("1850", "dad", 4)]) == [yields_to(0), none]
  expect with_guesses([("1990", "mum", 3), ("1850", "x", 3)]) == [yields_to(0), yields_to(2)]
}

test "a guess yields if it would turn a stronger line against one that has lost" {
  expect with_guesses([("1950", "x", 9), ("2003", "x", 9), ("1862", "mum", 3)])
    == [disagrees_with(7), disagrees_with(5), yields_to(0)]
}

test "a guess that only pulls two stronger lines apart yields" {
  // Person 1 has 12 as a mother, and also as an ancestor 11 generations up.
  people = List.filled_by(13, at => person("{at}")) + [person("guess", "1950")]
  lines = List.filled_by(12, at => mother("{at}", "{at + 1}")) + [mother("1", "12")]
  faults = screened(people, lines + [father("0", "guess", 0), mother("guess", "1")]).faults
  expect faults == List<Fault?>.filled(14, none) + [yields_to(0)]
}

test "a line back to the applicant yields to the applicant's own" {
  people = [person("me"), person("spouse", "2000"), person("mum", "1870")]
  parentages = [mother("me", "mum"), mother("spouse", "me")]
  expect screened(people, parentages, [marriage("me", "spouse", strength: 1)]).faults
    == [none, yields_to(0), none]
}

fn in_loop(origin: Size) -> Fault? { :clash_in_loop(:along_line(:parent_too_young, origin)) }

// Links 0 to 3 make a loop of fathers with these strengths, from john by duncan, walter and old.
// Walter was born in 1822.
fn round_walter(
  john_born: Str,
  duncan_born: Str,
  strengths: [Int],
  more: [tree.Parentage],
) -> List<Fault?> {
  people = [
    person("me"),
    person("john", john_born),
    person("duncan", duncan_born),
    person("walter", "1822"),
    person("old"),
    person("mum"),
  ]
  round =
    List.filled_by(4, at => father(people[1 + at].id, people[1 + (at + 1) % 4].id, strengths[at]))
  screened(people, round + more).faults
}

test "a loop loses just the oldest link of a stretch that can't fit, whatever its strengths" {
  strengths = [each(3, 9), each(3, 9), each(3, 9), each(3, 9)]
  expect round_walter("1894", "", strengths, [father("me", "john", each(0, 9))])
    == [none, none, none, in_loop(2), none]
}

test "a loop so broken keeps a weaker link further up" {
  expect round_walter("1894", "", [9, 3, 9, 9], [father("me", "walter")])
    == [none, none, none, in_loop(2), none]
}

test "a loop with one dated person, or in a side branch, loses its weakest link" {
  expect round_walter("", "", [6, 7, 7, 7], [father("me", "john")])
    == [:own_ancestor, none, none, none, none]
  expect round_walter("1894", "", [6, 7, 7, 7], []) == [:own_ancestor, none, none, none]
}

test "a line that joins a stretch partway loses its link only to a loop that's as strong" {
  expect round_walter("", "1853", [9, 9, 9, 7], [father("me", "john", 7)])
    == [in_loop(2), none, none, none, none]
  expect round_walter("", "1853", [9, 9, 9, 7], [father("me", "john", 8)])
    == [none, none, none, :own_ancestor, none]
}

test "a second line into a loop changes nothing, if it has to follow the whole stretch" {
  more = [father("me", "john"), mother("me", "mum"), father("mum", each("duncan", "walter"))]
  expect round_walter("1894", "", [6, 7, 7, 7], more)
    == [none, none, none, in_loop(2), none, none, none]
}

test "a loop that overlaps another is judged by its dates only if it's the stronger" {
  line = father("me", "john")
  expect round_walter("1894", "", [6, 7, 7, 7], [line, father("duncan", "old", 5)])
    == [none, none, none, in_loop(2), none, none]
  expect round_walter("1894", "", [6, 7, 7, 7], [line, father("duncan", "old", 6)])
    == [:own_ancestor, none, none, none, none, :own_ancestor]
}

test "a loop that its dates break loses what a line to a twin would, for the same reasons" (
  seed: u64,
) {
  var rng = random.new(seed)
  for _ in 0..20 {
    family = families.random_loop(edit rng)
    var opened = copy family
    edit last = opened.parentages[family.parentages.size - 1]
    entry = family.people.first_where(each => each.id == last.parent) else panic("that's an id")
    last.parent = "twin"
    opened.people.push(Person { ..entry, id: "twin" })

    // The applicant's twin wouldn't have to be alive.
    if entry.id == "0" { continue }

    faults = screened(family.people, family.parentages).faults
    without_loop = screened(opened.people, opened.parentages).faults
    for at, fault in faults {
      if fault is some(:clash_in_loop(reason)) and without_loop[at] is not none {
        expect without_loop[at] == :clash(reason)
        expect faults.count(each => each is not none) == 1
      }
    }
  }
}
