import ./chronology { LinkConflict }
import ./samples { father, marriage, mother, person, society_with, tree_of }
import ./tree { Person }

fn screened(
  people: [Person],
  parentages: [tree.Parentage],
  marriages: [tree.Marriage] = [],
) -> Screening {
  screen(society_with([]), tree_of(people, parentages, marriages))
}

test "only the impossible link is set aside" {
  people = [person("me", "1980"), person("dad", "1950"), person("mum", "1950", "1975")]
  expect screened(people, [father("me", "dad"), mother("me", "mum")]).faults
    == [none, :conflict(:parent_dead)]
}

test "no link to an impossible life is used" {
  people = [person("me", "1980"), person("dad", "1950", "1940"), person("gran")]
  screening = screened(people, [father("me", "dad"), mother("dad", "gran")])
  expect screening.people[1].lifetime == :impossible(:died_before_birth)
  expect screening.faults == [:impossible_life(1), :impossible_life(1)]
}

test "impossible marriages are set aside" {
  people = [person("me", "1980"), person("wife", "1982")]
  marriages = [
    marriage("me", "me"),
    marriage("me", "wife", "2028"),
    marriage("me", "wife", "1990"),
    marriage("wife", "me"),
  ]
  expect screened(people, [], marriages).faults
    == [:own_spouse, :married_after_application, :conflict(:no_day_to_marry), none]
}

test "the register's dates count when the tree gives none" {
  people = [person("me", "1980"), person("x", approved_as: "B")]
  expect screened(people, [mother("me", "x")]).faults == [:conflict(:parent_dead)]
}

fn clash(conflict: LinkConflict, origin: Size) -> Fault? { :clash(:along_line(conflict, origin)) }

test "undated people can't hide skipped generations, and nor can strong evidence" {
  people = [person("me", "1980"), person("dad"), person("x", approved_as: "B")]
  expect screened(people, [father("me", "dad", each(0, 9)), mother("dad", "x")]).faults
    == [none, clash(:parent_dead, 0)]
}

test "undated people can't hide too many generations" {
  people = [person("me", "1980-01-01"), person("a"), person("b"), person("c", "1944-01-01")]
  parentages = [father("me", "a"), father("a", "b"), father("b", "c")]
  expect screened(people, parentages).faults == [none, none, none]

  later = people[..3] + [person("c", "1944-01-02")]
  expect screened(later, parentages).faults == [none, none, clash(:parent_too_young, 0)]
}

test "a clash is counted back from a death, if that's what leaves no room" {
  people = [person("me", "1980"), person("a"), person("b", died: "1900"), person("c", "1885")]
  expect screened(people, [father("me", "a"), father("a", "b"), father("b", "c")]).faults
    == [none, none, clash(:parent_too_young, 1)]
}

test "a marriage dates an undated spouse" {
  people = [person("me", "1980"), person("wife"), person("x", "1700")]
  expect screened(people, [father("wife", "x")], [marriage("wife", "me", "2005")]).faults
    == [clash(:parent_too_old, 1), none]
}

test "a slip in a side branch doesn't cost the applicant a line" {
  people = [person("me", "1980"), person("dad"), person("gran", "1920"), person("sister", "1882")]
  parentages = [father("me", "dad"), mother("dad", "gran"), father("sister", "dad")]
  expect screened(people, parentages).faults == [none, none, none]
}

fn disagrees_with(other: Size) -> Fault? { :clash(:between_lines(other)) }

// Links 3 and 4 make the undated x the mother of both "grandad" and "mum".
fn lines_that_meet(grandad_born: Str, more: [tree.Parentage] = []) -> List<Fault?> {
  people = [
    person("me", "1960"),
    person("dad", "1930"),
    person("mum", "1935-01-01"),
    person("grandad", grandad_born),
    person("x"),
    person("y"),
  ]
  parentages = [
    father("me", "dad"),
    mother("me", "mum"),
    father("dad", "grandad"),
    mother("grandad", "x"),
    mother("mum", "x"),
  ]
  screened(people, parentages + more).faults
}

test "an ancestor on two lines has to fit both, to the day" {
  expect lines_that_meet(each("1860", "1886-01-01"))
    == [none, none, none, disagrees_with(4), disagrees_with(3)]
  expect lines_that_meet("1886-01-02") == [none, none, none, none, none]
}

test "a third line that disagrees with neither is kept" {
  expect lines_that_meet("1860", [mother("dad", "y"), mother("y", "x")])[3..]
    == [disagrees_with(4), disagrees_with(3), none, none]
}

test "a spouse's line has to fit an ancestor whom the applicant shares" {
  people = [person("me", "1990"), person("wife", "1930"), person("x")]
  parentages = [mother("me", "x"), mother("wife", "x")]
  expect screened(people, parentages).faults == [none, none]
  expect screened(people, parentages, [marriage("me", "wife")]).faults
    == [disagrees_with(1), disagrees_with(0), none]
}

fn yields_to(other: Size) -> Fault? { :clash(:further_up(other)) }

// Statutory records give "me" undated parents who share the undated mother x. Each of `guesses` is
// born in its year, and is a further parent of "me" and a child of someone else, by these
// strengths.
fn with_guesses(guesses: [(Str, Str, Int)], more: [tree.Parentage] = []) -> List<Fault?> {
  var people = ["me", "mum", "dad", "x"].map(id => person(id)) + [person("y", "1800")]
  var parentages: List<tree.Parentage> = [
    mother("me", "mum"),
    father("me", "dad"),
    mother("mum", "x"),
    mother("dad", "x"),
  ]
  for (born, parent, strength) in guesses {
    people.push(person(born, born))
    parentages += [father("me", born, strength), mother(born, parent)]
  }

  faults = screened(people, parentages + more).faults
  expect faults[..4].all(fault => fault is none)
  List.filled_by(guesses.size, at => faults[5 + 2 * at]) + faults[4 + 2 * guesses.size..]
}

test "a weaker line that disagrees with a stronger one yields, even if that one has lost" {
  expect with_guesses([("1900", "x", 7), ("1960", "x", 5), ("1940", "x", 3), ("1905", "x", 3)])
    == [none, disagrees_with(5), none, disagrees_with(7)]
}

test "a weaker line yields to the rest of a line only if that's stronger all the way up" {
  guess = [("1990", "x", 5)]
  expect with_guesses(guess, [mother("x", "y", 6)]) == [yields_to(2), none]
  expect with_guesses(guess, [mother("x", "y", each(4, 5))]) == [none, clash(:parent_too_old, 5)]
}

test "weaker lines that are only to blame together all yield, or just the weakest" {
  expect with_guesses([("1990", "mum", 3)]) == [none]
  expect with_guesses([("1850", "dad", 3)]) == [none]
  expect with_guesses([("1990", "mum", 3), ("1850", "dad", 3)]) == [yields_to(0), yields_to(1)]
  expect with_guesses([("1990", "mum", 3), ("1850", "dad", 4)]) == [yields_to(0), none]
  expect with_guesses([("1990", "mum", 3), ("1850", "x", 3)]) == [yields_to(0), yields_to(2)]
}

test "a guess yields if it would turn a stronger line against one that has lost" {
  expect with_guesses([("1950", "x", 9), ("2003", "x", 9), ("1862", "mum", 3)])
    == [disagrees_with(7), disagrees_with(5), yields_to(0)]
}

test "a guess that only pulls two stronger lines apart yields" {
  // Person 1 has 12 as a mother, and also as an ancestor 11 generations up.
  people = List.filled_by(13, at => person("{at}")) + [person("guess", "1950")]
  lines = List.filled_by(12, at => mother("{at}", "{at + 1}")) + [mother("1", "12")]
  faults = screened(people, lines + [father("0", "guess", 0), mother("guess", "1")]).faults
  expect faults == List<Fault?>.filled(14, none) + [yields_to(0)]
}

test "a line back to the applicant yields to the applicant's own" {
  people = [person("me"), person("spouse", "2000"), person("mum", "1870")]
  parentages = [mother("me", "mum"), mother("spouse", "me")]
  expect screened(people, parentages, [marriage("me", "spouse", strength: 1)]).faults
    == [none, yields_to(0), none]
}
