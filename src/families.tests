// Draws small families and classes for the tests that compare the library with a model.
import random
import ./chronology { Limits }
import ./dates { Date }
import ./samples { evidence, father, marriage, mother, person, society_with, submission_of }
import ./society { ApprovedAncestor, Class, Parents, Route, Society, Standing, Target }
import ./tree { Marriage, Parentage, Person, Submission, Tree }

// Person 0 is the applicant. Each id is the person's position. `approved` is the whole register.
pub data Family {
  people: List<Person>,
  parentages: List<Parentage>,
  marriages: List<Marriage>,
  approved: ApprovedAncestor = ApprovedAncestor { id: "A", name: "George Gunn" },
  limits: Limits = Limits {},
}

pub fn Family.society(self, classes: [Class]) -> Society {
  Society { ..society_with(classes), approved_ancestors: [@approved], date_limits: @limits }
}

pub fn Family.submission(self) -> Submission { submission_of(@people, @parentages, @marriages) }

pub fn Family.tree(self) -> Tree { Tree.of(@submission()) }

// `link` counts the parentages and then the marriages. Each kind of evidence is named for its
// strength.
pub fn Family.strength(self, link: Int) -> Int {
  evidence = @parentages.get(link)?.evidence else @marriages[link - @parentages.size].evidence
  evidence.filter_map(item => item.kind.to_int()).max() else 0
}

// The family once a record of this strength is found for each of `links`.
pub fn Family.strengthened(self, links: [Int], strength: Int) -> Family {
  var mended = self
  for link in links {
    if link < @parentages.size {
      mended.parentages[link].evidence += evidence(strength)
    } else {
      mended.marriages[link - @parentages.size].evidence += evidence(strength)
    }
  }

  mended
}

pub fn pick<T: Copy + Owned>(edit rng: random.Rng, choices: [T]) -> T {
  choices[rng.below(choices.size)]
}

pub fn random_family(edit rng: random.Rng) -> Family {
  size = 3 + rng.below(6)
  approved = rng.below(size)
  var family = Family { people: [], parentages: [], marriages: [] }
  for at in 0..size {
    surname = if rng.below(size) < max(at, 1) {
      pick(edit rng, ["Gunn", "Wilson", "Gunne"])
    } else {
      ""
    }

    var member = person(
      "{at}",
      died: if at > 0 and rng.below(3) == 0 { "before 2027" } else { "" },
      surname: surname,
    )
    member.name = "George Gunn"  // Everyone has the approved ancestor's name.
    if at == approved { member.approved_as = "A" }
    family.people.push(member)
  }

  for _ in 0..rng.below(3 * size) {
    child = rng.below(size - 1)

    // Most links lead to a later person, and the rest may make loops.
    parent = if rng.below(15) == 0 {
      rng.below(size)
    } else {
      min(child + 1 + rng.below(3), size - 1)
    }

    family.parentages.push(Parentage {
      ..father("{child}", "{parent}", rng.below(10)),
      role: pick(edit rng, tree.Role.all),
      adopted: rng.below(5) == 0,
    })
  }

  for _ in 0..rng.below(5) {
    wedding = marriage("{rng.below(3)}", "{rng.below(3)}", strength: rng.below(10))
    family.marriages.push(Marriage { ..wedding, divorced: rng.below(4) == 0 })
  }

  family
}

pub fn random_classes(edit rng: random.Rng) -> List<Class> {
  ["First", "Second", "Third"].map(name => random_class(edit rng, name))
}

fn random_class(edit rng: random.Rng, name: Str) -> Class {
  var routes = List<Route>()
  for _ in 0..=rng.below(2) {
    var route = Route {
      to: pick(edit rng, Target.all),
      parents: if rng.below(2) == 0 { :either } else { pick(edit rng, Parents.all) },
      adoption: rng.below(2) == 0,
    }

    if rng.below(2) == 0 { route.max_generations = u32(rng.below(4)) }
    if rng.below(3) == 0 {
      route.through_marriage = [pick(edit rng, Standing.all), pick(edit rng, Standing.all)]
    }

    routes.push(route)
  }

  Class { name, minimum_strength: u32(rng.below(10)), routes }
}

// A family with vague, missing and wrong dates. Its lines often meet, since it has few people.
pub fn random_dated_family(edit rng: random.Rng) -> Family {
  var family = random_family(edit rng), near = 1920 + rng.below(110)
  for edit wedding in family.marriages {
    wedding.date = random_date(edit rng, near + rng.below(50), 3)
  }

  for edit member in family.people {
    member.born = random_date(edit rng, near, 2)
    member.died = random_date(edit rng, near + rng.below(130) - 5, 6)
    if member.approved_as is not none {
      family.approved.born = random_date(edit rng, near + rng.below(3), 3)
      family.approved.died = random_date(edit rng, near + rng.below(100), 3)
    }

    near -= rng.below(55)
  }

  if rng.below(3) == 0 {
    family.limits = Limits {
      about_years: u8(rng.below(10)),
      youngest_parent: u8(rng.below(20)),
      oldest_mother: u8(35 + rng.below(20)),
      oldest_father: u8(45 + rng.below(50)),
      youngest_spouse: u8(rng.below(20)),
      longest_life: u8(70 + rng.below(50)),
    }
  }

  family
}

// A single line with few dates, often only a death, so that its clashes span several generations.
pub fn random_dated_line(edit rng: random.Rng) -> Family {
  var family = Family { people: [person("0", "1980")], parentages: [], marriages: [] }, near = 1980
  for at in 1..6 {
    near -= rng.below(70) - 10
    family.people.push(Person {
      ..person("{at}"),
      born: random_date(edit rng, near, 3),
      died: random_date(edit rng, near + rng.below(30), 3),
    })

    family.parentages.push(Parentage {
      ..father("{at - 1}", "{at}"),
      role: pick(edit rng, tree.Role.all),
    })
  }

  family
}

// A family whose lines cross and meet, with few dates and few strengths, so that they often
// disagree and often tie.
pub fn random_tangle(edit rng: random.Rng) -> Family {
  size = 5 + rng.below(5)
  var family = Family { people: [], parentages: [], marriages: [] }
  for at in 0..size {
    born = random_date(edit rng, 1990 - 22 * at - rng.below(30), if at < 4 { 2 } else { 4 })
    family.people.push(Person {
      ..person("{at}", surname: ["", "", "Gunn", "Wilson"][rng.below(4)]),
      name: "George Gunn",
      born,
    })
  }

  family.people[0].surname = ""
  family.people[size - 1].approved_as = "A"
  for _ in 0..size + rng.below(size) {
    child = rng.below(size - 1)
    parent = if rng.below(25) == 0 {
      rng.below(size)
    } else {
      min(child + 1 + rng.below(3), size - 1)
    }

    family.parentages.push(Parentage {
      ..father("{child}", "{parent}", pick(edit rng, [0, 3, 6, 9, 9])),
      role: pick(edit rng, [tree.Role.father, :mother, :mother]),
    })
  }

  for _ in 0..rng.below(3) {
    wedding = marriage("0", "{1 + rng.below(3)}", strength: pick(edit rng, [0, 3, 6, 9]))
    family.marriages.push(Marriage { ..wedding, date: random_date(edit rng, 2000, 2) })
  }

  family
}

// Well-documented lines of undated people, which guesses join by way of dated ones. Those are often
// only to blame together.
pub fn random_guesses(edit rng: random.Rng) -> Family {
  size = 5 + rng.below(3)
  var family = Family { people: [], parentages: [], marriages: [] }
  for at in 0..size {
    family.people.push(Person { ..person("{at}"), name: "George Gunn" })
    if at == 0 { continue }
    for _ in 0..=rng.below(2) {
      family.parentages.push(mother("{max(at - 1 - rng.below(3), 0)}", "{at}", pick(edit rng, [
        1, 6, 6, 6, 9, 9, 9,
      ])))
    }
  }

  family.people[size - 1].surname = "Gunn"
  for at in size..size + 2 + rng.below(3) {
    family.people.push(Person { ..person("{at}", "{1850 + rng.below(160)}"), name: "George Gunn" })
    family.parentages += [
      father("0", "{at}", 3 * rng.below(3)),
      mother("{at}", "{1 + rng.below(size - 1)}", 3 + 3 * rng.below(3)),
    ]
  }

  family
}

// A line whose last link leads back to someone on it. Most of its dates are in order.
pub fn random_closed_line(edit rng: random.Rng) -> Family {
  size = 4 + rng.below(5)
  var family = Family { people: [], parentages: [], marriages: [] }
  for at in 0..size {
    near = 1980 - 30 * if rng.below(6) == 0 { rng.below(size) } else { at }
    family.people.push(Person {
      ..person("{at}", surname: if at == size - 2 { "Gunn" } else { "" }),
      name: "George Gunn",
      born: random_date(edit rng, near - rng.below(15), 2),
      died: if at == 0 { none } else { random_date(edit rng, near + 40, 8) },
    })

    parent = if at + 1 < size { at + 1 } else { rng.below(size - 2) }
    family.parentages.push(Parentage {
      ..father("{at}", "{parent}", pick(edit rng, [0, 3, 6, 6, 6, 9, 9, 9, 9])),
      role: pick(edit rng, tree.Role.all),
      adopted: rng.below(8) == 0,
    })
  }

  family
}

// The same, perhaps with other ways into the loop and other loops.
pub fn random_tangled_loops(edit rng: random.Rng) -> Family {
  var family = random_closed_line(edit rng)
  for _ in 0..rng.below(3) {
    child = if rng.below(2) == 0 { 0 } else { rng.below(family.people.size) }
    other = "{rng.below(family.people.size)}"
    strength = 3 * rng.below(4)
    if rng.below(5) == 0 {
      family.marriages.push(marriage("0", other, strength: strength))
    } else {
      family.parentages.push(father("{child}", other, strength))
    }
  }

  family
}

pub fn random_conflicts(edit rng: random.Rng) -> Family {
  match rng.below(5) {
    0 => random_tangle(edit rng)
    1 => random_guesses(edit rng)
    2 => random_tangled_loops(edit rng)
    else => random_dated_family(edit rng)
  }
}

// Gives a date one time in `odds`.
pub fn random_date(edit rng: random.Rng, year: Int, odds: Int) -> Date? {
  if rng.below(odds) > 0 { return none }
  qualifier = pick(edit rng, ["", "", "", "about ", "before ", "after "])
  dates.parse("{qualifier}{year}") else panic("that's a date")
}
