// Short ways for tests to write societies and trees.
import time
import ./dates
import ./pedigree { Pedigree }
import ./screening
import ./society { ApprovedAncestor, Class, Society }
import ./tree { Evidence, Marriage, Parentage, Person, Submission, Tree }

// The day of every sample application.
pub const applied: time.Date = time.Date.of(2027, 1, 8) else panic("that's a date")

// The kinds of evidence are named "1" to "9", for their strengths.
pub fn society_with(classes: List<Class>) -> Society {
  Society {
    name: "Test Society",
    evidence: Map.of_pairs(List.filled_by(9, i => ("{i + 1}", u32(i + 1)))),
    clan_surnames: ["Gunn", "Gun"],
    associated_surnames: ["Wilson"],
    approved_ancestors: [
      ApprovedAncestor { id: "A", name: "George Gunn" },
      ApprovedAncestor {
        id: "B",
        name: "Ann Gunn",
        born: dates.parse("1700"),
        died: dates.parse("1746"),
      },
    ],
    classes,
  }
}

// A blank is a missing date.
pub fn person(
  id: Str,
  born: Str = "",
  died: Str = "",
  surname: Str = "",
  approved_as: Text? = none,
) -> Person {
  Person { id, name: id, surname, born: date(born), died: date(died), approved_as }
}

fn date(text: Str) -> dates.Date? {
  if text == "" { none } else { dates.parse(text) else panic("{text} is a date") }
}

pub fn evidence(strength: Int) -> List<Evidence> {
  if strength == 0 { [] } else { [Evidence { kind: "{strength}" }] }
}

pub fn father(child: Str, parent: Str, strength: Int = 9) -> Parentage {
  Parentage { child, parent, role: :father, evidence: evidence(strength) }
}

pub fn mother(child: Str, parent: Str, strength: Int = 9) -> Parentage {
  Parentage { ..father(child, parent, strength), role: :mother }
}

pub fn adoptive(parentage: Parentage) -> Parentage { Parentage { ..parentage, adopted: true } }

pub fn marriage(one: Str, other: Str, on: Str = "", strength: Int = 9) -> Marriage {
  Marriage { spouses: (one, other), date: date(on), evidence: evidence(strength) }
}

// The first person is the applicant.
pub fn submission_of(
  people: [Person],
  parentages: [Parentage],
  marriages: [Marriage],
) -> Submission {
  Submission { applicant: people[0].id, applied, people, parentages, marriages }
}

pub fn tree_of(people: [Person], parentages: [Parentage], marriages: [Marriage] = []) -> Tree {
  Tree.of(submission_of(people, parentages, marriages))
}

pub fn pedigree_of(tree: Tree) -> Pedigree {
  rules = society_with([])
  Pedigree.of(rules, tree, screening.screen(rules, tree))
}
