// Societies, and short ways to write trees, that the tests in this folder share.
import json
import server/scenarios { CommandResult }
import ../chronology { Limits }
import ../main { example_society, run }
import ../samples
import ../society { ApprovedAncestor, Class, Parents, Route, Society, Target }
import ../tree { Evidence, Marriage, Parentage, Person, Role }

const macfarlanes: Str = """
  \{
    "name": "Clan MacFarlane Society",
    "evidence": \{"statutory register": 90, "parish register": 70, "census": 50, "family tradition": 10},
    "clan_surnames": ["MacFarlane"],
    "approved_ancestors": [
      \{"id": "A-17", "name": "Walter MacFarlane in Arrochar", "born": "about 1822", "died": "1889"}
    ],
    "classes": [
      \{"name": "Lineal", "minimum_strength": 60, "routes": [
        \{"to": "approved_ancestor", "parents": "either", "adoption": false}
      ]},
      \{"name": "Full", "minimum_strength": 50, "routes": [
        \{"to": "clan_surname", "parents": "either", "adoption": true}
      ]},
      \{"name": "Associate", "minimum_strength": 50, "routes": [
        \{"to": "clan_surname", "parents": "either", "adoption": true, "max_generations": 0,
          "through_marriage": ["current"]}
      ]}
    ]
  }
  """

pub fn class_by(name: Str, to: Target, parents: Parents, adoption: Bool) -> Class {
  Class { name, minimum_strength: 60, routes: [Route { to, parents, adoption }] }
}

pub const lineal = class_by("Lineal", :approved_ancestor, :either, false)
pub const full = class_by("Full", :clan_surname, :either, true)

// A society with four kinds of evidence, one surname and one approved ancestor.
pub fn small_society(classes: [Class], date_limits: Limits = Limits {}) -> Text {
  example = society.read(example_society)
  json.encode(Society {
    name: example.name,
    evidence: Map.of_pairs([
      ("statutory register", 90),
      ("parish register", 70),
      ("testament", 60),
      ("census", 50),
    ]),
    clan_surnames: ["MacFarlane"],
    approved_ancestors: example.approved_ancestors.map(ancestor => ApprovedAncestor {
      ..ancestor,
      name: "Walter MacFarlane",
    }),
    classes,
    date_limits,
  })
}

pub const statutory: List<Evidence> = [Evidence { kind: "statutory register" }]

// The id is the first name, in lower case.
pub fn named(name: Str, born: Str = "", died: Str = "") -> Person {
  (first, surname) = name.cut(' ')
  Person { ..samples.person(first.lower_ascii(), born, died, surname else ""), name }
}

pub fn parent_of(
  child: Str,
  role: Role,
  parent: Str,
  evidence: [Evidence] = statutory,
) -> Parentage {
  Parentage { child, parent, role, evidence }
}

// Ann is the first of the people, and applies to the `macfarlanes`.
pub fn run_for_ann(
  people: [Person],
  parentages: [Parentage],
  marriages: [Marriage] = [],
) -> CommandResult {
  run(json.encode(samples.submission_of(people, parentages, marriages)), rules: macfarlanes)
}

// What's printed for Ann, given her report after its heading.
pub fn anns_outcome(exit_code: u8, report: Str, name: Str = "Ann Reid") -> CommandResult {
  heading = "Clan MacFarlane Society: application of {name} [ann] on 2027-01-08"
  CommandResult { exit_code, stdout: "{heading}\n{report}\n" }
}
