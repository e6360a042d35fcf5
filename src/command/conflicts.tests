// Which line the command sets aside, where lines to one ancestor disagree.
import server/scenarios { CommandResult }
import ../main { expect_parts, run }
import ../tree { Evidence, Person }
import ./applications { anns_outcome, named, parent_of, run_for_ann, statutory }

test "no class rests on a mother whose two children were born 75 years apart" with scenarios {
  family = """
    \{
      "applicant": "me", "applied": "2027-01-08",
      "people": [
        \{"id": "me", "name": "Ann", "born": "1960"},
        \{"id": "dad", "name": "Bob", "born": "1930"},
        \{"id": "mum", "name": "Cat", "born": "1935"},
        \{"id": "grandad", "name": "Dan", "born": "1860"},
        \{"id": "x", "name": "Eve", "surname": "MacFarlane"}
      ],
      "parentages": [
        \{"child": "me", "parent": "dad", "role": "father", RECORD},
        \{"child": "me", "parent": "mum", "role": "mother", RECORD},
        \{"child": "dad", "parent": "grandad", "role": "father", RECORD},
        \{"child": "grandad", "parent": "x", "role": "mother", RECORD},
        \{"child": "mum", "parent": "x", "role": "mother", RECORD}
      ]
    }
    """
  expect_parts(run(family.replace("RECORD", `"evidence": [{"kind": "statutory register"}]`)), 1, [
    "No class is supported.\n",
    """
      Set aside:
        Eve [x] as mother of Dan [grandad, b. 1860]: no birthday fits both this line and the one through Eve [x] as mother of Cat [mum, b. 1935].
        Eve [x] as mother of Cat [mum, b. 1935]: no birthday fits both this line and the one through Eve [x] as mother of Dan [grandad, b. 1860].
      """,
  ])
}

// Effie is the mother of both Jean and Hugh, who were born 75 years apart.
fn run_with_effie(of_jean: [Evidence], of_tom: [Evidence], of_hugh: [Evidence]) -> CommandResult {
  people = [
    named("Ann Reid", "1960"),
    named("Jean Kerr", "1935"),
    named("Tom Reid", "1930"),
    named("Hugh Reid", "1860"),
    named("Effie MacFarlane"),
  ]
  parentages = [
    parent_of("ann", :mother, "jean"),
    parent_of("jean", :mother, "effie", of_jean),
    parent_of("ann", :father, "tom"),
    parent_of("tom", :father, "hugh", of_tom),
    parent_of("hugh", :mother, "effie", of_hugh),
  ]
  run_for_ann(people, parentages)
}

test "a guess that leaves an ancestor no birthday yields to a documented line" with scenarios {
  report = """
    Recommended class: Full

    Lineal (needs strength 60): not supported
      No line in this tree fits its rules.

    Full (needs strength 50): supported
      Strongest line, rated 90, to the clan surname MacFarlane:
         90  Jean Kerr [jean] as mother of Ann Reid [ann]: statutory register  <- weakest link
         90  Effie MacFarlane [effie] as mother of Jean Kerr [jean]: statutory register

    Associate (needs strength 50): not supported
      No line in this tree fits its rules.

    Set aside:
      Effie MacFarlane [effie] as mother of Hugh Reid [hugh, b. 1860]: no birthday fits both this line and the one through Effie MacFarlane [effie] as mother of Jean Kerr [jean, b. 1935].
    """
  expect run_with_effie(statutory, statutory, []) == anns_outcome(0, report)
}

test "lines that disagree are rated by their weakest links, and not their last" with scenarios {
  report = """
    Recommended class: Full

    Lineal (needs strength 60): not supported
      No line in this tree fits its rules.

    Full (needs strength 50): supported
      Strongest line, rated 70, to the clan surname MacFarlane:
         90  Jean Kerr [jean] as mother of Ann Reid [ann]: statutory register
         70  Effie MacFarlane [effie] as mother of Jean Kerr [jean]: parish register  <- weakest link

    Associate (needs strength 50): not supported
      No line in this tree fits its rules.

    Set aside:
      Effie MacFarlane [effie] as mother of Hugh Reid [hugh, b. 1860]: no birthday fits both this line and the one through Effie MacFarlane [effie] as mother of Jean Kerr [jean, b. 1935].
    """
  parish = [Evidence { kind: "parish register" }]
  expect run_with_effie(parish, [Evidence { kind: "census" }], statutory) == anns_outcome(0, report)
}

test "equal lines that disagree both lose their links" with scenarios {
  report = """
    No class is supported.

    Lineal (needs strength 60): not supported
      No line in this tree fits its rules.

    Full (needs strength 50): not supported
      A line to the clan surname MacFarlane would fit its rules, but for:
        Effie MacFarlane [effie] as mother of Jean Kerr [jean, b. 1935]: set aside

    Associate (needs strength 50): not supported
      No line in this tree fits its rules.

    Set aside:
      Effie MacFarlane [effie] as mother of Jean Kerr [jean, b. 1935]: no birthday fits both this line and the one through Effie MacFarlane [effie] as mother of Hugh Reid [hugh, b. 1860].
      Effie MacFarlane [effie] as mother of Hugh Reid [hugh, b. 1860]: no birthday fits both this line and the one through Effie MacFarlane [effie] as mother of Jean Kerr [jean, b. 1935].
    """
  expect run_with_effie(statutory, statutory, statutory) == anns_outcome(1, report)
}

test "a guess that makes an ancestor too young for her documented father yields" with scenarios {
  people = [
    named("Ann Reid", "1980"),
    named("Jean Kerr", "1955"),
    named("Tom Reid", "1930"),
    named("Effie MacFarlane"),
    Person { ..named("Walter MacFarlane"), approved_as: "A-17" },
  ]
  parentages = [
    parent_of("ann", :father, "tom"),
    parent_of("tom", :mother, "effie"),
    parent_of("effie", :father, "walter"),
    parent_of("ann", :mother, "jean"),
    parent_of("jean", :mother, "effie", []),
  ]
  report = """
    Recommended class: Lineal

    Lineal (needs strength 60): supported
      Strongest line, rated 90, to approved ancestor A-17, Walter MacFarlane in Arrochar:
         90  Tom Reid [tom] as father of Ann Reid [ann]: statutory register  <- weakest link
         90  Effie MacFarlane [effie] as mother of Tom Reid [tom]: statutory register
         90  Walter MacFarlane [walter] as father of Effie MacFarlane [effie]: statutory register

    Full (needs strength 50): supported
      Strongest line, rated 90, to the clan surname MacFarlane:
         90  Tom Reid [tom] as father of Ann Reid [ann]: statutory register  <- weakest link
         90  Effie MacFarlane [effie] as mother of Tom Reid [tom]: statutory register

    Associate (needs strength 50): not supported
      No line in this tree fits its rules.

    Set aside:
      Effie MacFarlane [effie] as mother of Jean Kerr [jean, b. 1955]: no birthday fits both this line and the one through Effie MacFarlane [effie] as mother of Tom Reid [tom, b. 1930].
    """
  expect run_for_ann(people, parentages) == anns_outcome(0, report)
}
