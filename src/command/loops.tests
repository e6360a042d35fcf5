// Which link the command sets aside, where someone would be their own ancestor.
import server/scenarios
import ../main { case_file, example_tree, expect_report, record_options, run }
import ../tree { Evidence }
import ./applications { anns_outcome, lineal, named, parent_of, run_for_ann, small_society }

test "a family tradition that closes a loop yields" with scenarios {
  people = [named("Ann Reid", "1960"), named("Jean Kerr"), named("Effie MacFarlane")]
  parentages = [
    parent_of("ann", :mother, "jean"),
    parent_of("jean", :mother, "effie"),
    parent_of("effie", :mother, "jean", [Evidence { kind: "family tradition" }]),
  ]
  report = """
    Recommended class: Full

    Lineal (needs strength 60): not supported
      No line in this tree fits its rules.

    Full (needs strength 50): supported
      Strongest line, rated 90, to the clan surname MacFarlane:
         90  Jean Kerr [jean] as mother of Ann Reid [ann]: statutory register  <- weakest link
         90  Effie MacFarlane [effie] as mother of Jean Kerr [jean]: statutory register

    Associate (needs strength 50): not supported
      No line in this tree fits its rules.

    Set aside:
      Jean Kerr [jean] as mother of Effie MacFarlane [effie]: it's part of a loop that makes someone their own ancestor.
    """
  expect run_for_ann(people, parentages) == anns_outcome(0, report)
}

// Walter has an undated father, whose father is Walter's own grandson John.
fn example_with_a_loop() -> Text {
  parish = `"role": "father", "evidence": [{"kind": "parish register"}]}`
  links = `, {"child": "walter", "parent": "old", `
    + parish
    + `, {"child": "old", "parent": "john", `
    + parish
  example_tree
    .replace(`"1888"}`, `"1888"}, {"id": "old", "name": "Old MacFarlane"}`)
    .replace(`"family tradition"}]}`, `"family tradition"}]}` + links)
}

test "a loop above a documented line loses only the link that the dates blame" with scenarios {
  options = record_options(["duncan as father of john: parish register"])
  expect_report(run(example_with_a_loop(), options), 0, "loop_tied.txt")
}

test "a loop above a documented line doesn't cost that line's weaker link" with scenarios {
  census = `"1901, Arrochar"}`
  family = example_with_a_loop().replace(census, census + `, {"kind": "testament"}`)
  expect_report(run(family), 0, "loop_stronger.txt")
}

test "a line that joins a stretch partway keeps its link if the loop is weaker" with scenarios {
  outcome = run(case_file("joined_by_stronger.json"), rules: small_society([lineal]))
  expect_report(outcome, 0, "joined_by_stronger.txt")
}

test "a line that joins a stretch partway loses its link if the loop is as strong" with scenarios {
  outcome = run(case_file("joined_by_equal.json"), rules: small_society([lineal]))
  expect_report(outcome, 1, "joined_by_equal.txt")
}
