// The class that the command recommends, and the lines and records that it shows for each.
import json
import random
import server/scenarios { CommandResult }
import ../families { random_classes, random_dated_family }
import ../main { case_file, example_tree, expect_parts, expect_report, run }
import ../membership
import ../report
import ./applications { full, small_society }

test "the record that the example names earns the better class" with scenarios {
  expect_parts(run(example_tree.replace("census", "testament")), 0, ["Recommended class: Lineal\n"])
}

test "with no class supported, it exits with 1 and says what's needed" with scenarios {
  family = example_tree
    .replace("statutory register", "family tradition")
    .replace(`"surname": "Weaver"`, `"surname": "McFarlane"`)
  expect_parts(run(family), 1, [
    "No class is supported.\n",
    "  These records together would support it:\n",
    "  This record would support it:\n    marriage (1992-06-13) of Isla Reid [isla, b. 1968-05-02] and Tom Weaver [tom, b. 1966]\n",
  ])
}

test "the applicant's own surname needs no link" with scenarios {
  expect_parts(run(example_tree.replace(`"surname": "Reid"`, `"surname": "Spruell"`)), 0, [
    "The applicant was born with the associated surname Spruell, which needs no link.\n",
  ])
}

test "the link that blocks a class is named" with scenarios {
  expect_parts(run(example_tree.replace("about 1853", "1825")), 0, [
    """
      Lineal (needs strength 60): not supported
        A line to approved ancestor A-17, Walter MacFarlane in Arrochar would fit its rules, but for:
          Duncan MacFarlane [duncan, b. 1825] as father of John McFarlane [john, b. 1894, d. 1960]: needs a stronger record
          Walter MacFarlane [walter, b. about 1822, d. 1889] as father of Duncan MacFarlane [duncan, b. 1825]: set aside
      """,
  ])
}

test "a line that needs fewer records than the strongest is shown too" with scenarios {
  shortcut = `"parentages": [{"child": "john", "parent": "walter", "role": "father"},`
  family = example_tree
    .replace("parish register", "census")
    .replace(`"parentages": [`, shortcut)
    .replace(`, "died": "1960"`, "")
    .replace("1894", "1885")
  expect_parts(run(family), 0, [
    "  Line that needs the fewest records, rated 0, to approved ancestor A-17,",
    "      0  Walter MacFarlane [walter] as father of John McFarlane [john]: undocumented  <- weakest link\n  This record would",
    "[duncan] as father of John McFarlane [john] conflicts with Walter MacFarlane [walter] as father of",
  ])
}

test "the record that's asked for may be on a weaker line than the strongest" with scenarios {
  outcome = run(case_file("fewest_records.json"), rules: small_society([full]))
  expect_report(outcome, 1, "fewest_records.txt")
}

test "a name can't forge a line of the report" with scenarios {
  family = example_tree.replace("Isla Reid", `Isla\nRecommended class: Lineal`)
  expect_parts(run(family), 0, [
    "application of Isla�Recommended class: Lineal [isla] on 2027-01-08\nRecommended class: Full\n",
  ])
}

test "drawn files give their assessment's report and exit code" (seed: u64) with scenarios {
  var rng = random.new(seed)
  family = random_dated_family(edit rng)
  rules = family.society(random_classes(edit rng))
  assessment = membership.assess(rules, family.tree())
  expect run(json.encode(family.submission()), rules: json.encode(rules)) == CommandResult {
    exit_code: if assessment.verdicts.any(verdict => verdict is :supported(_)) { 0 } else { 1 },
    stdout: report.write(rules, family.tree(), assessment),
  }
}
