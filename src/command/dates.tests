// What the command sets aside for a person's own dates, the register's, or those of one link.
import server/scenarios
import ../chronology { Limits }
import ../main { case_file, example_society, example_tree, expect_parts, expect_report, run }
import ./applications { anns_outcome, class_by, full, lineal, named, run_for_ann, small_society }

test "what's set aside is explained" with scenarios {
  family = example_tree.replace("A-17", "A-71").replace(`"died": "1960"`, `"died": "1860"`)
  expect_parts(run(family), 0, [
    "The dates of John McFarlane [john, b. 1894, d. 1860]: the death is before the birth.\n",
    "Walter MacFarlane [walter] as approved ancestor A-71: the register has no such id.\n",
    ": the dates of John McFarlane [john] are impossible.\n",
  ])
}

test "a date in the register is shown when it's why a link is set aside" with scenarios {
  family = example_tree
    .replace(`"approved_as"`, `"died": "after 1860", "approved_as"`)
    .replace(`"child": "duncan"`, `"child": "john"`)
  expect_parts(run(family), 0, [
    "Walter MacFarlane [walter, b. about 1822, d. after 1860 (register: 1889)] as father of John",
  ])
}

test "a slip in the register isn't blamed on the tree" with scenarios {
  rules = example_society.replace("1889", "1789")
  expect run(example_tree, rules: rules).stdout.contains(
    "A-17: the register's own dates (b. about 1822, d. 1789) are impossible: the death is before the birth.\n"
  )
}

test "an approval that the register refutes costs no other class" with scenarios {
  outcome = run(case_file("approvals.json"), rules: small_society([lineal, full]))
  expect_report(outcome, 0, "approvals.txt")
}

test "the society's own date limits can block a line of mothers" with scenarios {
  maternal = class_by("Maternal", :clan_surname, :mothers_only, false)
  rules = small_society([maternal, full], Limits { oldest_mother: 50 })
  expect_report(run(case_file("mothers_only.json"), rules: rules), 0, "mothers_only.txt")
}

test "a death by the month of a birth allows it" with scenarios {
  expect_report(run(case_file("by.json")), 0, "by.txt")
}

test "an applicant who has died isn't recommended by her own surname" with scenarios {
  report = """
    No class is supported.

    Lineal (needs strength 60): not supported
      No line in this tree fits its rules.

    Full (needs strength 50): not supported
      The applicant was born with the clan surname MacFarlane, but their dates are impossible.

    Associate (needs strength 50): not supported
      No line in this tree fits its rules.

    Set aside:
      The dates of Ann MacFarlane [ann, b. 1960, d. 2001]: the applicant had died before applying.
    """
  ann = named("Ann MacFarlane", "1960", "2001")
  expect run_for_ann([ann], []) == anns_outcome(1, report, ann.name)
}

test "an associated surname doesn't count either, and is named before any line" with scenarios {
  family =
    example_tree.replace(`"surname": "Reid"`, `"surname": "Spruell"`).replace("1968-05-02", "2030")
  expect_parts(run(family), 1, [
    "Associate (needs strength 40): not supported\n  The applicant was born with the associated surname Spruell, but their dates are impossible.\n\n",
  ])
}
