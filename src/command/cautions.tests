// What the command lists under "To check".
import server/scenarios
import ../main { case_file, example_tree, expect_parts, expect_report, run }
import ../samples
import ../tree { Marriage, Person }
import ./applications { anns_outcome, full, named, run_for_ann, small_society, statutory }

test "an unknown kind of evidence and a namesake are listed to check" with scenarios {
  family = example_tree
    .replace("census", "Census")
    .replace(
      `MacFarlane", "surname": "MacFarlane", "approved_as": "A-17"`,
      `MacFarlane in Arrochar"`,
    )
  expect_parts(run(family), 0, [
    """
      To check:
        Duncan MacFarlane [duncan] as father of John McFarlane [john]: the society gives no strength to "Census".
        Walter MacFarlane in Arrochar [walter] has the name of approved ancestor A-17, but a name alone doesn't count.
      """,
  ])
}

test "cautions of several kinds are listed in order, and cost no class" with scenarios {
  expect_report(run(case_file("cautions.json"), rules: small_society([full])), 0, "cautions.txt")
}

test "an adoption is mentioned even if the link is also given as a birth" with scenarios {
  adoption =
    `"parentages": [{"child": "isla", "parent": "jean", "role": "mother", "adopted": true},`
  expect_parts(run(example_tree.replace(`"parentages": [`, adoption)), 0, [
    "[jean] as mother of Isla Reid [isla] is entered both with and without an adoption.\n",
  ])
}

test "parents who can't have had a child together are pointed out" with scenarios {
  family = example_tree
    .replace(`, "born": "1894", "died": "1960"`, "")
    .replace(`"born": "about 1853"`, `"born": "1870"`)
    .replace("1888", "1880")
  expect_parts(run(family), 0, [
    """
      To check:
        The dates don't allow all of these at once: Duncan MacFarlane [duncan, b. 1870] as father of John McFarlane [john]; Mary Spruell [mary, d. 1880] as mother of John McFarlane [john].
      """,
  ])
}

test "a contradiction says that a spouse was taken to be alive" with scenarios {
  family = example_tree
    .replace(`, "born": "1966"`, "")
    .replace(`"child": "john", "parent": "mary"`, `"child": "tom", "parent": "mary"`)
  expect_parts(run(family), 0, ["and Tom Weaver [tom], with Tom Weaver [tom] still living.\n"])
}

fn wedding(one: Str, other: Str, year: Str) -> Marriage {
  Marriage { ..samples.marriage(one, other, year), evidence: statutory }
}

fn expect_caution_on_marriage_to_rob(others: [Person], marriages: [Marriage], caution: Str) {
  report = """
    Recommended class: Associate

    Lineal (needs strength 60): not supported
      No line in this tree fits its rules.

    Full (needs strength 50): not supported
      No line in this tree fits its rules.

    Associate (needs strength 50): supported
      Strongest line, rated 90, to the clan surname MacFarlane:
         90  marriage (1985) of Ann Reid [ann] and Rob MacFarlane [rob]: statutory register  <- weakest link

    To check:
      {caution}
    """
  people = [named("Ann Reid", "1960"), named("Rob MacFarlane", "1958")] + others
  expect run_for_ann(people, [], marriages) == anns_outcome(0, report)
}

test "an applicant's two current marriages are pointed out" with scenarios {
  expect_caution_on_marriage_to_rob(
    [named("Ian Kerr", "1955"), named("Neil Gow", "1961")],
    [
      Marriage { ..wedding("ann", "ian", "1980"), divorced: true },
      wedding("ann", "rob", "1985"),
      wedding("ann", "neil", "2004"),
    ],
    "Ann Reid [ann] has more than one current marriage: marriage (1985) of Ann Reid [ann] and Rob MacFarlane [rob]; marriage (2004) of Ann Reid [ann] and Neil Gow [neil].",
  )
}

test "a spouse's two current marriages are pointed out" with scenarios {
  expect_caution_on_marriage_to_rob(
    [named("Kate Kerr", "1959", "1983"), named("Una Gow", "1970")],
    [wedding("rob", "kate", "1980"), wedding("ann", "rob", "1985"), wedding("rob", "una", "2004")],
    "Rob MacFarlane [rob] has more than one current marriage: marriage (1985) of Ann Reid [ann] and Rob MacFarlane [rob]; marriage (2004) of Rob MacFarlane [rob] and Una Gow [una].",
  )
}
