// These tests run the real main on a simulated machine.
import json
import random
import shlex
import server/scenarios { CommandResult, run_command, start_command }
import ./chronology { Limits }
import ./exports
import ./families { random_classes, random_dated_family }
import ./samples
import ./society { Class }
import ./tree { Evidence, Marriage, Parentage, Person, Role }

const example_society: Str = embed "../examples/society.json"
const example_tree: Str = embed "../examples/isla.json"
const example_report: Str = embed "../examples/isla.txt"
const case_files = embed "cases/"

// The options that a GEDCOM tree needs, where I1 is the applicant.
const as_ann = "--applicant I1 --applied 2027-01-08"

// The scene's machine has the command, and the files "society" and "tree".
fn on_a_machine(family: Str, rules: Str, scene: fn()) {
  scenarios.run(main, autostart: false, files: [("society", rules), ("tree", family)], scene)
}

fn run(family: Str, options: Str = "", rules: Str = example_society) -> CommandResult {
  var outcome = CommandResult {}
  on_a_machine(family, rules, () => { outcome = run_command("society tree {options}") })
  outcome
}

fn record_options(records: [Str], other_options: Str = "") -> Text {
  "{other_options} {shlex.join(records.flat_map(record => ["--record", record]))}"
}

fn case_file(name: Str) -> Str {
  found = case_files.first_where(file => file.0 == name) else panic("{name} is in cases/")
  found.1.utf8() else panic("{name} is UTF-8")
}

// Expects this exit code, and the whole report that's in this file of cases/.
fn expect_report(outcome: CommandResult, exit_code: u8, name: Str) {
  expect outcome == CommandResult { exit_code, stdout: case_file(name) }
}

// Expects this exit code, and each of `parts` in the report.
fn expect_parts(outcome: CommandResult, exit_code: u8, parts: [Str]) {
  expect outcome.exit_code == exit_code and outcome.stderr == ""
  for part in parts { expect outcome.stdout.contains(part) }
}

fn expect_refusal(outcome: CommandResult, message: Str) {
  expect outcome.exit_code == 2 and outcome.stdout == "" and outcome.stderr.contains(message)
}

test "the example" with scenarios {
  expect run(example_tree) == CommandResult { stdout: example_report }
}

test "the record that the example names earns the better class" with scenarios {
  expect_parts(run(example_tree.replace("census", "testament")), 0, ["Recommended class: Lineal\n"])
}

test "with no class supported, it exits with 1 and says what's needed" with scenarios {
  family = example_tree
    .replace("statutory register", "family tradition")
    .replace(`"surname": "Weaver"`, `"surname": "McFarlane"`)
  expect_parts(run(family), 1, [
    "No class is supported.\n",
    "  These records together would support it:\n",
    "  This record would support it:\n    marriage (1992-06-13) of Isla Reid [isla, b. 1968-05-02] and Tom Weaver [tom, b. 1966]\n",
  ])
}

test "the applicant's own surname needs no link" with scenarios {
  expect_parts(run(example_tree.replace(`"surname": "Reid"`, `"surname": "Spruell"`)), 0, [
    "The applicant was born with the associated surname Spruell, which needs no link.\n",
  ])
}

test "what's set aside is explained" with scenarios {
  family = example_tree.replace("A-17", "A-71").replace(`"died": "1960"`, `"died": "1860"`)
  expect_parts(run(family), 0, [
    "The dates of John McFarlane [john, b. 1894, d. 1860]: the death is before the birth.\n",
    "Walter MacFarlane [walter] as approved ancestor A-71: the register has no such id.\n",
    ": the dates of John McFarlane [john] are impossible.\n",
  ])
}

test "a date in the register is shown when it's why a link is set aside" with scenarios {
  family = example_tree
    .replace(`"approved_as"`, `"died": "after 1860", "approved_as"`)
    .replace(`"child": "duncan"`, `"child": "john"`)
  expect_parts(run(family), 0, [
    "Walter MacFarlane [walter, b. about 1822, d. after 1860 (register: 1889)] as father of John",
  ])
}

test "a slip in the register isn't blamed on the tree" with scenarios {
  rules = example_society.replace("1889", "1789")
  expect run(example_tree, rules: rules).stdout.contains(
    "A-17: the register's own dates (b. about 1822, d. 1789) are impossible: the death is before the birth.\n"
  )
}

test "a name can't forge a line of the report" with scenarios {
  family = example_tree.replace("Isla Reid", `Isla\nRecommended class: Lineal`)
  expect_parts(run(family), 0, [
    "application of Isla�Recommended class: Lineal [isla] on 2027-01-08\nRecommended class: Full\n",
  ])
}

test "a file that can't be used exits with 2" with scenarios {
  on_a_machine(example_tree.replace(`"parent": "mary"`, `"parent": "may"`), example_society, () => {
    expect run_command("society tree") == CommandResult {
      exit_code: 2,
      stderr: "clan-evidence: in the tree: nobody has the id \"may\"\n",
    }

    expect run_command("society x")
      == CommandResult { exit_code: 2, stderr: "clan-evidence: \"x\": no such file or folder\n" }
    expect run_command("tree tree").stderr.starts_with("clan-evidence: in the society's file: ")
    expect run_command("society").exit_code == 2
  })
}

test "a reader that goes away ends the tool with 141" with scenarios {
  on_a_machine(example_tree, example_society, () => {
    process = start_command("society tree")
    process.close_output()
    expect process.wait_for_exit(1m) == 141
  })
}

test "the link that blocks a class is named" with scenarios {
  expect_parts(run(example_tree.replace("about 1853", "1825")), 0, [
    """
      Lineal (needs strength 60): not supported
        A line to approved ancestor A-17, Walter MacFarlane in Arrochar would fit its rules, but for:
          Duncan MacFarlane [duncan, b. 1825] as father of John McFarlane [john, b. 1894, d. 1960]: needs a stronger record
          Walter MacFarlane [walter, b. about 1822, d. 1889] as father of Duncan MacFarlane [duncan, b. 1825]: set aside
      """,
  ])
}

test "an unknown kind of evidence and a namesake are listed to check" with scenarios {
  family = example_tree
    .replace("census", "Census")
    .replace(
      `MacFarlane", "surname": "MacFarlane", "approved_as": "A-17"`,
      `MacFarlane in Arrochar"`,
    )
  expect_parts(run(family), 0, [
    """
      To check:
        Duncan MacFarlane [duncan] as father of John McFarlane [john]: the society gives no strength to "Census".
        Walter MacFarlane in Arrochar [walter] has the name of approved ancestor A-17, but a name alone doesn't count.
      """,
  ])
}

test "an adoption is mentioned even if the link is also given as a birth" with scenarios {
  adoption =
    `"parentages": [{"child": "isla", "parent": "jean", "role": "mother", "adopted": true},`
  expect_parts(run(example_tree.replace(`"parentages": [`, adoption)), 0, [
    "[jean] as mother of Isla Reid [isla] is entered both with and without an adoption.\n",
  ])
}

test "a line that needs fewer records than the strongest is shown too" with scenarios {
  shortcut = `"parentages": [{"child": "john", "parent": "walter", "role": "father"},`
  family = example_tree
    .replace("parish register", "census")
    .replace(`"parentages": [`, shortcut)
    .replace(`, "died": "1960"`, "")
    .replace("1894", "1885")
  expect_parts(run(family), 0, [
    "  Line that needs the fewest records, rated 0, to approved ancestor A-17,",
    "      0  Walter MacFarlane [walter] as father of John McFarlane [john]: undocumented  <- weakest link\n  This record would",
    "[duncan] as father of John McFarlane [john] conflicts with Walter MacFarlane [walter] as father of",
  ])
}

test "no class rests on a mother whose two children were born 75 years apart" with scenarios {
  family = """
    \{
      "applicant": "me", "applied": "2027-01-08",
      "people": [
        \{"id": "me", "name": "Ann", "born": "1960"},
        \{"id": "dad", "name": "Bob", "born": "1930"},
        \{"id": "mum", "name": "Cat", "born": "1935"},
        \{"id": "grandad", "name": "Dan", "born": "1860"},
        \{"id": "x", "name": "Eve", "surname": "MacFarlane"}
      ],
      "parentages": [
        \{"child": "me", "parent": "dad", "role": "father", RECORD},
        \{"child": "me", "parent": "mum", "role": "mother", RECORD},
        \{"child": "dad", "parent": "grandad", "role": "father", RECORD},
        \{"child": "grandad", "parent": "x", "role": "mother", RECORD},
        \{"child": "mum", "parent": "x", "role": "mother", RECORD}
      ]
    }
    """
  expect_parts(run(family.replace("RECORD", `"evidence": [{"kind": "statutory register"}]`)), 1, [
    "No class is supported.\n",
    """
      Set aside:
        Eve [x] as mother of Dan [grandad, b. 1860]: no birthday fits both this line and the one through Eve [x] as mother of Cat [mum, b. 1935].
        Eve [x] as mother of Cat [mum, b. 1935]: no birthday fits both this line and the one through Eve [x] as mother of Dan [grandad, b. 1860].
      """,
  ])
}

test "parents who can't have had a child together are pointed out" with scenarios {
  family = example_tree
    .replace(`, "born": "1894", "died": "1960"`, "")
    .replace(`"born": "about 1853"`, `"born": "1870"`)
    .replace("1888", "1880")
  expect_parts(run(family), 0, [
    """
      To check:
        The dates don't allow all of these at once: Duncan MacFarlane [duncan, b. 1870] as father of John McFarlane [john]; Mary Spruell [mary, d. 1880] as mother of John McFarlane [john].
      """,
  ])
}

test "a contradiction says that a spouse was taken to be alive" with scenarios {
  family = example_tree
    .replace(`, "born": "1966"`, "")
    .replace(`"child": "john", "parent": "mary"`, `"child": "tom", "parent": "mary"`)
  expect_parts(run(family), 0, ["and Tom Weaver [tom], with Tom Weaver [tom] still living.\n"])
}

test "drawn files give their assessment's report and exit code" (seed: u64) with scenarios {
  var rng = random.new(seed)
  family = random_dated_family(edit rng)
  rules = family.society(random_classes(edit rng))
  assessment = membership.assess(rules, family.tree())
  expect run(json.encode(family.submission()), rules: json.encode(rules)) == CommandResult {
    exit_code: if assessment.verdicts.any(verdict => verdict is :supported(_)) { 0 } else { 1 },
    stdout: report.write(rules, family.tree(), assessment),
  }
}

const ann_in_gedcom = "0 HEAD\n0 @I1@ INDI\n1 NAME Ann /MacFarlane/\n0 @I2@ INDI\n0 TRLR\n"

test "a GEDCOM tree needs an applicant and a day" with scenarios {
  options = each("", "--applicant I1", "--applied 2027-01-08")
  expect_refusal(run(ann_in_gedcom, options), "a GEDCOM tree needs --applicant and --applied")
}

test "a JSON tree refuses the options for GEDCOM" with scenarios {
  option = each("--applicant isla", "--applied 2027-01-08", "--approved walter=A-17")
  expect_refusal(run(example_tree, option), "are only for a GEDCOM tree")
}

test "options that leave it unclear what's meant are refused" with scenarios {
  (options, message) = each(
    (as_ann.replace("I1", "I3"), `nobody has the id "I3"`),
    (as_ann.replace("01-08", "02-30"), "--applied"),
    ("{as_ann} --applicant I2", "was given twice"),
    ("{as_ann} --approved I2", "as in I6=A-17"),
    ("{as_ann} --approved I2=", "as in I6=A-17"),
    ("{as_ann} --approved I3=A-17", `nobody has the id "I3"`),
    ("{as_ann} --approved I2=A-17 --approved I2=A-18", "two different approved ancestors"),
    ("{as_ann} --approved I1=A-17 --approved I2=A-17", "two people are both said to be"),
  )
  expect_refusal(run(ann_in_gedcom, options), message)
}

test "a GEDCOM tree's report ends with the lines that weren't used" with scenarios {
  dates = "1 NAME Rob\n1 DEAT\n2 DATE young\u{1b}\n1 BIRT\n2 DATE Whitsun 1850\n0 TRLR"
  options = "{as_ann} --approved I2=A-1 --approved I1=A-2 --approved I2=A-1"
  outcome = run(ann_in_gedcom.replace("0 TRLR", dates), options)
  expect outcome.exit_code == 0 and outcome.stdout.ends_with("""
    Set aside:
      Ann MacFarlane [I1] as approved ancestor A-2: the register has no such id.
      Rob [I2, d. before 2027-01-08] as approved ancestor A-1: the register has no such id.

    Not used from the file:
      line 7 [I2]: 2 DATE young�
      line 9 [I2]: 2 DATE Whitsun 1850

    """)
}

test "a drawn GEDCOM tree is judged exactly as the same tree in JSON" (seed: u64) with scenarios {
  var rng = random.new(seed)
  family = exports.titled(random_dated_family(edit rng))
  rules = family.society(random_classes(edit rng))
  in_gedcom = exports.write(family)
  in_json = json.encode(family.submission())

  ancestor =
    family.people.find_where(person => person.approved_as == "A") else panic("one is drawn")
  approved = Approved { person: "{ancestor}", register_id: "A" }
  application = Application { applicant: "0", applied: family.tree().applied, approved: [approved] }
  expect gedcom.read(rules, in_gedcom, application)
    == Reading { tree: tree.read(in_json), unused: [] }

  options = "--applicant 0 --applied 2027-01-08 --approved {approved}"
  expect run(in_gedcom, options, json.encode(rules)) == run(in_json, rules: json.encode(rules))
}

// The owner's cases for GEDCOM. Each tree in cases/ has its whole report beside it.

const example_gedcom: Str = embed "../examples/isla.ged"
const example_gedcom_report: Str = embed "../examples/isla.ged.txt"

test "the example in GEDCOM" with scenarios {
  expect run(example_gedcom, "{as_ann} --approved I6=A-17")
    == CommandResult { stdout: example_gedcom_report }
}

test "a married name earns nothing, in a file with a BOM and CR LF" with scenarios {
  expect_report(run(case_file("names.ged"), as_ann), 0, "names.txt")
}

test "a husband adopts, and step and foster fathers give no link" with scenarios {
  expect_report(run(case_file("adoption.ged"), as_ann), 0, "adoption.txt")
}

test "citations go to the family that the event names" with scenarios {
  expect_report(run(case_file("citations.ged"), as_ann), 0, "citations.txt")
}

test "a divorce, a widowhood, a baptism and a burial" with scenarios {
  expect_report(run(case_file("marriages.ged"), as_ann), 1, "marriages.txt")
}

test "a death by the month of a birth allows it" with scenarios {
  expect_report(run(case_file("by.json")), 0, "by.txt")
}

const gedcom_head = "0 HEAD\n1 GEDC\n2 VERS 5.5.1\n2 FORM LINEAGE-LINKED\n1 CHAR UTF-8\n"

test "a repeated id is refused by its line" with scenarios {
  twice =
    "{gedcom_head}0 @I1@ INDI\n1 NAME Ann /Reid/\n0 @I1@ INDI\n1 NAME Ann /MacFarlane/\n0 TRLR\n"
  expect_refusal(run(twice, as_ann), "clan-evidence: in the tree: line 8 repeats the id \"I1\"\n")
}

test "a file that was cut short is refused" with scenarios {
  short = "{gedcom_head}0 @I1@ INDI\n1 NAME Ann /MacFarlane/\n"
  expect_refusal(run(short, as_ann), "there's no TRLR line")
}

// The owner's cases for JSON, each with its whole report.

const macfarlanes: Str = """
  \{
    "name": "Clan MacFarlane Society",
    "evidence": \{"statutory register": 90, "parish register": 70, "census": 50, "family tradition": 10},
    "clan_surnames": ["MacFarlane"],
    "approved_ancestors": [
      \{"id": "A-17", "name": "Walter MacFarlane in Arrochar", "born": "about 1822", "died": "1889"}
    ],
    "classes": [
      \{"name": "Lineal", "minimum_strength": 60, "routes": [
        \{"to": "approved_ancestor", "parents": "either", "adoption": false}
      ]},
      \{"name": "Full", "minimum_strength": 50, "routes": [
        \{"to": "clan_surname", "parents": "either", "adoption": true}
      ]},
      \{"name": "Associate", "minimum_strength": 50, "routes": [
        \{"to": "clan_surname", "parents": "either", "adoption": true, "max_generations": 0,
          "through_marriage": ["current"]}
      ]}
    ]
  }
  """

const statutory: List<Evidence> = [Evidence { kind: "statutory register" }]

// The id is the first name, in lower case.
fn named(name: Str, born: Str = "", died: Str = "") -> Person {
  (first, surname) = name.cut(' ')
  Person { ..samples.person(first.lower_ascii(), born, died, surname else ""), name }
}

fn parent_of(child: Str, role: Role, parent: Str, evidence: [Evidence] = statutory) -> Parentage {
  Parentage { child, parent, role, evidence }
}

// Ann is the first of the people, and applies to the `macfarlanes`.
fn run_for_ann(
  people: [Person],
  parentages: [Parentage],
  marriages: [Marriage] = [],
) -> CommandResult {
  run(json.encode(samples.submission_of(people, parentages, marriages)), rules: macfarlanes)
}

// What's printed for Ann, given her report after its heading.
fn anns_outcome(exit_code: u8, report: Str, name: Str = "Ann Reid") -> CommandResult {
  heading = "Clan MacFarlane Society: application of {name} [ann] on 2027-01-08"
  CommandResult { exit_code, stdout: "{heading}\n{report}\n" }
}

// Effie is the mother of both Jean and Hugh, who were born 75 years apart.
fn run_with_effie(of_jean: [Evidence], of_tom: [Evidence], of_hugh: [Evidence]) -> CommandResult {
  people = [
    named("Ann Reid", "1960"),
    named("Jean Kerr", "1935"),
    named("Tom Reid", "1930"),
    named("Hugh Reid", "1860"),
    named("Effie MacFarlane"),
  ]
  parentages = [
    parent_of("ann", :mother, "jean"),
    parent_of("jean", :mother, "effie", of_jean),
    parent_of("ann", :father, "tom"),
    parent_of("tom", :father, "hugh", of_tom),
    parent_of("hugh", :mother, "effie", of_hugh),
  ]
  run_for_ann(people, parentages)
}

test "a guess that leaves an ancestor no birthday yields to a documented line" with scenarios {
  report = """
    Recommended class: Full

    Lineal (needs strength 60): not supported
      No line in this tree fits its rules.

    Full (needs strength 50): supported
      Strongest line, rated 90, to the clan surname MacFarlane:
         90  Jean Kerr [jean] as mother of Ann Reid [ann]: statutory register  <- weakest link
         90  Effie MacFarlane [effie] as mother of Jean Kerr [jean]: statutory register

    Associate (needs strength 50): not supported
      No line in this tree fits its rules.

    Set aside:
      Effie MacFarlane [effie] as mother of Hugh Reid [hugh, b. 1860]: no birthday fits both this line and the one through Effie MacFarlane [effie] as mother of Jean Kerr [jean, b. 1935].
    """
  expect run_with_effie(statutory, statutory, []) == anns_outcome(0, report)
}

test "a guess that makes an ancestor too young for her documented father yields" with scenarios {
  people = [
    named("Ann Reid", "1980"),
    named("Jean Kerr", "1955"),
    named("Tom Reid", "1930"),
    named("Effie MacFarlane"),
    Person { ..named("Walter MacFarlane"), approved_as: "A-17" },
  ]
  parentages = [
    parent_of("ann", :father, "tom"),
    parent_of("tom", :mother, "effie"),
    parent_of("effie", :father, "walter"),
    parent_of("ann", :mother, "jean"),
    parent_of("jean", :mother, "effie", []),
  ]
  report = """
    Recommended class: Lineal

    Lineal (needs strength 60): supported
      Strongest line, rated 90, to approved ancestor A-17, Walter MacFarlane in Arrochar:
         90  Tom Reid [tom] as father of Ann Reid [ann]: statutory register  <- weakest link
         90  Effie MacFarlane [effie] as mother of Tom Reid [tom]: statutory register
         90  Walter MacFarlane [walter] as father of Effie MacFarlane [effie]: statutory register

    Full (needs strength 50): supported
      Strongest line, rated 90, to the clan surname MacFarlane:
         90  Tom Reid [tom] as father of Ann Reid [ann]: statutory register  <- weakest link
         90  Effie MacFarlane [effie] as mother of Tom Reid [tom]: statutory register

    Associate (needs strength 50): not supported
      No line in this tree fits its rules.

    Set aside:
      Effie MacFarlane [effie] as mother of Jean Kerr [jean, b. 1955]: no birthday fits both this line and the one through Effie MacFarlane [effie] as mother of Tom Reid [tom, b. 1930].
    """
  expect run_for_ann(people, parentages) == anns_outcome(0, report)
}

test "a family tradition that closes a loop yields" with scenarios {
  people = [named("Ann Reid", "1960"), named("Jean Kerr"), named("Effie MacFarlane")]
  parentages = [
    parent_of("ann", :mother, "jean"),
    parent_of("jean", :mother, "effie"),
    parent_of("effie", :mother, "jean", [Evidence { kind: "family tradition" }]),
  ]
  report = """
    Recommended class: Full

    Lineal (needs strength 60): not supported
      No line in this tree fits its rules.

    Full (needs strength 50): supported
      Strongest line, rated 90, to the clan surname MacFarlane:
         90  Jean Kerr [jean] as mother of Ann Reid [ann]: statutory register  <- weakest link
         90  Effie MacFarlane [effie] as mother of Jean Kerr [jean]: statutory register

    Associate (needs strength 50): not supported
      No line in this tree fits its rules.

    Set aside:
      Jean Kerr [jean] as mother of Effie MacFarlane [effie]: it's part of a loop that makes someone their own ancestor.
    """
  expect run_for_ann(people, parentages) == anns_outcome(0, report)
}

test "lines that disagree are rated by their weakest links, and not their last" with scenarios {
  report = """
    Recommended class: Full

    Lineal (needs strength 60): not supported
      No line in this tree fits its rules.

    Full (needs strength 50): supported
      Strongest line, rated 70, to the clan surname MacFarlane:
         90  Jean Kerr [jean] as mother of Ann Reid [ann]: statutory register
         70  Effie MacFarlane [effie] as mother of Jean Kerr [jean]: parish register  <- weakest link

    Associate (needs strength 50): not supported
      No line in this tree fits its rules.

    Set aside:
      Effie MacFarlane [effie] as mother of Hugh Reid [hugh, b. 1860]: no birthday fits both this line and the one through Effie MacFarlane [effie] as mother of Jean Kerr [jean, b. 1935].
    """
  parish = [Evidence { kind: "parish register" }]
  expect run_with_effie(parish, [Evidence { kind: "census" }], statutory) == anns_outcome(0, report)
}

test "equal lines that disagree both lose their links" with scenarios {
  report = """
    No class is supported.

    Lineal (needs strength 60): not supported
      No line in this tree fits its rules.

    Full (needs strength 50): not supported
      A line to the clan surname MacFarlane would fit its rules, but for:
        Effie MacFarlane [effie] as mother of Jean Kerr [jean, b. 1935]: set aside

    Associate (needs strength 50): not supported
      No line in this tree fits its rules.

    Set aside:
      Effie MacFarlane [effie] as mother of Jean Kerr [jean, b. 1935]: no birthday fits both this line and the one through Effie MacFarlane [effie] as mother of Hugh Reid [hugh, b. 1860].
      Effie MacFarlane [effie] as mother of Hugh Reid [hugh, b. 1860]: no birthday fits both this line and the one through Effie MacFarlane [effie] as mother of Jean Kerr [jean, b. 1935].
    """
  expect run_with_effie(statutory, statutory, statutory) == anns_outcome(1, report)
}

test "an applicant who has died isn't recommended by her own surname" with scenarios {
  report = """
    No class is supported.

    Lineal (needs strength 60): not supported
      No line in this tree fits its rules.

    Full (needs strength 50): not supported
      The applicant was born with the clan surname MacFarlane, but their dates are impossible.

    Associate (needs strength 50): not supported
      No line in this tree fits its rules.

    Set aside:
      The dates of Ann MacFarlane [ann, b. 1960, d. 2001]: the applicant had died before applying.
    """
  ann = named("Ann MacFarlane", "1960", "2001")
  expect run_for_ann([ann], []) == anns_outcome(1, report, ann.name)
}

test "an associated surname doesn't count either, and is named before any line" with scenarios {
  family =
    example_tree.replace(`"surname": "Reid"`, `"surname": "Spruell"`).replace("1968-05-02", "2030")
  expect_parts(run(family), 1, [
    "Associate (needs strength 40): not supported\n  The applicant was born with the associated surname Spruell, but their dates are impossible.\n\n",
  ])
}

fn wedding(one: Str, other: Str, year: Str) -> Marriage {
  Marriage { ..samples.marriage(one, other, year), evidence: statutory }
}

fn expect_caution_on_marriage_to_rob(others: [Person], marriages: [Marriage], caution: Str) {
  report = """
    Recommended class: Associate

    Lineal (needs strength 60): not supported
      No line in this tree fits its rules.

    Full (needs strength 50): not supported
      No line in this tree fits its rules.

    Associate (needs strength 50): supported
      Strongest line, rated 90, to the clan surname MacFarlane:
         90  marriage (1985) of Ann Reid [ann] and Rob MacFarlane [rob]: statutory register  <- weakest link

    To check:
      {caution}
    """
  people = [named("Ann Reid", "1960"), named("Rob MacFarlane", "1958")] + others
  expect run_for_ann(people, [], marriages) == anns_outcome(0, report)
}

test "an applicant's two current marriages are pointed out" with scenarios {
  expect_caution_on_marriage_to_rob(
    [named("Ian Kerr", "1955"), named("Neil Gow", "1961")],
    [
      Marriage { ..wedding("ann", "ian", "1980"), divorced: true },
      wedding("ann", "rob", "1985"),
      wedding("ann", "neil", "2004"),
    ],
    "Ann Reid [ann] has more than one current marriage: marriage (1985) of Ann Reid [ann] and Rob MacFarlane [rob]; marriage (2004) of Ann Reid [ann] and Neil Gow [neil].",
  )
}

test "a spouse's two current marriages are pointed out" with scenarios {
  expect_caution_on_marriage_to_rob(
    [named("Kate Kerr", "1959", "1983"), named("Una Gow", "1970")],
    [wedding("rob", "kate", "1980"), wedding("ann", "rob", "1985"), wedding("rob", "una", "2004")],
    "Rob MacFarlane [rob] has more than one current marriage: marriage (1985) of Ann Reid [ann] and Rob MacFarlane [rob]; marriage (2004) of Rob MacFarlane [rob] and Una Gow [una].",
  )
}

// The owner's cases for added records.

test "the record that the report names earns the class" with scenarios {
  options = record_options(["duncan as father of john: parish register: Luss baptisms, 1894"])
  expect_report(run(case_file("record.json"), options), 0, "record.txt")
}

test "a record is added to a GEDCOM tree" with scenarios {
  record = "I3 as mother of I1: statutory register: Births 1980: Paisley, no. 7"
  outcome = run(case_file("record_gedcom.ged"), record_options([record], as_ann))
  expect_report(outcome, 0, "record_gedcom.txt")
}

test "a record joins up a broken line, and a later one joins its link" with scenarios {
  records = ["kate as mother of ann: family tradition", " kate as mother of ann :census:  "]
  outcome = run(case_file("new_parentage.json"), record_options(records))
  expect_report(outcome, 0, "new_parentage.txt")
}

test "records that are no better than the applicant's are only listed" with scenarios {
  records = ["duncan as father of john: census: 1911, Luss", "john as father of jean: gravestone"]
  outcome = run(case_file("weak_records.json"), record_options(records))
  expect_report(outcome, 0, "weak_records.txt")
}

test "a marriage's record may give the spouses in either order" with scenarios {
  options = record_options(["marriage of una and tom: statutory register: Marriages 2004, Luss"])
  expect_report(run(case_file("marriage_record.json"), options), 0, "marriage_record.txt")
}

test "a new marriage has its spouses in the order given" with scenarios {
  options = record_options(["marriage of una and tom: family tradition"])
  expect_report(run(case_file("new_marriage.json"), options), 1, "new_marriage.txt")
}

test "a record that can't be used is quoted, and there's no report" with scenarios {
  good = "duncan as father of john: parish register"
  (bad, why) = each(
    ("duncan as father of john: Census", `"Census" isn't one of the society's kinds`),
    ("donald as father of john: census", `nobody has the id "donald"`),
    ("duncan is john's father: census", `it must be "ID as father of ID"`),
    ("-x as father of john: census", `nobody has the id "-x"`),
    ("", "it must be"),
  )
  options = record_options(each([bad][..], [good, bad][..], [bad, good][..]))
  outcome = run(case_file("record.json"), options)
  expect_refusal(outcome, "can't use the record \"{bad}\": {why}")
}

test "added records come before what's set aside, and can't forge a line" with scenarios {
  outcome = run(example_tree, record_options(["mary as mother of john: testament: a\nSet aside:"]))
  expect outcome.stdout == example_report.replace(
    "Set aside:",
    """
      Records added:
        Mary Spruell [mary] as mother of John McFarlane [john]: testament (a�Set aside:)

      Set aside:
      """,
  )
}

test "a record doesn't make a birth parent of a step or foster father" with scenarios {
  record = "{each("I4", "I5")} as {each("father", "mother")} of I1: census"
  message = "\"{record}\": the tree marks that parent as step, foster"
  expect_refusal(run(case_file("adoption.ged"), record_options([record], as_ann)), message)
}

test "a mark bars only a new birth link between its own two people" with scenarios {
  family =
    case_file("adoption.ged").replace("0 TRLR", "0 @F4@ FAM\n1 HUSB @I5@\n1 CHIL @I1@\n0 TRLR")
  records = [
    "I2 as father of I1: census",
    "I5 as father of I1: census",
    "I4 as father of I3: census",
  ]
  expect run(family, record_options(records, as_ann)).stdout.contains("""
    Records added:
      Colin MacFarlane [I2] as adoptive father of Ann Reid [I1]: census
      Peter McFarlane [I5] as father of Ann Reid [I1]: census
      Walter MacFarlane [I4] as father of Jean Weaver [I3]: census  <- new link
    """)
}

// The owner's cases for trees and records that could be given the wrong class.

test "a parent who was buried before the birth earns no class" with scenarios {
  expect_report(run(case_file("burial.ged"), as_ann), 1, "burial.txt")
}

// Blood bars adoption, and Full allows it.
fn blood_and_full() -> Text {
  classes = [("Blood", false), ("Full", true)].map(((name, adoption)) => society.Class {
    name,
    minimum_strength: 60,
    routes: [society.Route { to: :clan_surname, parents: :either, adoption }],
  })

  json.encode(Society { ..society.read(example_society), classes })
}

test "an adoption order leaves the same mother's birth link alone" with scenarios {
  options = record_options(["m as adoptive mother of a: court record: Adoption order"])
  outcome = run(case_file("adoption_order.json"), options, blood_and_full())
  expect_report(outcome, 0, "adoption_order.txt")
}

test "an adoption order makes an adoptive link for a foster father" with scenarios {
  options = record_options(["I3 as adoptive father of I1: court record: Adoption order"], as_ann)
  outcome = run(case_file("new_adoption.ged"), options, blood_and_full())
  expect_report(outcome, 0, "new_adoption.txt")
}

test "a record doesn't make a birth parent of a foster family's second husband" with scenarios {
  record = "I3 as father of I1: court record"
  message = "\"{record}\": the tree marks that parent as step, foster"
  outcome = run(case_file("two_husbands.ged"), record_options([record], as_ann))
  expect_refusal(outcome, message)
}

test "a record doesn't undo the divorce of two wives" with scenarios {
  record = "marriage of I1 and I3: statutory register"
  message = "\"{record}\": the tree has those two in a family with a divorce"
  expect_refusal(run(case_file("two_wives.ged"), record_options([record], as_ann)), message)
}

test "a kind that begins with a stronger one counts as itself" with scenarios {
  rules = example_society.replace(`"census": 50`, `"census": 50, "parish register: index only": 30`)
  options = record_options([
    "duncan as father of john: parish register: index only",
    "john as father of jean: parish register: index only: Luss, 1931",
    "walter as father of duncan: parish register: index only partly legible",
  ])
  expect_report(run(example_tree, options, rules), 0, "index_only.txt")
}

// Walter has an undated father, whose father is Walter's own grandson John.
fn example_with_a_loop() -> Text {
  parish = `"role": "father", "evidence": [{"kind": "parish register"}]}`
  links = `, {"child": "walter", "parent": "old", `
    + parish
    + `, {"child": "old", "parent": "john", `
    + parish
  example_tree
    .replace(`"1888"}`, `"1888"}, {"id": "old", "name": "Old MacFarlane"}`)
    .replace(`"family tradition"}]}`, `"family tradition"}]}` + links)
}

test "a loop above a documented line loses only the link that the dates blame" with scenarios {
  options = record_options(["duncan as father of john: parish register"])
  expect_report(run(example_with_a_loop(), options), 0, "loop_tied.txt")
}

test "a loop above a documented line doesn't cost that line's weaker link" with scenarios {
  census = `"1901, Arrochar"}`
  family = example_with_a_loop().replace(census, census + `, {"kind": "testament"}`)
  expect_report(run(family), 0, "loop_stronger.txt")
}

fn class_by(name: Str, to: society.Target, parents: society.Parents, adoption: Bool) -> Class {
  Class { name, minimum_strength: 60, routes: [society.Route { to, parents, adoption }] }
}

const lineal = class_by("Lineal", :approved_ancestor, :either, false)
const full = class_by("Full", :clan_surname, :either, true)

// A society with four kinds of evidence, one surname and one approved ancestor.
fn small_society(classes: [Class], date_limits: Limits = Limits {}) -> Text {
  example = society.read(example_society)
  json.encode(Society {
    name: example.name,
    evidence: Map.of_pairs([
      ("statutory register", 90),
      ("parish register", 70),
      ("testament", 60),
      ("census", 50),
    ]),
    clan_surnames: ["MacFarlane"],
    approved_ancestors: example.approved_ancestors.map(ancestor => society.ApprovedAncestor {
      ..ancestor,
      name: "Walter MacFarlane",
    }),
    classes,
    date_limits,
  })
}

test "the record that's asked for may be on a weaker line than the strongest" with scenarios {
  outcome = run(case_file("fewest_records.json"), rules: small_society([full]))
  expect_report(outcome, 1, "fewest_records.txt")
}

test "cautions of several kinds are listed in order, and cost no class" with scenarios {
  expect_report(run(case_file("cautions.json"), rules: small_society([full])), 0, "cautions.txt")
}

test "an approval that the register refutes costs no other class" with scenarios {
  outcome = run(case_file("approvals.json"), rules: small_society([lineal, full]))
  expect_report(outcome, 0, "approvals.txt")
}

test "the society's own date limits can block a line of mothers" with scenarios {
  maternal = class_by("Maternal", :clan_surname, :mothers_only, false)
  rules = small_society([maternal, full], Limits { oldest_mother: 50 })
  expect_report(run(case_file("mothers_only.json"), rules: rules), 0, "mothers_only.txt")
}

test "a line that joins a stretch partway keeps its link if the loop is weaker" with scenarios {
  outcome = run(case_file("joined_by_stronger.json"), rules: small_society([lineal]))
  expect_report(outcome, 0, "joined_by_stronger.txt")
}

test "a line that joins a stretch partway loses its link if the loop is as strong" with scenarios {
  outcome = run(case_file("joined_by_equal.json"), rules: small_society([lineal]))
  expect_report(outcome, 1, "joined_by_equal.txt")
}

test "a record links a second husband, whose death a burial has narrowed" with scenarios {
  options = record_options(["I3 as father of I1: census: 1971, Luss"], as_ann)
  outcome = run(case_file("narrowed_dates.ged"), options, small_society([full]))
  expect_report(outcome, 1, "narrowed_dates.txt")
}

test "a record is refused for a couple who married twice" with scenarios {
  options = record_options(["marriage of ann and ian: statutory register"])
  outcome = run(case_file("remarried.json"), options)
  expect_refusal(outcome, "marriages that differ in date or divorce")
}
