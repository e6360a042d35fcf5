// The command on a tree in GEDCOM, and the options that go with one.
import json
import random
import server/scenarios { CommandResult }
import ../exports
import ../families { random_classes, random_dated_family }
import ../gedcom { Application, Approved, Reading }
import ../main { as_ann, case_file, example_tree, expect_refusal, expect_report, run }
import ../samples
import ../tree

const example_gedcom: Str = embed "../../examples/isla.ged"
const example_gedcom_report: Str = embed "../../examples/isla.ged.txt"
const ann_in_gedcom = "0 HEAD\n0 @I1@ INDI\n1 NAME Ann /MacFarlane/\n0 @I2@ INDI\n0 TRLR\n"
const gedcom_head = "0 HEAD\n1 GEDC\n2 VERS 5.5.1\n2 FORM LINEAGE-LINKED\n1 CHAR UTF-8\n"

test "the example in GEDCOM" with scenarios {
  expect run(example_gedcom, "{as_ann} --approved I6=A-17")
    == CommandResult { stdout: example_gedcom_report }
}

test "a drawn GEDCOM tree is judged exactly as the same tree in JSON" (seed: u64) with scenarios {
  var rng = random.new(seed)
  family = exports.titled(random_dated_family(edit rng))
  rules = family.society(random_classes(edit rng))
  in_gedcom = exports.write(family)
  in_json = json.encode(family.submission())

  ancestor =
    family.people.find_where(person => person.approved_as == "A") else panic("one is drawn")
  approved = Approved { person: "{ancestor}", register_id: "A" }
  application = Application { applicant: "0", applied: samples.applied, approved: [approved] }
  expect gedcom.read(rules, in_gedcom, application)
    == Reading { tree: tree.read(in_json), unused: [] }

  options = "--applicant 0 --applied 2027-01-08 --approved {approved}"
  expect run(in_gedcom, options, json.encode(rules)) == run(in_json, rules: json.encode(rules))
}

test "a married name earns nothing, in a file with a BOM and CR LF" with scenarios {
  expect_report(run(case_file("names.ged"), as_ann), 0, "names.txt")
}

test "a husband adopts, and step and foster fathers give no link" with scenarios {
  expect_report(run(case_file("adoption.ged"), as_ann), 0, "adoption.txt")
}

test "citations go to the family that the event names" with scenarios {
  expect_report(run(case_file("citations.ged"), as_ann), 0, "citations.txt")
}

test "a divorce, a widowhood, a baptism and a burial" with scenarios {
  expect_report(run(case_file("marriages.ged"), as_ann), 1, "marriages.txt")
}

test "a parent who was buried before the birth earns no class" with scenarios {
  expect_report(run(case_file("burial.ged"), as_ann), 1, "burial.txt")
}

test "a GEDCOM tree's report ends with the lines that weren't used" with scenarios {
  dates = "1 NAME Rob\n1 DEAT\n2 DATE young\u{1b}\n1 BIRT\n2 DATE Whitsun 1850\n0 TRLR"
  options = "{as_ann} --approved I2=A-1 --approved I1=A-2 --approved I2=A-1"
  outcome = run(ann_in_gedcom.replace("0 TRLR", dates), options)
  expect outcome.exit_code == 0 and outcome.stdout.ends_with("""
    Set aside:
      Ann MacFarlane [I1] as approved ancestor A-2: the register has no such id.
      Rob [I2, d. before 2027-01-08] as approved ancestor A-1: the register has no such id.

    Not used from the file:
      line 7 [I2]: 2 DATE young�
      line 9 [I2]: 2 DATE Whitsun 1850

    """)
}

test "a GEDCOM tree needs an applicant and a day" with scenarios {
  options = each("", "--applicant I1", "--applied 2027-01-08")
  expect_refusal(run(ann_in_gedcom, options), "a GEDCOM tree needs --applicant and --applied")
}

test "a JSON tree refuses the options for GEDCOM" with scenarios {
  option = each("--applicant isla", "--applied 2027-01-08", "--approved walter=A-17")
  expect_refusal(run(example_tree, option), "are only for a GEDCOM tree")
}

test "options that leave it unclear what's meant are refused" with scenarios {
  (options, message) = each(
    (as_ann.replace("I1", "I3"), `nobody has the id "I3"`),
    (as_ann.replace("01-08", "02-30"), "--applied"),
    ("{as_ann} --applicant I2", "was given twice"),
    ("{as_ann} --approved I2", "as in I6=A-17"),
    ("{as_ann} --approved I2=", "as in I6=A-17"),
    ("{as_ann} --approved I3=A-17", `nobody has the id "I3"`),
    ("{as_ann} --approved I2=A-17 --approved I2=A-18", "two different approved ancestors"),
    ("{as_ann} --approved I1=A-17 --approved I2=A-17", "two people are both said to be"),
  )
  expect_refusal(run(ann_in_gedcom, options), message)
}

test "a repeated id is refused by its line" with scenarios {
  twice =
    "{gedcom_head}0 @I1@ INDI\n1 NAME Ann /Reid/\n0 @I1@ INDI\n1 NAME Ann /MacFarlane/\n0 TRLR\n"
  expect_refusal(run(twice, as_ann), "clan-evidence: in the tree: line 8 repeats the id \"I1\"\n")
}

test "a file that was cut short is refused" with scenarios {
  short = "{gedcom_head}0 @I1@ INDI\n1 NAME Ann /MacFarlane/\n"
  expect_refusal(run(short, as_ann), "there's no TRLR line")
}
