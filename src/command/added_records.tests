// The command with --record: first the records that it adds, and then those that it refuses.
import json
import server/scenarios
import ../main { as_ann, case_file, example_report, example_society, example_tree }
import ../main { expect_refusal, expect_report, record_options, run }
import ../society { Society }
import ./applications { class_by, full, small_society }

test "the record that the report names earns the class" with scenarios {
  options = record_options(["duncan as father of john: parish register: Luss baptisms, 1894"])
  expect_report(run(case_file("record.json"), options), 0, "record.txt")
}

test "a record is added to a GEDCOM tree" with scenarios {
  record = "I3 as mother of I1: statutory register: Births 1980: Paisley, no. 7"
  outcome = run(case_file("record_gedcom.ged"), record_options([record], as_ann))
  expect_report(outcome, 0, "record_gedcom.txt")
}

test "a record joins up a broken line, and a later one joins its link" with scenarios {
  records = ["kate as mother of ann: family tradition", " kate as mother of ann :census:  "]
  outcome = run(case_file("new_parentage.json"), record_options(records))
  expect_report(outcome, 0, "new_parentage.txt")
}

test "records that are no better than the applicant's are only listed" with scenarios {
  records = ["duncan as father of john: census: 1911, Luss", "john as father of jean: gravestone"]
  outcome = run(case_file("weak_records.json"), record_options(records))
  expect_report(outcome, 0, "weak_records.txt")
}

test "added records come before what's set aside, and can't forge a line" with scenarios {
  outcome = run(example_tree, record_options(["mary as mother of john: testament: a\nSet aside:"]))
  expect outcome.stdout == example_report.replace(
    "Set aside:",
    """
      Records added:
        Mary Spruell [mary] as mother of John McFarlane [john]: testament (a�Set aside:)

      Set aside:
      """,
  )
}

test "a kind that begins with a stronger one counts as itself" with scenarios {
  rules = example_society.replace(`"census": 50`, `"census": 50, "parish register: index only": 30`)
  options = record_options([
    "duncan as father of john: parish register: index only",
    "john as father of jean: parish register: index only: Luss, 1931",
    "walter as father of duncan: parish register: index only partly legible",
  ])
  expect_report(run(example_tree, options, rules), 0, "index_only.txt")
}

test "a marriage's record may give the spouses in either order" with scenarios {
  options = record_options(["marriage of una and tom: statutory register: Marriages 2004, Luss"])
  expect_report(run(case_file("marriage_record.json"), options), 0, "marriage_record.txt")
}

test "a new marriage has its spouses in the order given" with scenarios {
  options = record_options(["marriage of una and tom: family tradition"])
  expect_report(run(case_file("new_marriage.json"), options), 1, "new_marriage.txt")
}

test "a record links a second husband, whose death a burial has narrowed" with scenarios {
  options = record_options(["I3 as father of I1: census: 1971, Luss"], as_ann)
  outcome = run(case_file("narrowed_dates.ged"), options, small_society([full]))
  expect_report(outcome, 1, "narrowed_dates.txt")
}

// Blood bars adoption, and Full allows it.
fn blood_and_full() -> Text {
  classes = [class_by("Blood", :clan_surname, :either, false), full]
  json.encode(Society { ..society.read(example_society), classes })
}

test "an adoption order leaves the same mother's birth link alone" with scenarios {
  options = record_options(["m as adoptive mother of a: court record: Adoption order"])
  outcome = run(case_file("adoption_order.json"), options, blood_and_full())
  expect_report(outcome, 0, "adoption_order.txt")
}

test "an adoption order makes an adoptive link for a foster father" with scenarios {
  options = record_options(["I3 as adoptive father of I1: court record: Adoption order"], as_ann)
  outcome = run(case_file("new_adoption.ged"), options, blood_and_full())
  expect_report(outcome, 0, "new_adoption.txt")
}

test "a record that can't be used is quoted, and there's no report" with scenarios {
  good = "duncan as father of john: parish register"
  (bad, why) = each(
    ("duncan as father of john: Census", `"Census" isn't one of the society's kinds`),
    ("donald as father of john: census", `nobody has the id "donald"`),
    ("duncan is john's father: census", `it must be "ID as father of ID"`),
    ("-x as father of john: census", `nobody has the id "-x"`),
    ("", "it must be"),
  )
  options = record_options(each([bad][..], [good, bad][..], [bad, good][..]))
  outcome = run(case_file("record.json"), options)
  expect_refusal(outcome, "can't use the record \"{bad}\": {why}")
}

test "a record doesn't make a birth parent of a step or foster father" with scenarios {
  record = "{each("I4", "I5")} as {each("father", "mother")} of I1: census"
  message = "\"{record}\": the tree marks that parent as step, foster"
  expect_refusal(run(case_file("adoption.ged"), record_options([record], as_ann)), message)
}

test "a record doesn't make a birth parent of a foster family's second husband" with scenarios {
  record = "I3 as father of I1: court record"
  message = "\"{record}\": the tree marks that parent as step, foster"
  outcome = run(case_file("two_husbands.ged"), record_options([record], as_ann))
  expect_refusal(outcome, message)
}

test "a mark bars only a new birth link between its own two people" with scenarios {
  family =
    case_file("adoption.ged").replace("0 TRLR", "0 @F4@ FAM\n1 HUSB @I5@\n1 CHIL @I1@\n0 TRLR")
  records = [
    "I2 as father of I1: census",
    "I5 as father of I1: census",
    "I4 as father of I3: census",
  ]
  expect run(family, record_options(records, as_ann)).stdout.contains("""
    Records added:
      Colin MacFarlane [I2] as adoptive father of Ann Reid [I1]: census
      Peter McFarlane [I5] as father of Ann Reid [I1]: census
      Walter MacFarlane [I4] as father of Jean Weaver [I3]: census  <- new link
    """)
}

test "a record doesn't undo the divorce of two wives" with scenarios {
  record = "marriage of I1 and I3: statutory register"
  message = "\"{record}\": the tree has those two in a family with a divorce"
  expect_refusal(run(case_file("two_wives.ged"), record_options([record], as_ann)), message)
}

test "a record is refused for a couple who married twice" with scenarios {
  options = record_options(["marriage of ann and ian: statutory register"])
  outcome = run(case_file("remarried.json"), options)
  expect_refusal(outcome, "marriages that differ in date or divorce")
}
