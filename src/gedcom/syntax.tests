fn outline(items: [Item]) -> Text {
  items
    .map(item => "{item.line} [{item.record}] {item.tag} {item.text()}({outline(item.items)})")
    .join(", ")
}

const sample = "0 HEAD\n0 @I1@ INDI\n1 BIRT\n\n  2 DATE 1850\n1 NAME Màiri\n0 TRLR"

test "lines nest by level, whatever ends them" {
  source = each("", "\u{feff}") + sample.replace("\n", each("\n", "\r", "\r\n", "\n\r"))
  expect is_gedcom(source)
  expect outline(read(source))
    == "1 [] HEAD (), 2 [I1] INDI (3 [I1] BIRT (5 [I1] DATE 1850()), 6 [I1] NAME Màiri())"
}

expect not is_gedcom(each("", "\{}", "0 @I1@ INDI", "1 HEAD"))

test "CONC and CONT continue a value" {
  records = read(
    "0 @S@ SOUR\n1 TITL Par\n2 CONC ish \n2 CONC register\n2 CONT of\n3 CONC  me@@Luss\n0 TRLR\n"
  )
  expect outline(records[0].items) == "2 [S] TITL Parish register of me@Luss()"
  expect records[0].items[0].written == "1 TITL Par"
}

test "a malformed line is refused by its number" {
  line = each(
    "Paisley",
    "1",
    "1 ",
    "1NAME Ann",
    "-1 NAME",
    "+1 NAME",
    "01 NAME",
    "100 NAME",
    "1 NA-ME",
    "0 @I2 INDI",
    "0 @@ INDI",
    "0 @I2@",
    "0 @I@2@ INDI",
  )
  expect read("0 HEAD\r\n\r\n{line}\r\n0 TRLR\r\n") fails Mistake.malformed(3)
}

test "a file that doesn't hold together is refused" {
  expect read(sample.replace("2 DATE", "3 DATE")) fails Mistake.skipped_level(5)
  expect read(sample.replace("@I1@ INDI", each("INDI", "FAM"))) fails Mistake.no_id(2)
  expect read(sample.replace("1 NAME", "0 @I1@ NOTE")) fails Mistake.repeated_id(6, "I1")
  expect read(sample.bytes.replace("à", [0xe0])) fails Mistake.not_utf8(6)
  expect read("{sample}\n\n{sample}") fails Mistake.after_trailer(9)
  expect read(sample.replace("0 TRLR", each("", "1 TRLR"))) fails Mistake.no_trailer
}

test "an event whose value is N didn't happen" {
  person = read("0 @I@ INDI\n1 DEAT\n1 DEAT Y\n1 DEAT N\n1 DEAT n \n1 BURI\n0 TRLR")[0]
  expect person.items.map(item => item.is_event(["DEAT"])) == [true, true, false, false, false]
}
