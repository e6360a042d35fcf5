test "a record has a link, a kind and perhaps a source" {
  expect parse("I4 as father of I3: parish register: Luss baptisms, 1894") == Record {
    link: :parentage("I4", :father, "I3"),
    evidence: Evidence { kind: "parish register", source: "Luss baptisms, 1894" },
  }

  expect parse("I5 as mother of I3: census")
    == Record { link: :parentage("I5", :mother, "I3"), evidence: Evidence { kind: "census" } }
  expect parse("marriage of I9 and I1: census")?.link == :marriage("I9", "I1")
}

test "a source keeps its own colons, and a blank one is none" {
  expect parse("a as father of b: census: 1901: Luss:")?.evidence.source == "1901: Luss:"
  expect parse("a as father of b: census:{each("", "  ", "\u{a0}\t")}")?.evidence
    == Evidence { kind: "census" }
}

test "space around each part is ignored, and space inside an id is kept" {
  space = each("", "  ", "\t", "\u{a0}")
  evidence = Evidence { kind: "parish register", source: "Luss,  1894" }
  rest = "{space}:{space}parish register{space}:{space}Luss,  1894{space}"
  expect parse("{space}old tom{space} as father of {space}wee tom{rest}")
    == Record { link: :parentage("old tom", :father, "wee tom"), evidence }
  expect parse("{space}marriage of {space}old tom{space} and {space}una{rest}")
    == Record { link: :marriage("old tom", "una"), evidence }
}

test "no other form is read" {
  written = each(
    "",
    ": census",
    "a as father of b",
    "a as father of : census",
    " as father of b: census",
    "a as parent of b: census",
    "a as Father of b: census",
    "a as adoptive father of b: census",
    "a and b: census",
    "marriage of a: census",
    "marriage of a and : census",
    "marriage (1992) of a and b: census",
    "census: a as father of b",
  )
  expect parse(written) is none
}
