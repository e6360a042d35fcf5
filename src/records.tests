import ./samples { adoptive, evidence, father, marriage, mother, society_with, tree_of }
import ./tree { Marriage, Parentage }

fn parsed(written: Str) -> Record {
  known: Map<Text, u32> = Map.of_pairs([("parish register", 70), ("census", 50)])
  parse(Society { ..society_with([]), evidence: known }, written)
}

test "a record has a link, a kind and perhaps a source" {
  expect parsed("I4 as father of I3: parish register: Luss baptisms, 1894") == Record {
    link: :parentage("I4", :father, false, "I3"),
    evidence: Evidence { kind: "parish register", source: "Luss baptisms, 1894" },
  }

  expect parsed("I5 as mother of I3: census") == Record {
    link: :parentage("I5", :mother, false, "I3"),
    evidence: Evidence { kind: "census" },
  }

  expect parsed("I5 as adoptive mother of I3: census").link == :parentage("I5", :mother, true, "I3")
  expect parsed("marriage of I9 and I1: census").link == :marriage("I9", "I1")
}

test "a source keeps its own colons, and a blank one is none" {
  expect parsed("a as father of b: census: 1901: Luss:").evidence.source == "1901: Luss:"
  expect parsed("a as father of b: census:{each("", "  ", "\u{a0}\t")}").evidence
    == Evidence { kind: "census" }
}

test "space around each part is ignored, and space inside an id is kept" {
  space = each("", "  ", "\t", "\u{a0}")
  evidence = Evidence { kind: "parish register", source: "Luss,  1894" }
  rest = "{space}:{space}parish register{space}:{space}Luss,  1894{space}"
  expect parsed("{space}old tom{space} as father of {space}wee tom{rest}")
    == Record { link: :parentage("old tom", :father, false, "wee tom"), evidence }
  expect parsed("{space}marriage of {space}old tom{space} and {space}una{rest}")
    == Record { link: :marriage("old tom", "una"), evidence }
}

test "no other form is read" {
  written = each(
    "",
    ": census",
    "a as father of b",
    "a as father of : census",
    " as father of b: census",
    "a as parent of b: census",
    "a as Father of b: census",
    "a as adoptive parent of b: census",
    "a as foster father of b: census",
    "a and b: census",
    "marriage of a: census",
    "marriage of a and : census",
    "marriage (1992) of a and b: census",
    "census: a as father of b",
  )
  expect parsed(written) fails Reason.wrong_form
}

// The kinds of evidence are "1" to "9".
fn after_adding(parentages: [Parentage], marriages: [Marriage], records: [Text]) -> Tree {
  people = ["a", "b", "c"].map(id => samples.person(id))
  add(society_with([]), tree_of(people, parentages, marriages), records)
}

fn links_of(parentages: [Parentage], marriages: [Marriage] = []) -> List<Link> {
  after_adding(parentages, marriages, []).links
}

fn kinds(family: Tree) -> List<Text> {
  family.links.map(link => link.evidence.map(item => item.kind).join(" "))
}

test "a record joins just its own link's evidence, after what's there" {
  family = after_adding(
    [father("a", "b"), father("b", "c"), father("a", "c")],
    [marriage("a", "c"), marriage("a", "b")],
    ["c as father of a: 2", "marriage of b and a: 3", "marriage of a and b: 1"],
  )
  expect kinds(family) == ["9", "9", "9 2", "9", "9 3 1"]
  expect family.added.map(record => record.link) == [2, 4, 4]
  expect not family.added.any(record => record.made_link)
}

test "a new link follows the others of its sort, and later records join it" {
  family = after_adding(
    [father("a", "b")],
    [marriage("b", "c")],
    [
      "marriage of c and a: 1",
      "c as mother of b: 2",
      "marriage of a and c: 3",
      "c as mother of b: 4",
    ],
  )
  expect family.links == links_of(
    [father("a", "b"), Parentage { ..mother("b", "c"), evidence: evidence(2) + evidence(4) }],
    [marriage("b", "c"), Marriage { ..marriage("c", "a"), evidence: evidence(1) + evidence(3) }],
  )
  expect family.added.map(record => (record.link, record.made_link))
    == [(3, true), (1, true), (3, false), (1, false)]
}

test "another role, or the other way round, is another link" {
  family = after_adding([father("a", "b")], [], ["b as mother of a: 1", "a as father of b: 2"])
  expect family.links == links_of([father("a", "b"), mother("a", "b", 1), father("b", "a", 2)])
}

test "a record never turns an adoption into a birth, or undoes a divorce" {
  parentages = [adoptive(father("a", "b"))]
  marriages = [Marriage { ..marriage("a", "c", "1990"), divorced: true }]
  family = after_adding(parentages, marriages, ["b as father of a: 1", "marriage of c and a: 2"])
  expect kinds(family) == ["9 1", "9 2"]
  expect family.links.map(link => link.bond)
    == links_of(parentages, marriages).map(link => link.bond)
}

test "nor does a record for the other role" {
  expect after_adding([adoptive(father("a", "b"))], [], ["b as mother of a: 1"]) fails Refusal {
    reason: :not_by_birth,
    ..,
  }
}

test "of repeated links, a record joins the first birth, or the first of like marriages" {
  family = after_adding(
    [adoptive(mother("a", "b")), mother("a", "b", 1), mother("a", "b")],
    [marriage("a", "c", "1990", 1), marriage("c", "a", "1990")],
    ["b as mother of a: 5", "marriage of c and a: 5"],
  )
  expect kinds(family) == ["9", "1 5", "9", "1 5", "9"]
}

test "a record that may be for either of two different marriages is refused" {
  first = marriage("a", "b", "1990")
  second =
    each(marriage("b", "a", "2001"), marriage("a", "b"), Marriage { ..first, divorced: true })
  expect after_adding([], [first, second], ["marriage of a and b: 5"]) fails Refusal {
    reason: :several_marriages,
    ..,
  }
}

test "the first record that can't be used is refused, just as it was given" {
  (record, reason) = each(
    (" b is father of a: 1 ", Reason.wrong_form),
    ("B as father of a: 1", Reason.unknown_person("B")),
    ("b as father of d: 1", Reason.unknown_person("d")),
    ("marriage of d and a: 1", Reason.unknown_person("d")),
    ("marriage of a and b and c: 1", Reason.unknown_person("b and c")),
    ("b as father of a: 10", Reason.unknown_kind("10")),
    ("b as father of a:: 1", Reason.unknown_kind("")),
  )
  _ = after_adding([], [], ["b as father of a: 1", record, ""]) catch Refusal(refusal) {
    expect refusal == Refusal { record, reason }
    return
  }

  expect false
}
