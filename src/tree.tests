const example: [u8] = embed "../examples/isla.json"

test "the example is read" {
  tree = read(example)
  expect tree.applicant == 0
  expect tree.links.map(link => (link.from, link.to))
    == [(0, 2), (2, 3), (3, 4), (4, 5), (3, 6), (0, 1)]
  expect tree.links[0].bond == :parentage(:mother, false)
  expect tree.links[5].bond == :marriage(dates.parse("1992-06-13"), false)
}

test "an adoption is told from a birth" {
  adopted = example.replace(`"role": "mother"`, `"role": "mother", "adopted": true`)
  expect read(adopted).links[0].bond == :parentage(:mother, true)
  expect read(adopted.replace("adopted", "adoptive")) fails json.Error { .. }
}

test "two people with the same name stay two people" {
  tree = read(example.replace("Duncan MacFarlane", "Walter MacFarlane"))
  expect tree.people.size == 7 and tree.links[2].to == 4 and tree.links[3].to == 5
}

test "a tree that leaves it unclear who is meant is refused" {
  expect read(example.replace(`"id": "mary"`, `"id": "tom"`)) fails Mistake.repeated_person("tom")
  expect read(
    example.replace(`"parent": "mary"`, `"parent": "Mary Spruell"`)
  ) fails Mistake.unknown_person("Mary Spruell")
  expect read(
    example.replace(`"applicant": "isla"`, `"applicant": "x"`)
  ) fails Mistake.unknown_person("x")
  expect read(
    example.replace(`"died": "1888"`, `"approved_as": "A-17"`)
  ) fails Mistake.repeated_approval("A-17")
  expect read(example.replace("1888", "1888-02-30")) fails json.Error { path: "people[6].died", .. }
}
