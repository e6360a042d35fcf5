import ./samples

const example: [u8] = embed "../examples/society.json"

test "the example is read" {
  society = read(example)
  expect society.classes.map(class => class.name) == ["Lineal", "Full", "Associate"]
  expect society.classes[2].routes[1].through_marriage == [:current, :widowed]
  expect society.kinds_of_at_least(70) == ["statutory register", "court record", "parish register"]
}

test "a rule that's missing or misspelled is refused" {
  expect read(example.replace(`, "adoption": false`, "")) fails json.Error { .. }
  expect read(example.replace(`"parents": "either", `, "")) fails json.Error { .. }
  expect read(example.replace("max_generations", "generations")) fails json.Error { .. }
}

test "rules that can't be meant are refused" {
  expect read(example.replace("Full", "Lineal")) fails Mistake.repeated_class("Lineal")
  expect read(example.replace(`h": 60`, `h": 91`)) fails Mistake.minimum_out_of_reach("Lineal")
  expect read(example.replace("Weaver", " ")) fails Mistake.blank_surname

  society = read(example)
  expect Society { ..society, classes: [] }.validate() fails Mistake.no_classes
  bare = Class { name: "Friend", minimum_strength: 0, routes: [] }
  expect Society { ..society, classes: [bare] }.validate() fails Mistake.no_routes("Friend")
  twice = society.approved_ancestors + society.approved_ancestors
  expect Society {
    ..society,
    approved_ancestors: twice,
  }.validate() fails Mistake.repeated_ancestor("A-17")
}

test "source words need a known kind, and can't be blank" {
  expect read(example).source_words.get("parish register") == ["OPR"]
  expect read(
    example.replace(`"parish register": [`, `"Parish Register": [`)
  ) fails Mistake.unknown_kind("Parish Register")
  expect read(example.replace("OPR", each("", " ", "\u{a0}"))) fails Mistake.blank_phrase(
    "parish register"
  )
}

test "only the listed spellings are accepted, in any case" {
  spellings = Spellings.of(["MacFarlane", "MacPhàrlain"])
  expect spellings.has(" MACFARLANE") and spellings.has("MACPHÀRLAIN")
  expect not spellings.has(each("McFarlane", "Mac Farlane", "MacPharlain", ""))
}

test "a link is as strong as its best evidence, and no stronger" {
  kinds = ["3", "5", "hearsay", "5"].map(kind => Evidence { kind })
  expect strength_of(samples.society_with([]), kinds) == 5
  expect strength_of(samples.society_with([]), kinds[2..3]) == 0
  expect strength_of(samples.society_with([]), []) == 0
}
