import ../samples

fn kind_of(title: Str) -> Text? {
  kinds = kinds_of(Society {
    ..samples.society_with([]),
    evidence: Map.of_pairs([
      ("register", 9),
      ("court record", 9),
      ("Teisteanas Bàis", 7),
      ("census", 5),
      ("", 1),
    ]),
    source_words: Map.of_pairs([("court record", ["Sheriff"]), ("register", ["OPR", "O.P.R."])]),
  })

  kinds[try weakest_in(title, kinds)].name
}

test kind_of {
  "1901 Scotland CENSUS"           => "census"
  "Luss (opr), baptisms"           => "register"
  "O.P.R. 499"                     => "register"
  "Court \t record, 1850"          => "court record"
  "TEISTEANAS BA\u{300}IS"         => "Teisteanas Bàis"
  "Proprietors of Luss"            => none
  "Censuses, OPR2 and Opré"        => none
  "The court. Record of a meeting" => none
  ""                               => none
}

test "of several kinds the weakest counts, and the society's first on a tie" {
  expect kind_of(each("Register of the census", "Census register")) == "census"
  expect kind_of(each("Sheriff's register", "Register of the sheriff")) == "register"
}
