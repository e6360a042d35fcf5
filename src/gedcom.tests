import ./samples { applied }

// Reads these lines, which are separated by semicolons. The file also has a man M and a woman W,
// and C is the applicant.
fn reading_of(lines: Str) -> Reading {
  source = "0 HEAD; {lines}; 0 @M@ INDI; 0 @W@ INDI; 0 TRLR".replace("; ", "\n")
  read(samples.society_with([]), source, Application { applicant: "C", applied })
}

fn links(lines: Str) -> Text {
  family = reading_of(lines).tree
  family.links.map(link => describe(family, link)).join(", ")
}

fn describe(family: Tree, link: tree.Link) -> Text {
  bond = match link.bond {
    :parentage(role, is_adoption) => "{if is_adoption { "adoptive " } else { "" }}{role.name}"
    :marriage(date, is_divorced) =>
      "{if is_divorced { "divorced" } else { "married" }} ({date?.written else ""})"
  }

  evidence = link.evidence.map(item => " <{item.kind}: {item.source else ""}>").join("")
  "{family.people[link.from].id} {bond} {family.people[link.to].id}{evidence}"
}

fn unused_in(lines: Str) -> Text {
  reading_of(lines).unused.map(line => line.written).join("; ")
}

const couple = "0 @F@ FAM; 1 WIFE @W@; 1 HUSB @M@"

test "CHIL or FAMC puts a child in a family, once" {
  lines = each(
    "{couple}; 1 CHIL @C@; 0 @C@ INDI",
    "{couple}; 0 @C@ INDI; 1 FAMC @F@",
    "{couple}; 1 CHIL @C@; 1 CHIL @C@; 0 @C@ INDI; 1 FAMC @F@; 2 PEDI {each("Birth", "natural", "")}",
  )
  expect links(lines) == "C father M, C mother W" and unused_in(lines) == ""
  expect links("{couple}; 0 @C@ INDI; 1 BIRT; 2 FAMC @F@") == ""
}

test "links follow the order of families, and then of people" {
  lines =
    "0 @G@ FAM; 1 HUSB @C@; {couple}; 1 CHIL @D@; 0 @C@ INDI; 1 FAMC @F@; 0 @D@ INDI; 1 FAMC @G@"
  expect links(lines) == "D father C, C father M, C mother W, D father M, D mother W"
}

// The links of a child of M and W, with these lines under CHIL and after FAMC.
fn marked(under_chil: Str, after_famc: Str) -> Text {
  links("{couple}; 1 CHIL @C@; {under_chil}; 0 @C@ INDI; 1 FAMC @F@; {after_famc}")
}

test marked {
  "", "2 PEDI ADOPTED"                                => "C adoptive father M, C adoptive mother W"
  "", "2 PEDI sealing"                                => ""
  "2 PEDI foster", ""                                 => ""
  "2 _FREL Step; 2 _MREL Natural", ""                 => "C mother W"
  "2 _MREL Adopted", "2 PEDI birth"                   => "C father M, C adoptive mother W"
  "2 _FREL Unknown", "2 PEDI adopted"                 => "C adoptive mother W"
  "", "2 _MREL Step"                                  => "C father M"
  "", "1 ADOP; 2 FAMC @F@"                            => "C adoptive father M, C adoptive mother W"
  "", "1 ADOP; 2 FAMC @F@; 3 ADOP BOTH"               => "C adoptive father M, C adoptive mother W"
  "", "1 ADOP Y; 2 FAMC @F@; 3 ADOP Wife"             => "C father M, C adoptive mother W"
  "2 _FREL Foster", "1 ADOP; 2 FAMC @F@; 3 ADOP HUSB" => "C mother W"
  "", "1 ADOP N; 2 FAMC @F@"                          => "C father M, C mother W"
  "", "1 CHR; 2 FAMC @F@; 3 PEDI foster"              => ""
}

test "an ADOP's FAMC alone links a child only to those who adopt" {
  expect links("{couple}; 0 @C@ INDI; 1 ADOP; 2 FAMC @F@; 3 ADOP HUSB") == "C adoptive father M"
}

test "marks in one family don't change another" {
  lines = "0 @G@ FAM; 1 WIFE @W@; {couple}; 0 @C@ INDI; 1 FAMC @G@; 1 FAMC @F@; 2 PEDI adopted"
  expect links(lines) == "C mother W, C adoptive father M, C adoptive mother W"
}

test "pointers to nothing are listed, and so is a second husband" {
  family = "0 @F@ FAM; 1 HUSB @X@; 1 HUSB @M@; 1 HUSB @M@; 1 HUSB @C@; 1 WIFE W; 1 CHIL @F@"
  lines = "{family}; 0 @C@ INDI; 1 FAMC @F@; 1 FAMC @f@; 1 FAMS @X@; 1 BIRT; 2 FAMC @W@"
  expect links(lines) == "C father M"
  expect unused_in(lines) == "1 HUSB @X@; 1 HUSB @C@; 1 WIFE W; 1 CHIL @F@; 1 FAMC @f@; 2 FAMC @W@"
}

test "marks that give no link are listed, and so is an ADOP with no adoptive link" {
  child = "{couple}; 0 @C@ INDI; 1 ADOP Y; 1 ADOP N; 1 FAMC @F@"
  expect unused_in(child) == "1 ADOP Y"
  expect unused_in("{child}; 2 PEDI adopted") == ""
  expect unused_in("{child}; 2 PEDI adopted; 2 PEDI foster") == "1 ADOP Y; 2 PEDI foster"
}

fn marriage_by(events: Str) -> Text { links("0 @C@ INDI; {couple}; {events}") }

test marriage_by {
  "1 ENGA"                         => ""
  "1 MARR N; 2 DATE 1900; 1 DIV N" => ""
  "1 MARR; 1 DIV n; 1 ANUL N"      => "M married () W"
  "1 MARR Y; 1 MARR; 2 DATE ABT 1900; 1 MARR; 2 DATE 1901" => "M married (about 1900) W"
  "1 DIV; 2 DATE 1910"             => "M divorced () W"
  "1 ANUL Y; 1 MARR; 2 DATE 1900"  => "M divorced (1900) W"
}

test "a marriage needs both spouses" {
  lines = "0 @C@ INDI; 0 @F@ FAM; 1 HUSB @C@; 1 WIFE @X@; 1 MARR; 2 DATE soon"
  expect links(lines) == "" and unused_in(lines) == "1 WIFE @X@; 2 DATE soon"
}

// The society's kinds of evidence are named "1" to "9".
const mothers_child = "0 @F@ FAM; 1 WIFE @W@; 1 CHIL @C@; 0 @C@ INDI"

test "a source is its title and then any page" {
  lines = "0 @S@ SOUR; 1 TITL Book 7; {mothers_child}; 1 BIRT; 2 SOUR @S@; 3 PAGE no. 2; 2 SOUR @S@; 3 PAGE; 2 SOUR 9 or 3; 3 PAGE p. 1"
  expect links(lines) == "C mother W <7: Book 7, no. 2> <7: Book 7> <3: 9 or 3, p. 1>"
  expect unused_in(lines) == ""
}

test "only the citations of a birth, a baptism, an adoption or a marriage count" {
  family = "{couple}; 1 SOUR 1; 1 MARR; 2 SOUR 2; 1 DIV; 2 SOUR 1; 1 MARR N; 2 SOUR 1; 1 CHIL @C@; 2 SOUR 1; 2 _FREL adopted"
  others =
    "1 SOUR 1; 1 NAME C; 2 SOUR 1; 1 DEAT; 2 SOUR @X@; 1 FAMC @F@; 2 SOUR 1; 1 CHR N; 2 SOUR 1"
  events =
    "1 BAPM; 2 SOUR 3; 1 ADOP; 2 SOUR 4; 1 BIRT; 2 SOUR 5; 2 PLAC Luss; 3 SOUR 1; 1 CHR; 2 SOUR 6"
  lines = "{family}; 0 @C@ INDI; {others}; {events}"
  expect links(lines)
    == "C adoptive father M <4: 4>, C mother W <3: 3> <5: 5> <6: 6>, M divorced () W <2: 2>"
  expect unused_in(lines) == ""
}

test "a child of two families needs the event to say which" {
  child = "0 @G@ FAM; 1 HUSB @M@; 1 CHIL @C@; {mothers_child}; 1 BIRT; 2 SOUR 9"
  expect links(child) == "C father M, C mother W" and unused_in(child) == "2 SOUR 9"
  expect links("{child}; 2 FAMC @F@") == "C father M, C mother W <9: 9>"
  expect links("{child}; 1 FAMC @F@; 2 PEDI adopted") == "C father M <9: 9>, C adoptive mother W"
}

test "a citation for a family that isn't the child's goes to no other" {
  lines = "0 @G@ FAM; 1 HUSB @M@; {mothers_child}; 1 BIRT; 2 SOUR 9; 2 FAMC {each("@G@", "@X@")}"
  expect links(lines) == "C mother W" and unused_in(lines).starts_with("2 SOUR 9")
}

test "the record of one parent's adoption doesn't support the other's" {
  by_husband = "1 ADOP; 2 FAMC @F@; 3 ADOP HUSB; 2 SOUR 9"
  by_wife = "1 ADOP; 2 FAMC @F@; 3 ADOP WIFE; 2 SOUR 1"
  expect links("{couple}; 0 @C@ INDI; {by_husband}; {by_wife}")
    == "C adoptive father M <9: 9>, C adoptive mother W <1: 1>"
}

test "a title of no kind is listed once, and other dropped citations each time" {
  citations = "2 SOUR @S@; 2 SOUR @S@; 2 SOUR @T@; 2 SOUR @X@; 2 SOUR @W@; 2 SOUR Gran"
  sources = "0 @S@ SOUR; 1 TITL Letters; 0 @T@ SOUR; 1 ABBR 9; 0 @U@ SOUR; 1 TITL Uncited"
  lines = "0 @G@ FAM; 1 MARR; 2 SOUR 9; 2 SOUR @S@; {mothers_child}; 1 BIRT; {citations}; {sources}"
  expect links(lines) == "C mother W"
  expect unused_in(lines)
    == "2 SOUR 9; 2 SOUR @T@; 2 SOUR @X@; 2 SOUR @W@; 2 SOUR Gran; 1 TITL Letters"
}
