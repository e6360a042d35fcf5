// Writes a drawn family as GEDCOM, for tests that compare it with the same tree in JSON.
import ./dates { Date }
import ./families { Family }
import ./tree { Evidence }

// The family as a GEDCOM file has to put it: each record has a title, and a name ends in its
// surname.
pub fn titled(family: Family) -> Family {
  var same = family
  for edit person in same.people { person.name = "George {person.surname}".trim() }
  for edit parentage in same.parentages { parentage.evidence = with_titles(parentage.evidence) }
  for edit marriage in same.marriages { marriage.evidence = with_titles(marriage.evidence) }
  same
}

fn with_titles(evidence: [Evidence]) -> List<Evidence> {
  evidence.map(item => Evidence { ..item, source: "Book {item.kind}" })
}

// Each link has a FAM of its own, so that the links keep their order.
pub fn write(family: Family) -> Text {
  var file = "0 HEAD\n"
  for person in family.people {
    file.add("0 @{person.id}@ INDI\n1 NAME George /{person.surname}/\n")
    if person.born is not none { file.add("1 BIRT\n{date_line(person.born)}") }
    if person.died is not none { file.add("1 DEAT\n{date_line(person.died)}") }
    for at, parentage in family.parentages {
      if parentage.child != person.id { continue }
      file.add("1 {if parentage.adopted { "ADOP" } else { "CHR" }}\n2 FAMC @F{at}@\n")
      file.add(citations(parentage.evidence))
    }
  }

  for at, parentage in family.parentages {
    tag = if parentage.role == :father { "HUSB" } else { "WIFE" }
    file.add("0 @F{at}@ FAM\n1 {tag} @{parentage.parent}@\n1 CHIL @{parentage.child}@\n")
  }

  for at, marriage in family.marriages {
    file.add("0 @M{at}@ FAM\n1 HUSB @{marriage.spouses.0}@\n1 WIFE @{marriage.spouses.1}@\n")
    file.add("1 MARR\n{date_line(marriage.date)}{citations(marriage.evidence)}")
    if marriage.divorced { file.add("1 DIV\n") }
  }

  for kind in 1..=9 { file.add("0 @S{kind}@ SOUR\n1 TITL Book {kind}\n") }
  file + "0 TRLR\n"
}

// Drawn dates are whole years.
fn date_line(date: Date?) -> Text {
  written = date?.written else return ""
  "2 DATE {written.replace("about", "ABT").replace("before", "BEF").replace("after", "AFT")}\n"
}

fn citations(evidence: [Evidence]) -> Text {
  evidence.map(item => "2 SOUR @S{item.kind}@\n").join("")
}
