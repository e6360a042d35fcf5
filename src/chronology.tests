// A blank is a missing date.
fn days(text: Str) -> Span { dates.span_of(dates.parse(text), 5) }

fn lived(born: Str, died: Str = "", is_applicant: Bool = false) -> Life {
  death: Span? = if died == "" { none } else { days(died) }
  life(days(born), death, is_applicant, days("2027-01-08").first, Limits {})
}

fn parent_of(child_born: Str, parent: Life, role: Role, is_adoption: Bool = false) -> Span {
  parent_birth(days(child_born), parent, role, is_adoption, Limits {})
}

test "a life has to end after it begins, and not too long after" {
  expect lived("1820", "1820-01-01").birth == days("1820-01-01")
  expect lived("1820", "1819") fails LifeConflict.died_before_birth
  expect lived("1700", "1821-12-30").birth == days("1700-12-31")
  expect lived("1700", "1821-12-31") fails LifeConflict.lived_too_long
}

test "nothing has happened after the application, when the applicant was alive" {
  expect lived("2027-01-09") fails LifeConflict.after_application
  expect lived("1990", "9999") fails LifeConflict.after_application
  expect lived("1950", "2020", true) fails LifeConflict.applicant_dead
  expect lived("1850", "", true) fails LifeConflict.lived_too_long
  expect lived("", "", true).birth == days("between 1906-01-09 and 2027-01-08")
}

test "a birth parent's age is limited to the day" {
  parent = lived("1800-06-15")
  expect parent_of("1812-06-15", parent, :mother) == parent.birth
  expect parent_of("1812-06-14", parent, :mother) fails LinkConflict.parent_too_young
  expect parent_of("1861-06-14", parent, :mother) == parent.birth
  expect parent_of("1861-06-15", parent, :mother) fails LinkConflict.parent_too_old
  expect parent_of("1901-06-14", parent, :father) == parent.birth
  expect parent_of("1901-06-15", parent, :father) fails LinkConflict.parent_too_old
}

test "only a birth father can have died before the birth" {
  parent = lived("1800", "1830-01-10")
  expect parent_of("1830-01-10", parent, :mother) == parent.birth
  expect parent_of("1830-01-11", parent, :mother) fails LinkConflict.parent_dead
  expect parent_of("1830-01-11", parent, :father, true) fails LinkConflict.parent_dead
  expect parent_of("1830-11-10", parent, :father) == parent.birth
  expect parent_of("1830-11-11", parent, :father) fails LinkConflict.parent_dead
}

test "an adoptive parent only has to be older, and alive" {
  parent = lived("1800-06-15")
  expect parent_of(each("1805", "1875"), parent, :mother, true) == parent.birth
  expect parent_of("1800-06-15", parent, :mother, true) fails LinkConflict.parent_too_young
}

test "a vague date is given the benefit of the doubt" {
  expect parent_of("1808", lived("1800"), :mother) fails LinkConflict.parent_too_young
  expect parent_of("1808", lived("about 1800"), :mother) == days("between 1795 and 1796")
  expect parent_of("1808", lived(""), :mother) == days("between 1747-01-02 and 1796")
}

fn married(date: Str, one: Life, other: Life) -> Span { wedding(days(date), one, other, Limits {}) }

test "spouses have to be alive and old enough on the same day" {
  elder = lived("1780", "1830")
  younger = lived("1810")
  expect married("", elder, younger) == days("between 1822 and 1830")
  expect married(each("1821", "1831"), elder, younger) fails LinkConflict.no_day_to_marry
  expect married("", lived("1819"), elder) fails LinkConflict.no_day_to_marry
  expect married("", lived("1600"), younger) fails LinkConflict.no_day_to_marry
  expect spouse_birth(days("1950"), lived(""), Limits {}) == days("between 1829-01-02 and 1938")
}
