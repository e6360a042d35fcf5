// The person that an INDI record describes.
import time
import unicode
import ../dates { Date }
import ../tree { Person }
import ./event_dates
import ./syntax { Item }
import ./unused { Unused }

pub fn read(record: Item, applied: time.Date, about_years: u8, edit unused: Unused) -> Person {
  // A married name, or any other that's marked as not from birth, never gives the surname.
  claim result.surname == "" or any name in record.items {
    name.tag == "NAME"
      and may_be_from_birth(name)
      and result.surname == between_slashes(name.text())
  }

  var person = Person {
    id: record.record,
    name: "",
    born: born(record, about_years, edit unused),
    died: died(record, applied, about_years, edit unused),
  }

  if name_at_birth(record) is some(name) {
    person.name = without_slashes(name.text())
    person.surname = between_slashes(name.text())
  } else if record.first("NAME") is some(name) {
    person.name = without_slashes(name.text())
  }

  person
}

spec fn may_be_from_birth(name: Item) -> Bool {
  every item in name.items {
    if item.tag == "TYPE" {
      item.keyword() == "birth" or item.keyword() == "maiden" or item.keyword() == ""
    }
  }
}

fn name_at_birth(record: Item) -> read Item? {
  record.items.first_where(item => item.tag == "NAME" and use_of(item) == :at_birth)
    else record.items.first_where(item => item.tag == "NAME" and use_of(item) == :unsaid)
}

type NameUse = at_birth | unsaid | other

// If a name has several types, any but birth or maiden rules it out.
fn use_of(name: Item) -> NameUse {
  claim (result != :other) == may_be_from_birth(name)

  var use = NameUse.unsaid
  for item in name.items {
    if item.tag != "TYPE" { continue }
    match item.keyword() {
      "" => {}
      "birth" | "maiden" => use = :at_birth
      else => return :other
    }
  }

  use
}

fn without_slashes(name: Str) -> Text { unicode.words(name.replace("/", " ")).join(" ") }

fn between_slashes(name: Str) -> Text {
  [_, surname, _, ..] = name.split('/').list() else return ""
  unicode.words(surname).join(" ")
}

fn born(record: Item, about_years: u8, edit unused: Unused) -> Date? {
  date = event_dates.first(record, ["BIRT"], edit unused)
  event_dates.narrowed(date, record, ["CHR", "BAPM"], about_years, edit unused)
}

fn died(record: Item, applied: time.Date, about_years: u8, edit unused: Unused) -> Date? {
  if not record.has_event(["DEAT", "BURI"]) { return none }
  date = event_dates.first(record, ["DEAT"], edit unused)
    else dates.parse("before {applied}")
    else panic("a time.Date is written as a tree's dates are")
  event_dates.narrowed(date, record, ["BURI"], about_years, edit unused)
}
