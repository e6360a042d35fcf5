// The dates of GEDCOM's events, put into the forms that a JSON tree has.
import ../dates { Date }
import ./syntax { Item }
import ./unused { Unused }

// The first readable date of a record's events that have one of these tags.
pub fn first(record: Item, tags: [Str], edit unused: Unused) -> Date? {
  try readable(record, tags, edit unused).first()?.date
}

// The date of a birth or a death, which is no later than those of the events with these tags, its
// baptisms or burials. A plain date stands.
pub fn narrowed(
  own: Date?,
  record: Item,
  tags: [Str],
  about_years: u8,
  edit unused: Unused,
) -> Date? {
  var date = own
  for later in readable(record, tags, edit unused) {
    if own is some(known) and later.date.is_wholly_before(known, about_years) {
      unused.add(later.line)
    } else if own?.is_plain() != true {
      date = dates.no_later_than(date, later.date, about_years)
    }
  }

  date
}

type EventDate { date: Date, line: read Item }

fn readable(record: Item, tags: [Str], edit unused: Unused) -> List<EventDate> {
  var found = List<EventDate>()
  for event in record.items {
    if not event.is_event(tags) { continue }
    for item in event.items {
      if item.tag != "DATE" { continue }
      if parse(item.keyword()) is some(date) {
        found.push(EventDate { date, line: item })
      } else {
        unused.add(item)
      }
    }
  }

  found
}

// `value` is in lower case.
fn parse(value: Str) -> Date? {
  words = value.words().list()
  if plain(words) is some(day) { return dates.parse(day) }

  written = match try words.first() {
    "abt" | "est" | "cal" => "about {try plain(words[1..])}"
    "bef" => "before {try plain(words[1..])}"
    "aft" => "after {try plain(words[1..])}"
    "bet" => {
      middle = try words.find("and")
      "between {try plain(words[1..middle])} and {try plain(words[middle + 1..])}"
    }
    else => return none
  }

  dates.parse(written)
}

// Turns `2 may 1968` into 1968-05-02, and leaves it to `dates` whether there's such a day.
fn plain(words: [Str]) -> Text? {
  match words {
    [y] => year(y)
    [m, y] => "{try year(y)}-{try month(m)}"
    [d, m, y] => "{try year(y)}-{try month(m)}-{(try number(d, 1, 2)).zero_pad(2)}"
    else => none
  }
}

const months: List<Text> = [
  "jan", "feb", "mar", "apr", "may", "jun", "jul", "aug", "sep", "oct", "nov", "dec",
]

fn month(name: Str) -> Text? {
  (try months.find_where(each => each == name) + 1).zero_pad(2)
}

// 1699/00 is from when the year began in March, and is 1700 by today's count.
fn year(word: Str) -> Text? {
  (digits, dual) = word.cut('/')
  old_style = try number(digits, 3, 4)
  ending = dual else return old_style.zero_pad(4)
  if number(ending, 2, 2) != (old_style + 1) % 100 { return none }
  (old_style + 1).zero_pad(4)
}

fn number(digits: Str, shortest: Size, longest: Size) -> Int? {
  if not (shortest <= digits.size <= longest) { return none }
  Int.of(try digits.parse_digits(10))
}
