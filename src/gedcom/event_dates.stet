// The dates of GEDCOM's events, put into the forms that a JSON tree has.
import ../dates { Date }
import ./syntax { Item }
import ./unused { Unused }

// The first readable date of a record's events that have one of these tags.
pub fn first(record: Item, tags: [Str], edit unused: Unused) -> Date? {
  try readable(record, tags, edit unused).first()?.date
}

// What the first plain date of such events, such as baptisms, says of one that came before them.
pub fn by_first_plain(record: Item, tags: [Str], edit unused: Unused) -> Date? {
  found = try readable(record, tags, edit unused).first_where(each => each.is_plain)
  dates.parse("by {found.date}") else panic("\"by\" goes with any plain date")
}

type EventDate { date: Date, is_plain: Bool }

fn readable(record: Item, tags: [Str], edit unused: Unused) -> List<EventDate> {
  var found = List<EventDate>()
  for event in record.items {
    if not event.is_event(tags) { continue }
    for item in event.items {
      if item.tag != "DATE" { continue }
      if parse(item.keyword()) is some(date) { found.push(date) } else { unused.add(item) }
    }
  }

  found
}

// `value` is in lower case.
fn parse(value: Str) -> EventDate? {
  words = value.words().list()
  if plain(words) is some(day) {
    return EventDate { date: try dates.parse(day), is_plain: true }
  }

  written = match try words.first() {
    "abt" | "est" | "cal" => "about {try plain(words[1..])}"
    "bef" => "before {try plain(words[1..])}"
    "aft" => "after {try plain(words[1..])}"
    "bet" => {
      middle = try words.find("and")
      "between {try plain(words[1..middle])} and {try plain(words[middle + 1..])}"
    }
    else => return none
  }

  EventDate { date: try dates.parse(written), is_plain: false }
}

// Turns `2 may 1968` into 1968-05-02, and leaves it to `dates` whether there's such a day.
fn plain(words: [Str]) -> Text? {
  match words {
    [y] => year(y)
    [m, y] => "{try year(y)}-{try month(m)}"
    [d, m, y] => "{try year(y)}-{try month(m)}-{(try number(d, 1, 2)).zero_pad(2)}"
    else => none
  }
}

const months: List<Text> = [
  "jan", "feb", "mar", "apr", "may", "jun", "jul", "aug", "sep", "oct", "nov", "dec",
]

fn month(name: Str) -> Text? {
  (try months.find_where(each => each == name) + 1).zero_pad(2)
}

// 1699/00 is from when the year began in March, and is 1700 by today's count.
fn year(word: Str) -> Text? {
  (digits, dual) = word.cut('/')
  old_style = try number(digits, 3, 4)
  ending = dual else return old_style.zero_pad(4)
  if number(ending, 2, 2) != (old_style + 1) % 100 { return none }
  (old_style + 1).zero_pad(4)
}

fn number(digits: Str, shortest: Size, longest: Size) -> Int? {
  if not (shortest <= digits.size <= longest) { return none }
  Int.of(try digits.parse_digits(10))
}
