// Draws the dates of a birth and its baptisms, or of a death and its burials, and compares what's
// read with a model that works on the real calendar.
import random
import time
import ./chronology { Limits }
import ./dates
import ./gedcom { Application }
import ./samples
import ./society { Society }

// The first or last day that a date allows, and how many characters of it are written.
data End { day: time.Date, width: Int }

fn End.written(self) -> Text { "{@day}".first_bytes(@width) }

data Drawn {
  in_gedcom: Text,
  in_json: Text,
  first: End? = none,
  last: End? = none,
  is_plain: Bool = false,
}

// A width of 4 stands for the whole year, and 7 for the whole month.
data Period { year: Int, month: Int, day: Int, width: Int }

fn calendar(year: Int, month: Int, day: Int) -> time.Date {
  time.Date.of(year, month, day) else panic("that's a date")
}

// A 29 February that's moved to another year falls between two days.
fn Period.first(self) -> End {
  month = if @width == 4 { 1 } else { @month }
  day = time.Date.of(@year, month, if @width == 10 { @day } else { 1 }) else calendar(@year, 3, 1)
  End { day, width: @width }
}

fn Period.last(self) -> End {
  month = if @width == 4 { 12 } else { @month }
  var day = if @width == 10 { @day } else { 31 }
  while time.Date.of(@year, month, day) is none { day -= 1 }
  End { day: calendar(@year, month, day), width: @width }
}

fn End.moved(self, days: Int) -> End {
  End { ..self, day: @day.plus_days(days) else panic("that's a date") }
}

// These are close together, and at the ends of months and years.
fn random_period(edit rng: random.Rng) -> Period {
  start = calendar(1898 + rng.below(8), [1, 3, 5][rng.below(3)], 1)
  day = start.plus_days(-rng.below(3)) else panic("that's a date")
  Period { year: day.year, month: day.month, day: day.day, width: [4, 7, 10][rng.below(3)] }
}

fn Period.in_gedcom(self) -> Text {
  month = "JAN FEB MAR APR MAY JUN JUL AUG SEP OCT NOV DEC".words().list()[@month - 1]
  match @width {
    4 => "{@year}"
    7 => "{month} {@year}"
    else => "{@day} {month} {@year}"
  }
}

fn random_date(edit rng: random.Rng, about_years: Int) -> Drawn {
  period = random_period(edit rng)
  (first, last) = (period.first(), period.last())
  (in_gedcom, in_json) = (period.in_gedcom(), first.written())
  match rng.below(5) {
    0 => Drawn { in_gedcom, in_json, first, last, is_plain: true }
    1 => Drawn { in_gedcom: "BEF {in_gedcom}", in_json: "before {in_json}", last: first.moved(-1) }
    2 => Drawn { in_gedcom: "AFT {in_gedcom}", in_json: "after {in_json}", first: last.moved(1) }
    3 => Drawn {
      in_gedcom: "ABT {in_gedcom}",
      in_json: "about {in_json}",
      first: Period { ..period, year: period.year - about_years }.first(),
      last: Period { ..period, year: period.year + about_years }.last(),
    }
    else => {
      other = random_period(edit rng)
      until = if other.last().day < first.day { period } else { other }
      Drawn {
        in_gedcom: "BET {in_gedcom} AND {until.in_gedcom()}",
        in_json: "between {in_json} and {until.last().written()}",
        first,
        last: until.last(),
      }
    }
  }
}

fn Drawn.is_wholly_before(self, own: Drawn?) -> Bool {
  @last is some(last) and own?.first is some(first) and last.day < first.day
}

// The birth or the death, as a JSON tree would have it.
fn expected(own: Drawn?, later: [Drawn]) -> Text? {
  limits = later.filter(date => not date.is_wholly_before(own)).filter_map(date => date.last)
  limit = limits.min_by(end => end.day) else return own?.in_json
  if own?.is_plain == true or (own?.last is some(last) and last.day <= limit.day) {
    return own?.in_json
  }

  first = own?.first else return "by {limit.written()}"
  "between {first.written()} and {limit.written()}"
}

fn check_random_events(edit rng: random.Rng) {
  about_years = rng.below(7)
  is_death = rng.below(2) == 0
  own: Drawn? = if rng.below(4) == 0 { none } else { random_date(edit rng, about_years) }
  later = List.filled_by(rng.below(4), _ => random_date(edit rng, about_years))

  var lines: List<Text> = ["0 HEAD", "0 @I1@ INDI", if is_death { "1 DEAT" } else { "1 BIRT" }]
  if own is some(date) { lines.push("2 DATE {date.in_gedcom}") }
  var unused = List<Int>()
  for date in later {
    lines.push(if is_death { "1 BURI" } else { ["1 CHR", "1 BAPM"][rng.below(2)] })
    lines.push("2 DATE {date.in_gedcom}")
    if date.is_wholly_before(own) { unused.push(lines.size) }
  }

  limits = Limits { about_years: u8(about_years) }
  applied = calendar(1904, 5, 1)
  reading = gedcom.read(
    Society { ..samples.society_with([]), date_limits: limits },
    "{lines.join("\n")}\n0 TRLR",
    Application { applicant: "I1", applied },
  )

  eve = End { day: applied, width: 10 }.moved(-1)
  undated_death = Drawn { in_gedcom: "", in_json: "before {applied}", last: eve }
  written = expected(if is_death { own else undated_death } else { own }, later)
  person = reading.tree.people[0]
  found = if is_death { person.died } else { person.born }
  expect found?.written == written
  expect found == dates.parse(written else "")
  expect reading.unused.map(line => Int(line.number)) == unused
}

test "a birth or a death has just the days that it and its later events allow" (seed: u64) {
  var rng = random.new(seed)
  for _ in 0..100 { check_random_events(edit rng) }
}
