// Dates as genealogists write them. Each stands for a span of days, any of which may be the true
// one.
import time

// Days are numbered as if every month had 31, so that adding `year` always gives an anniversary.
pub const month = 31
pub const year = 12 * month

// These stand for the open ends of a span. They're far beyond any line of descent.
const long_ago = -(1 << 60)
const far_ahead = 1 << 60

pub spec fn is_day(day: Int) -> Bool { long_ago <= day <= far_ahead }

// The days from `first` to `last`, including both.
pub data Span { first: Int = long_ago, last: Int = far_ahead }

pub fn Span.is_empty(self) -> Bool { @first > @last }

pub spec fn Span.has(self, day: Int) -> Bool { @first <= day <= @last }

pub fn Span.overlap(self, other: Span) -> Span {
  Span { first: max(@first, other.first), last: min(@last, other.last) }
}

pub type Date { written: Text, days: Span, form: Form }

// A plain date is a year, a month or a day by itself. A range is before, by, after or between some.
type Form = plain | about | range

pub Date is Shown {
  fn text(self) -> Text { @written }
}

pub Date is FromText {
  misfit = "must be a date such as 1820, 1820-03, 1820-03-14, about 1820, before 1820, by 1820, after 1820 or between 1818 and 1822"

  fn read(text: Str) -> Date? { parse(text) }
}

pub fn parse(text: Str) -> Date? {
  words = text.lower_ascii()
  days = match words.words().list() {
    [date] => return Date { written: text, days: try period(date), form: :plain }
    ["about", date] => return Date { written: text, days: try period(date), form: :about }
    ["before", date] => Span { last: (try period(date)).first - 1 }
    ["by", date] => Span { last: (try period(date)).last }
    ["after", date] => Span { first: (try period(date)).last + 1 }
    ["between", from, "and", to] => Span {
      first: (try period(from)).first,
      last: (try period(to)).last,
    }
    else => return none
  }

  if days.is_empty() { none } else { Date { written: text, days, form: :range } }
}

// The days that the date allows, where "about" means within `about_years` either way.
pub fn Date.span(self, about_years: u8) -> Span {
  slack = if @form == :about { Int(about_years) * year } else { 0 }
  Span { first: @days.first - slack, last: @days.last + slack }
}

// A missing date allows any day.
pub fn span_of(date: Date?, about_years: u8) -> Span {
  claim every day: Int { result.has(day) == allows(date, about_years, day) }

  if date is some(known) { known.span(about_years) } else { Span {} }
}

pub spec fn allows(date: Date?, about_years: u8, day: Int) -> Bool {
  known = date else return is_day(day)
  slack = if known.form == :about { about_years * year } else { 0 }
  known.days.first - slack <= day <= known.days.last + slack
}

pub fn Date.is_plain(self) -> Bool { @form == :plain }

pub fn Date.is_wholly_before(self, other: Date, about_years: u8) -> Bool {
  @span(about_years).last < other.span(about_years).on_the_calendar().first
}

// What's left of `date` without the days after those that `limit` allows. Each end is written as
// precisely as the date that gave it. `limit` mustn't be wholly before `date`.
pub fn no_later_than(date: Date?, limit: Date, about_years: u8) -> Date? {
  own = span_of(date, about_years).on_the_calendar()
  until = limit.span(about_years)
  if own.last <= until.last { return date }

  precision = limit.precisions().1
  last = if precision == :day { until.on_the_calendar().last } else { until.last }
  written = if date is some(known) and own.first != long_ago {
    "between {write_day(own.first, known.precisions().0)} and {write_day(last, precision)}"
  } else {
    "by {write_day(last, precision)}"
  }

  Date { written, days: Span { first: own.first, last }, form: :range }
}

type Precision = year | month | day

// How precisely its first and last days are written. Only narrowing a date needs that, so it's read
// back from the text, and not kept in every Date. Its periods are the words that begin with a
// digit.
fn Date.precisions(self) -> (Precision, Precision) {
  periods = @written.words().filter(word => word[0].is_digit())
  (precision_of(periods[0]), precision_of(periods[periods.size - 1]))
}

// A period is YYYY, YYYY-MM or YYYY-MM-DD, so its hyphens tell which.
fn precision_of(written: Str) -> Precision {
  match written.count("-") {
    0 => :year
    1 => :month
    else => :day
  }
}

fn write_day(day: Int, precision: Precision) -> Text {
  (y, m, d) = parts_of(day)
  match precision {
    :year => y.zero_pad(4)
    :month => "{y.zero_pad(4)}-{m.zero_pad(2)}"
    :day => "{y.zero_pad(4)}-{m.zero_pad(2)}-{d.zero_pad(2)}"
  }
}

// The span without any days such as 30 February at its ends.
fn Span.on_the_calendar(self) -> Span {
  var first = @first, last = @last
  while first != long_ago and not is_on_the_calendar(first) { first += 1 }
  while last != far_ahead and not is_on_the_calendar(last) { last -= 1 }
  Span { first, last }
}

fn is_on_the_calendar(day: Int) -> Bool {
  (y, m, d) = parts_of(day)
  is_real_day(y, m, d)
}

pub fn day_of(date: time.Date) -> Int { day_number(date.year, date.month, date.day) }

fn day_number(y: Int, m: Int, d: Int) -> Int { y * year + (m - 1) * month + d - 1 }

fn parts_of(day: Int) -> (Int, Int, Int) {
  (day.floor_div(year), day.floor_mod(year) / month + 1, day.floor_mod(month) + 1)
}

// Reads YYYY, YYYY-MM or YYYY-MM-DD.
fn period(text: Str) -> Span? {
  parts = text.split('-').list()
  y = try number(parts[0], 4)
  if parts.size == 1 {
    return Span { first: day_number(y, 1, 1), last: day_number(y, 12, 31) }
  }

  m = try number(parts[1], 2)
  if not is_real_day(y, m, 1) { return none }
  if parts.size == 2 {
    return Span { first: day_number(y, m, 1), last: day_number(y, m, 31) }
  }

  d = try number(parts[2], 2)
  if parts.size > 3 or not is_real_day(y, m, d) { return none }
  Span { first: day_number(y, m, d), last: day_number(y, m, d) }
}

fn number(digits: Str, width: Int) -> Int? {
  if digits.size != width { return none }
  Int.of(try digits.parse_digits(10))
}

// Scotland kept the Julian leap years until 1752, so its registers have a 29 February 1700.
fn is_real_day(y: Int, m: Int, d: Int) -> Bool {
  // The calendar repeats every 400 years, and "about" can reach years that a time.Date can't.
  time.Date.of(y.floor_mod(400), m, d) is not none
    or (y < 1752 and y % 4 == 0 and m == 2 and d == 29)
}
