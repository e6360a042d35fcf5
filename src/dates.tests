fn days(text: Str) -> Span { (parse(text) else panic("{text} is a date")).span(5) }

fn through(first: Str, last: Str) -> Span {
  Span { first: days(first).first, last: days(last).last }
}

test "a year or a month stands for all of its days" {
  expect days("1820") == through("1820-01-01", "1820-12-31")
  expect days("1820-03") == through("1820-03-01", "1820-03-31")
  expect days("1820-03-14").first == days("1820-03-14").last
}

test "a qualified date stands for all that it allows" {
  expect days("About 1820") == through("1815", "1825")
  expect days("between 1818-06 and 1822") == through("1818-06-01", "1822-12-31")
  expect days("before 1820") == Span { last: days("1819-12-31").last }
  expect days("after 1820") == Span { first: days("1821-01-01").first }
  expect span_of(none, 5) == Span {}
}

test "\"by\" means then or earlier" {
  expect days("by 1820") == days("before 1821")
  expect days("By 1820-03") == days("before 1820-04")
  expect days("by 1820-03-14") == days("before 1820-03-15")
}

test "days are numbered in the calendar's order" (a: time.Date, b: time.Date) {
  expect (day_of(a) < day_of(b)) == (a < b)
}

expect days("1820-03-14").first + 12 * year == days("1832-03-14").first
expect parse("1700-02-29") is not none

test "anything else is refused" {
  text = each(
    "",
    "about",
    "by",
    "82",
    "+820",
    "1820-13",
    "1820-3",
    "1800-02-29",
    "1820-04-31",
    "1820-01-01-01",
    "1820-",
    "between 1822 and 1818",
    "circa 1820",
  )
  expect parse(text) is none
}
