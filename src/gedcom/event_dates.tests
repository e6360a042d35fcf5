import time

fn shown(value: Str) -> Text? { (try parse(value.lower_ascii())).written }

test shown {
  "1850"                       => "1850"
  "Mar 1850"                   => "1850-03"
  "2 MAY 1968"                 => "1968-05-02"
  "09  dec  0858"              => "0858-12-09"
  "858"                        => "0858"
  "ABT 1853"                   => "about 1853"
  "est JAN 1853"               => "about 1853-01"
  "CAL 31 JAN 1853"            => "about 1853-01-31"
  "BEF 1889"                   => "before 1889"
  "AFT 1 FEB 1750/51"          => "after 1751-02-01"
  "BET 1938 AND MAR 1942"      => "between 1938 and 1942-03"
  "BET 1 JUN 1699 AND 1699/00" => "between 1699-06-01 and 1700"
  "29 FEB 1699/00"             => "1700-02-29"
}

test "every month is read" (day: time.Date) {
  names = "JAN FEB MAR APR MAY JUN JUL AUG SEP OCT NOV DEC".words().list()
  expect shown("{day.day} {names[day.month - 1]} {day.year.zero_pad(4)}") == "{day}"
}

test "any other date is dropped" {
  value = each(
    "",
    "Whitsun 1850",
    "1850-03-14",
    "about 1850",
    "BY 1850",
    "ABT",
    "ABT BEF 1850",
    "2 MAY 68",
    "2 MAY",
    "2 MARCH 1850",
    "0 MAY 1850",
    "31 APR 1850",
    "29 FEB 1800",
    "1699/01",
    "1699/1700",
    "1699/",
    "9999/00",
    "BET 1850",
    "BET AND 1850",
    "BET 1850 AND 1840",
    "FROM 1840 TO 1850",
    "INT 1850 (Whitsun)",
    "(unknown)",
    "@#DJULIAN@ 1 JAN 1700",
    "850 B.C.",
  )
  expect shown(value) is none
}

test "the first date that can be read counts, and all that can't are listed" {
  person = syntax.read("""
    0 @I1@ INDI
    1 CHR N
    2 DATE 1849
    1 CHR
    1 BAPM
    2 DATE Whitsun 1850
    1 BAPM
    2 DATE ABT 1851
    1 CHR
    2 DATE JUN 1852
    1 BAPM
    2 DATE 1853
    1 CHR
    2 DATE later
    1 RESI
    2 DATE always
    0 TRLR
    """)[0]
  var unused = Unused.new()
  expect first(person, ["CHR", "BAPM"], edit unused)?.written == "about 1851"
  expect narrowed(none, person, ["CHR", "BAPM"], 5, edit unused)?.written == "by 1852-06"
  expect unused.list().map(line => line.number) == [6, 14]
}
