import ../samples { applied }

// `lines` are separated by semicolons.
fn person_with(lines: Str) -> Person {
  source = "0 @I1@ INDI\n{lines.replace("; ", "\n")}\n0 TRLR"
  var unused = Unused.new()
  read(syntax.read(source)[0], applied, 5, edit unused)
}

fn names(lines: Str) -> (Text, Text) { (person_with(lines).name, person_with(lines).surname) }

test "the surname is between the slashes" {
  expect names("1 NAME Hugh /Spruell/ Jr") == ("Hugh Spruell Jr", "Spruell")
  expect names("1 NAME Ann/ Mac  Nider /") == ("Ann Mac Nider", "Mac Nider")
  expect names(each("1 NAME Ann Reid", "1 NAME Ann /Reid", "1 NAME Ann Reid //"))
    == ("Ann Reid", "")
  expect names("1 SEX F") == ("", "")
}

test "a name at birth comes first, and then one with no type" {
  at_birth = "2 TYPE {each("birth", "Maiden")}"
  expect names("1 NAME /A/; 1 NAME /B/; {at_birth}; 1 NAME /C/; 2 TYPE birth") == ("B", "B")
  expect names("1 NAME /A/; 2 TYPE aka; 1 NAME /B/; 1 NAME /C/") == ("B", "B")
  expect names("1 NAME /A/; 2 TYPE") == ("A", "A")
}

test "a name of any other type gives no surname" {
  other = "2 TYPE {each("married", "MARRIED", "adopted", "step", "foster", "aka")}"
  expect names("1 NAME Ann /A/; {other}; 1 NAME Ann /B/; {other}") == ("Ann A", "")
  expect names("1 NAME Ann /A/; 2 TYPE birth; {other}") == ("Ann A", "")
}

fn birth(lines: Str) -> Text? { person_with(lines).born?.written }

test birth {
  "1 CHR; 2 DATE 1851; 1 BIRT; 1 BIRT; 2 DATE 1850; 1 BIRT; 2 DATE 1849" => "1850"
  "1 BIRT; 2 DATE Whitsun 1850; 1 CHR; 2 DATE 11 JUN 1850"         => "by 1850-06-11"
  "1 BIRT N; 2 DATE 1850; 1 BAPM; 2 DATE 1852; 1 CHR; 2 DATE 1851" => "by 1851"
  "1 BIRT Y; 1 CHR; 2 DATE ABT 1851"                               => "by 1856"
  "1 CHR; 2 DATE AFT 1851"                                         => none
  "1 BIRT; 2 DATE 1850; 1 CHR; 2 DATE MAR 1850"                    => "1850"
  "1 BIRT; 2 DATE ABT 1850; 1 CHR; 2 DATE 1855"                    => "about 1850"
  "1 CHR; 2 DATE BEF 1 MAR 1700"                                   => "by 1700-02-29"
  "1 CHR; 2 DATE ABT 30 APR 9999"                                  => "by 10004-04-30"
  "1 BIRT; 2 DATE ABT 002; 1 CHR; 2 DATE 003"                      => "between -003 and 0003"
}

fn death(lines: Str) -> Text? { person_with(lines).died?.written }

test death {
  "1 BURI; 2 DATE 1901; 1 DEAT; 2 DATE AFT 1900" => "between 1901 and 1901"
  "1 DEAT Y; 1 BURI; 2 DATE MAR 1901"            => "by 1901-03"
  "1 DEAT"                                       => "before 2027-01-08"
  "1 DEAT; 2 DATE young"                         => "before 2027-01-08"
  "1 BURI; 2 DATE ABT 1901"                      => "by 1906"
  "1 BURI; 2 DATE ABT 2025"                      => "before 2027-01-08"
  "1 DEAT Y; 1 BURI; 2 DATE 2027"                => "before 2027-01-08"
  "1 DEAT N; 2 DATE 1900; 1 BURI n"              => none
  "1 BIRT; 2 DATE 1700"                          => none
}
