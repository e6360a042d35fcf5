#!/usr/bin/env python3
# Runs the built program on GEDCOM files far larger and wider than any real one.
from runner import APPLIED, example_society, run


def assess(lines):
    tree = "\n".join(["0 HEAD", *lines, "0 TRLR"])
    return run(example_society(), tree, ["--applicant", "I1", "--applied", APPLIED], timeout=60)


# Every ancestor for 17 generations, each with a source of their own and a date that's dropped.
count = 2**17 - 1
lines = []
for n in range(1, count + 1):
    lines += [f"0 @I{n}@ INDI", f"1 NAME Person /{'MacFarlane' if n == 15 else n}/", "1 BIRT"]
    lines += ["2 DATE Whitsun", f"2 SOUR @S{n}@", "3 PAGE 1"]
    lines += [f"0 @S{n}@ SOUR", f"1 TITL {'Gravestone' if n == 3 else 'OPR Baptisms'} {n}"]
    if 2 * n < count:
        lines += [f"0 @F{n}@ FAM", f"1 HUSB @I{2 * n}@", f"1 WIFE @I{2 * n + 1}@", f"1 CHIL @I{n}@"]
        lines += ["1 MARR", "2 SOUR Statutory Marriages"]
report = assess(lines)
assert "This record would support it:\n    Person 7 [I7] as mother of Person 3 [I3]\n" in report
assert report.count("2 DATE Whitsun") == count

# One family has 100,000 children, and names its father as often.
count = 100_000
lines = ["0 @H@ INDI", "1 NAME /MacFarlane/", "0 @F@ FAM"]
for n in range(1, count + 1):
    lines += ["1 HUSB @H@", f"1 CHIL @I{n}@"]
for n in range(1, count + 1):
    lines += [f"0 @I{n}@ INDI", "1 FAMC @F@", "1 BIRT", "2 SOUR Census"]
assert "Recommended class: Full" in assess(lines)

# One child is adopted into 50,000 families, and has as many citations for a birth in none.
count = 50_000
lines = ["0 @I1@ INDI"]
for n in range(count):
    lines += ["1 ADOP", f"2 FAMC @F{n}@", "2 SOUR Court record", "1 CHR", "2 SOUR OPR"]
for n in range(count):
    lines += [f"0 @F{n}@ FAM", f"1 HUSB @H{n}@", f"0 @H{n}@ INDI", "1 NAME /MacFarlane/"]
report = assess(lines)
assert "Recommended class: Full" in report and report.count("2 SOUR OPR") == count

# A title of 200,000 lines has no kind and is cited as often, and a note is nested as deep as can be.
count = 200_000
lines = ["0 @S@ SOUR", "1 TITL Letters"] + ["2 CONT and more letters"] * count
lines += ["0 @I1@ INDI", "1 BIRT"] + ["2 SOUR @S@"] * count + [f"{n} NOTE" for n in range(1, 100)]
assert assess(lines).endswith("Not used from the file:\n  line 3 [S]: 1 TITL Letters\n")
