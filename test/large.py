#!/usr/bin/env python3
# Runs the built program on trees far larger and deeper than any real one.
from runner import example_society, json_tree, run


def person(id, **more):
    return {"id": str(id), "name": f"Person {id}", **more}


def link(child, parent, kind="statutory register", role="father"):
    return {"child": str(child), "parent": str(parent), "role": role, "evidence": [{"kind": kind}]}


def assess(people, parentages, timeout=120, marriages=(), evidence={}):
    society = example_society()
    society["approved_ancestors"] = [{"id": "A", "name": "The Founder"}]
    society["evidence"].update(evidence)
    return run(society, json_tree("1", people, parentages, marriages), timeout=timeout)


def ending_at_founder(count):
    return [person(n) for n in range(1, count)] + [person(count, approved_as="A")]


# Every ancestor for 17 generations, with one weak link on the way to the founder.
count = 2**17 - 1
links = [
    link(n // 2, n, "census" if n == 7 else "testament", "mother" if n % 2 else "father")
    for n in range(2, count + 1)
]
report = assess(ending_at_founder(count), links)
assert "This record would support it:\n    Person 7 [7] as mother of Person 3 [3]\n" in report

# One line of 100,000 generations, and then the same line closed into a loop.
count = 100_000
links = [link(n, n + 1) for n in range(1, count)]
assert "Recommended class: Lineal" in assess(ending_at_founder(count), links)
assert assess(ending_at_founder(count), links + [link(count, 1)]).count("own ancestor") == count

# The same line listed from its oldest end, with a vague date for everyone.
people = [{**each, "born": "before 2000"} for each in reversed(ending_at_founder(count))]
assert "Recommended class: Lineal" in assess(people, links[::-1], timeout=15)

# That line as a loop, which the dates break only once they've gone past where the applicant enters.
people = [person(1), person(2), person(3, born="1900")]
people += [person(n, born="before 2000") for n in range(4, count + 1)]
report = assess(people, links + [link(count, 2)], timeout=15)
assert report.count("counting back from") == 1 and "own ancestor" not in report

# 25,000 lines each run into a loop that its dates break.
people, links = [person(1)], []
for n in range(25_000):
    people += [person(f"{n}a", born="1894"), person(f"{n}b", born="1822"), person(f"{n}c")]
    links += [link(1, f"{n}a")] + [link(f"{n}{one}", f"{n}{other}") for one, other in ("ab", "bc", "ca")]
report = assess(people, links, timeout=15)
assert report.count("counting back from") == 25_000 and "own ancestor" not in report

# Brothers and sisters who marry for 1,000 generations make 2^999 lines.
count = 2001
links = [link(1, 2), link(1, 3, "census", "mother")]
for n in range(2, count - 1):
    father = n + 2 - n % 2
    links += [link(n, father), link(n, father + 1, "parish register", "mother")]
assert "Strongest line, rated 70, to approved" in assess(ending_at_founder(count), links)

# Every longer way to an ancestor has fewer weak links.
count = 20_000
links = []
for n in range(1, count):
    links += [link(n, n + 1, "census"), link(n, f"{n}m", role="mother"), link(f"{n}m", n + 1)]
people = ending_at_founder(count) + [person(f"{n}m") for n in range(1, count)]
assert "Recommended class: Lineal" in assess(people, links, timeout=15)

# 50,000 lines meet at the founder, and then one more that disagrees with them all.
count = 50_000
people = [person(1, born="1960")] + [person(n, born="1935") for n in range(2, count)]
people += [person(count, approved_as="A")]
links = [each for n in range(2, count) for each in (link(1, n), link(n, count))]
assert "Recommended class: Lineal" in assess(people, links, timeout=15)
people += [person("old", born="1861"), person("older", born="1790")]
links += [link(2, "old"), link("old", "older"), link("older", count)]
report = assess(people, links, timeout=15)
assert "No class is supported." in report
assert report.count("no birthday fits both") == count - 1

# The same 50,000 lines are guesses, and all yield to the one.
links = [link(1, 2)] + links[-3:]
links += [each for n in range(3, count) for each in (link(1, n, "family tradition"), link(n, count))]
report = assess(people, links, timeout=15)
assert "Recommended class: Lineal" in report
assert report.count("no birthday fits both") == count - 3

# Every link of 100,000 generations has a strength of its own, and a guess closes the loop.
count = 100_000
kinds = {f"kind {n}": 2 * count - n for n in range(1, count)}
links = [link(n, n + 1, f"kind {n}") for n in range(1, count)] + [link(count, 1, "family tradition")]
report = assess(ending_at_founder(count), links, timeout=15, evidence=kinds)
assert "Recommended class: Lineal" in report and report.count("own ancestor") == 1

# Beside that line are 2,000 impossible ones, each of a different strength.
people, more = ending_at_founder(count), []
for n in range(1, 2001):
    people += [person(f"{n}a", born="after 2000"), person(f"{n}b"), person(f"{n}c", born="2000")]
    more += [link(1, f"{n}a", f"kind {n}"), link(f"{n}a", f"{n}b"), link(f"{n}b", f"{n}c")]
report = assess(people, links + more, timeout=15, evidence=kinds)
assert "Recommended class: Lineal" in report and report.count("counting back from") == 2000

# 20,000 guesses join that line, and are only to blame together.
people = ending_at_founder(count)
for n in range(2, 20_002):
    people.append(person(f"guess {n}", born="2000" if n % 2 else "1850"))
    links += [link(1, f"guess {n}", "census"), link(f"guess {n}", 2 + n % 2, role="mother")]
report = assess(people, links, timeout=15, evidence=kinds)
assert "Recommended class: Lineal" in report and report.count("no birthday fits both") == 20_000

# The applicant has 50,000 spouses, each of whom has another.
count = 50_000
people = [person(n) for n in range(1, 2 * count + 2)]
couples = [each for n in range(2, count + 2) for each in ((1, n), (n, n + count))]
marriages = [{"spouses": [str(one), str(other)]} for one, other in couples]
report = assess(people, [], timeout=15, marriages=marriages)
assert report.count("has more than one current marriage") == count + 1
