#!/usr/bin/env python3
# Runs the built program with far more records, on a far larger tree, than any real application.
from runner import example_society, json_tree, run

# A line of 100,000 generations is broken in 200 places, and weak in 200 more.
count = 100_000
people = [{"id": str(n), "name": f"Person {n}"} for n in range(count + 1)]
people[count]["surname"] = "MacFarlane"
parentages, records = [], []
for n in range(count):
    if n % 250 == 0:
        records += [f"marriage of {n} and {n + 2}: census", f"{n + 1} as father of {n}: testament"]
    if n % 500 != 0:
        evidence = [{"kind": "family tradition" if n % 250 == 0 else "testament"}]
        link = {"child": str(n), "parent": str(n + 1), "role": "father", "evidence": evidence}
        parentages.append(link)

society = example_society()
del society["classes"][1]["routes"][0]["max_generations"]
options = [f"--record={record}" for record in records]
report = run(society, json_tree("0", people, parentages), options, timeout=120, exit_codes=[0])
assert "Recommended class: Full" in report
listed = report.split("Records added:\n")[1].split("\n\n")[0]
assert len(listed.splitlines()) == 800 and listed.count("<- new link") == 600
