#!/usr/bin/env python3
# Runs the built program with far more records, on a far larger tree, than any real application.
import json
import os
import subprocess

SOCIETY = os.path.join(os.path.dirname(os.path.abspath(__file__)), "../examples/society.json")

# A line of 100,000 generations is broken in 200 places, and weak in 200 more.
count = 100_000
people = [{"id": str(n), "name": f"Person {n}"} for n in range(count + 1)]
people[count]["surname"] = "MacFarlane"
parentages, records = [], []
for n in range(count):
    if n % 250 == 0:
        records += [f"marriage of {n} and {n + 2}: census", f"{n + 1} as father of {n}: testament"]
    if n % 500 != 0:
        evidence = [{"kind": "family tradition" if n % 250 == 0 else "testament"}]
        link = {"child": str(n), "parent": str(n + 1), "role": "father", "evidence": evidence}
        parentages.append(link)

with open(SOCIETY) as file:
    society = json.load(file)
del society["classes"][1]["routes"][0]["max_generations"]
tree = {"applicant": "0", "applied": "2027-01-08", "people": people, "parentages": parentages}
for name, value in [("society.json", society), ("tree.json", tree)]:
    with open(name, "w") as file:
        json.dump(value, file)

command = [os.environ["PROGRAM"], "society.json", "tree.json"]
command += [f"--record={record}" for record in records]
run = subprocess.run(command, capture_output=True, text=True, timeout=120)
assert run.returncode == 0, run.stderr
assert "Recommended class: Full" in run.stdout
listed = run.stdout.split("Records added:\n")[1].split("\n\n")[0]
assert len(listed.splitlines()) == 800 and listed.count("<- new link") == 600
