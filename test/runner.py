# Runs the built program for the large*.py scripts, in their own empty folders. With no #! line,
# this isn't run as a script itself.
import json
import os
import subprocess

EXAMPLES = os.path.join(os.path.dirname(os.path.abspath(__file__)), "../examples")
APPLIED = "2027-01-08"


def example_society():
    with open(os.path.join(EXAMPLES, "society.json")) as file:
        return json.load(file)


def json_tree(applicant, people, parentages, marriages=()):
    tree = {"applicant": applicant, "applied": APPLIED, "people": people}
    return json.dumps({**tree, "parentages": parentages, "marriages": marriages})


def run(society, tree, options=(), *, timeout, exit_codes=(0, 1)):
    """Returns the report. `tree` is the text of a JSON or GEDCOM file."""
    for name, text in [("society", json.dumps(society)), ("tree", tree)]:
        with open(name, "w") as file:
            file.write(text)
    command = [os.environ["PROGRAM"], "society", "tree", *options]
    outcome = subprocess.run(command, capture_output=True, text=True, timeout=timeout)
    assert outcome.returncode in exit_codes, outcome.stderr
    return outcome.stdout
