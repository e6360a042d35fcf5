#!/bin/sh
# Adds the library to another project, and calls it from there. It runs in an empty folder.
set -eu

library=$(cd "$(dirname "$0")/.." && pwd)

# A project inside this one's folder wouldn't be a separate one.
outside=$(mktemp -d)
trap 'rm -rf "$outside"' EXIT
cd "$outside"

stet new caller tool empty > /dev/null
cd caller
stet add "$library" clan/clan_evidence
cp "$library/examples/society.json" "$library/examples/isla.json" src/
cp "$library/src/cases/citations.ged" "$library/src/cases/new_parentage.json" src/

cat > src/main.stet <<'END'
import clan/clan_evidence

const society_json: [u8] = embed "society.json"
const tree_json: [u8] = embed "isla.json"
const tree_gedcom: [u8] = embed "citations.ged"
const broken_json: [u8] = embed "new_parentage.json"

fn main() {
  society = clan_evidence.read_society(society_json)
  tree = clan_evidence.read_tree(tree_json)
  assessment = clan_evidence.assess(society, tree)
  Console.print(clan_evidence.write_report(society, tree, assessment).trim_end())
  if tree.source(tree.links[1]) != tree.links[1].from { panic("that's the child") }

  if not clan_evidence.is_gedcom(tree_gedcom) { panic("that's GEDCOM") }
  application = clan_evidence.Application { applicant: "I1", applied: tree.applied }
  reading = clan_evidence.read_gedcom(society, tree_gedcom, application)
  found = clan_evidence.assess(society, reading.tree)
  Console.print(clan_evidence.write_report(society, reading.tree, found, reading.unused).trim_end())

  // Records that are added by separate calls are all listed.
  var mended = clan_evidence.read_tree(broken_json)
  mended = clan_evidence.add_records(society, mended, ["kate as mother of ann: family tradition"])
  mended = clan_evidence.add_records(society, mended, ["kate as mother of ann: census"])
  better = clan_evidence.assess(society, mended)
  Console.print(clan_evidence.write_report(society, mended, better).trim_end())

  _ = clan_evidence.add_records(society, mended, ["kate: census"]) catch refusal {
    if refusal.record == "kate: census" and refusal.reason is :wrong_form { return }
  }
  panic("that record is refused")
}
END

stet run > report
cases=$library/src/cases
cat "$library/examples/isla.txt" "$cases/citations.txt" "$cases/new_parentage.txt" | diff - report
