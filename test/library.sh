#!/bin/sh
# Adds the library to another project, and calls it from there. It runs in an empty folder.
set -eu

library=$(cd "$(dirname "$0")/.." && pwd)

# A project inside this one's folder wouldn't be a separate one.
outside=$(mktemp -d)
trap 'rm -rf "$outside"' EXIT
cd "$outside"

stet new caller tool empty > /dev/null
cd caller
stet add "$library" clan/clan_evidence
cp "$library/examples/society.json" "$library/examples/isla.json" src/

cat > src/main.stet <<'END'
import clan/clan_evidence

const society_json: [u8] = embed "society.json"
const tree_json: [u8] = embed "isla.json"

fn main() {
  society = clan_evidence.read_society(society_json)
  tree = clan_evidence.read_tree(tree_json)
  assessment = clan_evidence.assess(society, tree)
  Console.print(clan_evidence.write_report(society, tree, assessment).trim_end())
}
END

stet run > report
diff "$library/examples/isla.txt" report
