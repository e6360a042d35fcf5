// Runs the real main on a simulated machine. The tests here are of its files and exit codes, and
// those in command/ are of what it says, by subject.
import shlex
import server/scenarios { CommandResult, run_command, start_command }

pub const example_society: Str = embed "../examples/society.json"
pub const example_tree: Str = embed "../examples/isla.json"
pub const example_report: Str = embed "../examples/isla.txt"
const case_files = embed "cases/"

// The options that a GEDCOM tree needs, where I1 is the applicant.
pub const as_ann = "--applicant I1 --applied 2027-01-08"

// The scene's machine has the command, and the files "society" and "tree".
fn on_a_machine(family: Str, rules: Str, scene: fn()) {
  scenarios.run(main, autostart: false, files: [("society", rules), ("tree", family)], scene)
}

pub fn run(family: Str, options: Str = "", rules: Str = example_society) -> CommandResult {
  var outcome = CommandResult {}
  on_a_machine(family, rules, () => { outcome = run_command("society tree {options}") })
  outcome
}

pub fn record_options(records: [Str], other_options: Str = "") -> Text {
  "{other_options} {shlex.join(records.flat_map(record => ["--record", record]))}"
}

pub fn case_file(name: Str) -> Str {
  found = case_files.first_where(file => file.0 == name) else panic("{name} is in cases/")
  found.1.utf8() else panic("{name} is UTF-8")
}

// Expects this exit code, and the whole report that's in this file of cases/.
pub fn expect_report(outcome: CommandResult, exit_code: u8, name: Str) {
  expect outcome == CommandResult { exit_code, stdout: case_file(name) }
}

// Expects this exit code, and each of `parts` in the report.
pub fn expect_parts(outcome: CommandResult, exit_code: u8, parts: [Str]) {
  expect outcome.exit_code == exit_code and outcome.stderr == ""
  for part in parts { expect outcome.stdout.contains(part) }
}

pub fn expect_refusal(outcome: CommandResult, message: Str) {
  expect outcome.exit_code == 2 and outcome.stdout == "" and outcome.stderr.contains(message)
}

test "the example" with scenarios {
  expect run(example_tree) == CommandResult { stdout: example_report }
}

test "a file that can't be used exits with 2" with scenarios {
  on_a_machine(example_tree.replace(`"parent": "mary"`, `"parent": "may"`), example_society, () => {
    expect run_command("society tree") == CommandResult {
      exit_code: 2,
      stderr: "clan-evidence: in the tree: nobody has the id \"may\"\n",
    }

    expect run_command("society x")
      == CommandResult { exit_code: 2, stderr: "clan-evidence: \"x\": no such file or folder\n" }
    expect run_command("tree tree").stderr.starts_with("clan-evidence: in the society's file: ")
    expect run_command("society").exit_code == 2
  })
}

test "a reader that goes away ends the tool with 141" with scenarios {
  on_a_machine(example_tree, example_society, () => {
    process = start_command("society tree")
    process.close_output()
    expect process.wait_for_exit(1m) == 141
  })
}
