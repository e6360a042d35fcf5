// The command: reads a society's rules and an applicant's tree, and prints the assessment.
import cli
import io
import system
import ./membership
import ./report
import ./society
import ./tree

// Recommends a clan society membership class for a family tree. Both files are JSON. Exits with 0
// if a class is supported, 1 if none is, 2 if a file can't be used, and 3 if output was lost.
data Options { society: cli.File, tree: cli.File }

Options is cli.Cli { society as "SOCIETY", tree as "TREE" }

fn main() -> u8 {
  options = cli.read<Options>("clan-evidence") catch e { return cli.report(e) }
  rules_file = io.read(options.society.path()) catch e { return report_error(2, "{e}") }
  tree_file = io.read(options.tree.path()) catch e { return report_error(2, "{e}") }
  rules = society.read(rules_file) catch e { return report_error(2, "in the society's file: {e}") }
  family = tree.read(tree_file) catch e { return report_error(2, "in the tree: {e}") }

  assessment = membership.assess(rules, family)
  io.with_stdout(print => print(report.write(rules, family, assessment))) catch e {
    return report_error(3, "the output is incomplete: {e}")
  }

  if assessment.recommended is none { 1 } else { 0 }
}

fn report_error(exit_code: u8, message: Str) -> u8 {
  io.report(exit_code, "clan-evidence: {system.unquoted_line(message)}")
}
