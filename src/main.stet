// The command: reads a society's rules and an applicant's tree, and prints the assessment.
import cli
import io
import system
import time
import ./gedcom { Application, Approved, Reading }
import ./gedcom/syntax
import ./membership
import ./records
import ./report
import ./society { Society }
import ./tree

// Recommends a clan society membership class for a family tree. SOCIETY is JSON, and TREE is JSON
// or GEDCOM. Exits with 0 if a class is supported, 1 if none is, 2 if a file or a record can't be
// used, and 3 if output was lost.
data Options {
  society: cli.File,
  tree: cli.File,
  applicant: Text?,          // for GEDCOM, the applicant's id, such as I1
  applied: time.Date?,       // for GEDCOM, the day of the application
  approved: List<Approved>,  // for GEDCOM, a person and their id in the register, such as I6=A-17
  // a record that you've found, such as "I4 as father of I3: census: 1901, Luss" or "marriage of I1
  // and I9: census"
  records: List<cli.AnyText>,
}

Options is cli.Cli {
  society as "SOCIETY",
  tree as "TREE",
  applicant as "--applicant ID",
  applied as "--applied DATE",
  approved as "--approved ID=ANCESTOR",
  records as "--record RECORD"
}

fn main() -> u8 {
  options = cli.read<Options>("clan-evidence", reject_repeats: true) catch e {
    return cli.report(e)
  }

  rules_file = io.read(options.society.path()) catch e { return report_error(2, "{e}") }
  tree_file = io.read(options.tree.path()) catch e { return report_error(2, "{e}") }
  rules = society.read(rules_file) catch e { return report_error(2, "in the society's file: {e}") }
  reading = read_tree(rules, tree_file, options) catch e {
    return match e {
      WrongOptions(wrong) => report_error(2, wrong.explanation)
      else => report_error(2, "in the tree: {e}")
    }
  }

  found = options.records.map(record => record.text())
  family = records.add(rules, take reading.tree, found) catch e { return report_error(2, "{e}") }
  assessment = membership.assess(rules, family)
  io.with_stdout(print => print(report.write(rules, family, assessment, reading.unused))) catch e {
    return report_error(3, "the output is incomplete: {e}")
  }

  if assessment.recommended is none { 1 } else { 0 }
}

table WrongOptions | explanation: Str {
  missing          | "a GEDCOM tree needs --applicant and --applied"
  not_gedcom       | "--applicant, --applied and --approved are only for a GEDCOM tree, which is UTF-8 and begins with 0 HEAD"
}

fn read_tree(rules: Society, source: [u8], options: Options) -> Reading {
  if syntax.is_gedcom(source) {
    applicant = options.applicant else fail WrongOptions.missing
    applied = options.applied else fail WrongOptions.missing
    application = Application { applicant, applied, approved: options.approved }
    return gedcom.read(rules, source, application)
  }

  if options.applicant is not none
      or options.applied is not none
      or not options.approved.is_empty() {
    fail WrongOptions.not_gedcom
  }

  Reading { tree: tree.read(source), unused: [] }
}

fn report_error(exit_code: u8, message: Str) -> u8 {
  io.report(exit_code, "clan-evidence: {system.unquoted_line(message)}")
}
