// Judges a family tree by a clan society's rules. This is what other projects import.
pub module

import json
import ./src/cautions
import ./src/chronology
import ./src/dates
import ./src/faults
import ./src/gedcom
import ./src/gedcom/syntax
import ./src/gedcom/unused
import ./src/generations
import ./src/lifetimes
import ./src/lines
import ./src/membership
import ./src/pedigree
import ./src/records
import ./src/report
import ./src/screening
import ./src/society
import ./src/tree

// README.md describes both files.
pub fn read_society(source: [u8]) -> Society fails json.Error | SocietyMistake {
  society.read(source)
}

pub fn read_tree(source: [u8]) -> Tree fails json.Error | TreeMistake { tree.read(source) }

// Whether a tree is for `read_gedcom`, and not `read_tree`.
pub fn is_gedcom(source: [u8]) -> Bool { syntax.is_gedcom(source) }

// Assess the tree by the same rules, since they say what kind of evidence each source is.
pub fn read_gedcom(rules: Society, source: [u8], application: Application) -> Reading
    fails GedcomMistake | ApprovedTwice | TreeMistake {
  gedcom.read(rules, source, application)
}

// Reads a date such as "1820-03" or "about 1820", for a Society or a Submission that's built by
// hand.
pub fn parse_date(text: Str) -> Date? { dates.parse(text) }

// Each record is written as for --record. The new tree remembers them, so its report lists them.
pub fn add_records(rules: Society, take family: Tree, found: [Text]) -> Tree fails RecordRefusal {
  records.add(rules, family, found)
}

// A Society that's built by hand has to pass its `validate` first.
pub fn assess(rules: Society, family: Tree) -> Assessment { membership.assess(rules, family) }

// `assessment` has to be the one for these rules and this family. For a GEDCOM tree, pass its
// Reading's `unused` too.
pub fn write_report(
  rules: Society,
  family: Tree,
  assessment: Assessment,
  unused_lines: [UnusedLine] = [],
) -> Text {
  report.write(rules, family, assessment, unused_lines)
}

// What the genealogist supplies.
pub type Society = society.Society
pub type ApprovedAncestor = society.ApprovedAncestor
pub type Class = society.Class
pub type Route = society.Route
pub type Target = society.Target
pub type Parents = society.Parents
pub type Standing = society.Standing
pub type Limits = chronology.Limits
pub type SocietyMistake = society.Mistake

// What an applicant sends.
pub type Submission = tree.Submission
pub type Person = tree.Person
pub type Parentage = tree.Parentage
pub type Marriage = tree.Marriage
pub type Role = tree.Role
pub type Evidence = tree.Evidence
pub type Date = dates.Date
pub type Tree = tree.Tree
pub type Link = tree.Link
pub type Bond = tree.Bond
pub type TreeMistake = tree.Mistake

// What goes with a GEDCOM file, and what's read from it.
pub type Application = gedcom.Application
pub type Approved = gedcom.Approved
pub type Unlinked = tree.Unlinked
pub type UnlinkedParents = tree.UnlinkedParents
pub type Reading = gedcom.Reading
pub type UnusedLine = unused.UnusedLine
pub type GedcomMistake = syntax.Mistake
pub type ApprovedTwice = gedcom.ApprovedTwice

// What the genealogist adds to a tree.
pub type AddedRecord = tree.AddedRecord
pub type RecordRefusal = records.Refusal
pub type RefusalReason = records.Reason

// What's found.
pub type Assessment = membership.Assessment
pub type Verdict = membership.Verdict
pub type Line = lines.Line
pub type Step = pedigree.Step
pub type Tie = pedigree.Tie
pub type Caution = cautions.Caution

// What's set aside, and why.
pub type Screening = screening.Screening
pub type Screened = lifetimes.Screened
pub type Lifetime = lifetimes.Lifetime
pub type Approval = lifetimes.Approval
pub type Fault = faults.Fault
pub type Clash = generations.Clash
pub type Dating = generations.Dating
pub type Birth = generations.Birth
pub type Life = chronology.Life
pub type LifeConflict = chronology.LifeConflict
pub type LinkConflict = chronology.LinkConflict
pub type Span = dates.Span
