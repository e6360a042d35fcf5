// Reads a GEDCOM 5.5.1 file into the Submission that a JSON tree would give, so that both are
// judged alike.
import time
import ./gedcom/file { File }
import ./gedcom/marriages
import ./gedcom/parentages
import ./gedcom/people
import ./gedcom/sources { Sources }
import ./gedcom/syntax
import ./gedcom/unlinked
import ./gedcom/unused { Unused, UnusedLine }
import ./society { Society }
import ./tree { Person, Submission, Tree }

// What a JSON tree says of itself, and a GEDCOM file can't. Ids are written without their @s.
pub data Application { applicant: Text, applied: time.Date, approved: List<Approved> = [] }

// A person in the file, and their id in the society's register.
pub data Approved { person: Text, register_id: Text }

pub Approved is FromText {
  misfit = "must be a person's id and the register's, as in I6=A-17"

  fn read(text: Str) -> Approved? {
    (person, some(register_id)) = text.cut('=') else return none
    if person.is_empty() or register_id.is_empty() { return none }
    Approved { person, register_id }
  }
}

pub Approved is Shown {
  fn text(self) -> Text { "{@person}={@register_id}" }
}

pub data ApprovedTwice { person: Text }

pub ApprovedTwice is Shown {
  fn text(self) -> Text {
    "\"{@person}\" is said to be two different approved ancestors"
  }
}

pub data Reading { tree: Tree, unused: List<UnusedLine> }

// The society's kinds of evidence and source words say what each source is.
pub fn read(society: Society, source: [u8], application: Application) -> Reading {
  records = syntax.read(source)
  var unused = Unused.new()
  contents = File.of(records, edit unused)
  cited = Sources.of(contents, society)
  parents = parentages.read(contents, cited, edit unused)
  var submission = Submission {
    applicant: application.applicant,
    applied: application.applied,
    people: [],
    parentages: take parents.links,
    marriages: marriages.read(contents, cited, edit unused),
  }

  about_years = society.date_limits.about_years
  for record in records {
    if record.tag != "INDI" { continue }
    submission.people.push(people.read(record, application.applied, about_years, edit unused))
  }

  approve(edit submission.people, application.approved)

  // This is the file's last use, so it comes first, and the file is freed before the tree is built.
  not_linked = unlinked.find(contents, parents.not_by_birth)
  Reading { tree: Tree.of(submission).with_unlinked(not_linked), unused: unused.list() }
}

fn approve(edit everyone: List<Person>, approved: [Approved]) {
  for Approved { person, register_id } in approved {
    at = everyone.find_where(each => each.id == person)
      else fail tree.Mistake.unknown_person(person)
    if everyone[at].approved_as is some(other) and other != register_id {
      fail ApprovedTwice { person }
    }

    everyone[at].approved_as = register_id
  }
}
