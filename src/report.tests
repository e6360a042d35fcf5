// Reads the reports of drawn families as the genealogist would, and compares them with their
// assessments. What a link is called, and how strong it is, comes from the family as it was sent
// in.
import random
import ./dated_model
import ./families { Family, random_classes, random_date, random_dated_family }
import ./samples { father, person }
import ./screening
import ./tree { Evidence, Person }

// The lines of one part of a report that are still to be read.
type Reader { lines: List<Text> }

fn Reader.next(edit self) -> Text {
  expect not @lines.is_empty()
  @lines.remove(0)
}

// Reads the items that are listed under the last line.
fn Reader.items(edit self) -> List<Text> {
  var items = List<Text>()
  while @lines.first() is some(line) and line.starts_with("    ") { items.push(@next().trim()) }
  items
}

// Leaves just the id in each pair of brackets.
fn without_dates(report: Str) -> Text {
  var text = "", is_in_brackets = false, is_in_dates = false
  for char in report.chars {
    if char == '[' or char == ']' { is_in_brackets = char == '[' }
    is_in_dates = is_in_brackets and (is_in_dates or char == ',')
    if not is_in_dates { text.push_char(char) }
  }

  text
}

fn Family.called(self, link: Int) -> Text {
  if @parentages.get(link) is some(parentage) {
    role = if parentage.adopted { "adoptive {parentage.role.name}" } else { parentage.role.name }
    return "George Gunn [{parentage.parent}] as {role} of George Gunn [{parentage.child}]"
  }

  marriage = @marriages[link - @parentages.size]
  on = if marriage.date is some(date) { " ({date})" } else { "" }
  "marriage{on} of George Gunn [{marriage.spouses.0}] and George Gunn [{marriage.spouses.1}]"
}

fn Family.goal(self, class: Class, line: Line) -> Text {
  surname = @people[line.steps.last()?.to else 0].surname
  match class.routes[line.route].to {
    :approved_ancestor => "approved ancestor A, George Gunn"
    :clan_surname => "the clan surname {surname}"
    :associated_surname => "the associated surname {surname}"
  }
}

fn Reader.check_line(edit self, family: Family, title: Str, class: Class, line: Line) {
  goal = family.goal(class, line)
  strengths = line.steps.map(step => family.strength(step.link))
  rating = strengths.min() else {
    expect @next() == "  The applicant was born with {goal}, which needs no link."
    return
  }

  expect @next() == "  {title}, rated {rating}, to {goal}:"
  expect @items() == List.filled_by(line.steps.size, at => {
    record = if strengths[at] == 0 { "undocumented" } else { "{strengths[at]}" }
    mark = if strengths.find(rating) == at { "  <- weakest link" } else { "" }
    "{strengths[at]}  {family.called(line.steps[at].link)}: {record}{mark}"
  })
}

fn Reader.check_records(edit self, family: Family, class: Class, line: Line) {
  lacking = line.steps.filter(step => family.strength(step.link) < class.minimum_strength)
  subject = if lacking.size == 1 { "This record" } else { "These records together" }
  expect @next() == "  {subject} would support it:"
  expect not lacking.is_empty() and @items() == lacking.map(step => family.called(step.link))

  kinds = List.filled_by(10 - class.minimum_strength, at => "{9 - at}")
  expect @next() == "  Evidence that is strong enough: {kinds.join(", ")}"
}

fn Reader.check_obstacles(edit self, family: Family, class: Class, line: Line, faults: [Fault?]) {
  goal = family.goal(class, line)
  if line.steps.is_empty() {
    expect @next() == "  The applicant was born with {goal}, but their dates are impossible."
    return
  }

  expect @next() == "  A line to {goal} would fit its rules, but for:"
  obstacles = @items()
  expect obstacles.any(item => item.ends_with(": set aside"))
  expect obstacles == line.steps.filter_map(step => if faults[step.link] is not none {
    "{family.called(step.link)}: set aside"
  } else if family.strength(step.link) < class.minimum_strength {
    "{family.called(step.link)}: needs a stronger record"
  } else {
    none
  })
}

fn Reader.check_verdict(
  edit self,
  family: Family,
  class: Class,
  verdict: Verdict,
  faults: [Fault?],
) {
  outcome = if verdict is :supported(_) { "supported" } else { "not supported" }
  expect @next() == "{class.name} (needs strength {class.minimum_strength}): {outcome}"
  match verdict {
    :supported(line) => @check_line(family, "Strongest line", class, line)
    :too_weak(strongest, nearest) => {
      @check_line(family, "Strongest line", class, strongest)
      if nearest != strongest {
        @check_line(family, "Line that needs the fewest records", class, nearest)
      }

      @check_records(family, class, nearest)
    }
    :blocked(line) => @check_obstacles(family, class, line, faults)
    :no_line => expect @next() == "  No line in this tree fits its rules."
  }
}

// Every person, approval and link that was set aside is listed, and nothing else.
fn check_set_aside(items: [Text], family: Family, screening: screening.Screening) {
  var expected = List<Text>()
  for at, screened in screening.people {
    if screened.lifetime is :impossible(_) { expected.push("  The dates of George Gunn [{at}]") }
    if screened.approval is :dates_disagree(_) {
      expected.push("  George Gunn [{at}] as approved ancestor A")
    }
  }

  for at, fault in screening.faults {
    if fault is not none { expected.push("  {family.called(at)}") }
  }

  expect items.map(item => copy item.cut(':').0) == expected
}

// Puts a weaker record, and one that the society doesn't list, ahead of some links' best.
fn add_poorer_evidence(edit rng: random.Rng, edit family: Family) {
  for edit parentage in family.parentages {
    if rng.below(3) > 0 or parentage.evidence.is_empty() { continue }
    parentage.evidence = [Evidence { kind: "hearsay" }, Evidence { kind: "1" }] + parentage.evidence
  }
}

// Returns the report.
fn check_random_report(edit rng: random.Rng) -> Text {
  var family = if rng.below(2) == 0 {
    random_dated_family(edit rng)
  } else {
    families.random_family(edit rng)
  }

  add_poorer_evidence(edit rng, edit family)
  classes = random_classes(edit rng)
  assessment = membership.assess(family.society(classes), family.tree())
  report = without_dates(write(family.society(classes), family.tree(), assessment))
  var parts = report.split_text("\n\n").map(part => part.lines().map(line => copy line))

  expect parts.remove(0) == [
    "Test Society: application of George Gunn [0] on 2027-01-08",
    assessment.recommended.map(at => "Recommended class: {classes[at].name}")
      else "No class is supported.",
  ]

  for at, verdict in assessment.verdicts {
    var reader = Reader { lines: parts.remove(0) }
    reader.check_verdict(family, classes[at], verdict, assessment.screening.faults)
    expect reader.lines == []
  }

  check_set_aside(take_section(edit parts, "Set aside:"), family, assessment.screening)
  expect take_section(edit parts, "To check:").size == assessment.cautions.size
  expect parts == []
  report
}

// A section that has no items is left out of the report.
fn take_section(edit parts: List<List<Text>>, title: Str) -> List<Text> {
  if parts.is_empty() or parts[0][0] != title { return [] }
  copy parts.remove(0)[1..]
}

test "the report gives the assessment's class, ratings, weakest links and records" (seed: u64) {
  var rng = random.new(seed)
  for _ in 0..10 { _ = check_random_report(edit rng) }
}

test "the drawn reports have every kind of verdict" {
  var rng = random.new(1), reports = ""
  for _ in 0..500 { reports += check_random_report(edit rng) }
  phrases = [
    "Recommended class: Third",
    "which needs no link",
    "but their dates are impossible",
    "Line that needs the fewest records",
    "These records together",
    "support it:\n    marriage",
    "needs a stronger record",
  ]
  for phrase in phrases { expect reports.contains(phrase) }
}

data Dates { born: Date? = none, died: Date? = none }

fn random_dates(edit rng: random.Rng) -> Dates {
  Dates {
    born: random_date(edit rng, 1900 + rng.below(20), 2),
    died: random_date(edit rng, 1890 + rng.below(150), 2),
  }
}

// The ancestor is given as their own father, so that the report always mentions them.
fn with_ancestor(in_tree: Dates, in_register: Dates) -> Family {
  Family {
    people: [
      person("0"),
      Person { ..person("1", approved_as: "A"), born: in_tree.born, died: in_tree.died },
    ],
    parentages: [father("1", "1")],
    marriages: [],
    approved: ApprovedAncestor {
      id: "A",
      name: "George Gunn",
      born: in_register.born,
      died: in_register.died,
    },
  }
}

fn could_both_hold(in_tree: Dates, in_register: Dates) -> Bool {
  dated_model.approved_id(with_ancestor(in_tree, in_register)) is not none
}

test "all of an ancestor's dates are shown, and only a file that's at fault is blamed" (seed: u64) {
  var rng = random.new(seed)
  in_tree = random_dates(edit rng)
  in_register = random_dates(edit rng)
  family = with_ancestor(in_tree, in_register)
  rules = family.society([])
  report = write(rules, family.tree(), membership.assess(rules, family.tree()))
  for given in [in_tree.born, in_tree.died, in_register.born, in_register.died] {
    if given is some(date) { expect report.contains("{date}") }
  }

  is_tree_possible = could_both_hold(in_tree, Dates {})
  is_register_possible = could_both_hold(Dates {}, in_register)
  expect report.contains("The dates of 1") == not is_tree_possible
  expect report.contains("the register's own dates") == not is_register_possible
  expect report.contains("don't fit the register's")
    == (is_tree_possible and is_register_possible and not could_both_hold(in_tree, in_register))
}
