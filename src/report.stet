// An assessment in words, for the genealogist.
import printf
import ./cautions { Caution }
import ./dates { Date }
import ./faults { Fault }
import ./gedcom/unused { UnusedLine }
import ./lifetimes
import ./lines { Line }
import ./membership { Assessment, Verdict }
import ./pedigree { Step }
import ./society { ApprovedAncestor, Class, Society }
import ./tree { AddedRecord, Evidence, Tree }

type Report { society: read Society, tree: read Tree, assessment: read Assessment, text: Text = "" }

// `assessment` has to be the one for this society and tree. `unused` is from a GEDCOM file.
pub fn write(
  society: Society,
  tree: Tree,
  assessment: Assessment,
  unused: [UnusedLine] = [],
) -> Text {
  var report = Report { society, tree, assessment }
  report.say("{society.name}: application of {report.person(tree.applicant)} on {tree.applied}")
  if assessment.recommended is some(at) {
    report.say("Recommended class: {society.classes[at].name}")
  } else {
    report.say("No class is supported.")
  }

  for at, verdict in assessment.verdicts { report.say_verdict(society.classes[at], verdict) }
  report.say_section("Records added", tree.added.map(record => report.added(record)))
  report.say_section("Set aside", report.set_aside())
  report.say_section("To check", assessment.cautions.map(caution => report.caution(caution)))
  report.say_section(
    "Not used from the file",
    unused.map(line => "line {line.number} [{line.record}]: {line.written}"),
  )
  report.text
}

// Control characters are replaced, so that a name in a tree can't forge a line of the report.
fn Report.say(edit self, line: Str) { @text.add("{printf.replace_control_chars(line)}\n") }

fn Report.say_section(edit self, title: Str, items: [Text]) {
  if items.is_empty() { return }
  @say("")
  @say("{title}:")
  for item in items { @say("  {item}") }
}

fn Report.say_verdict(edit self, class: Class, verdict: Verdict) {
  outcome = if verdict is :supported(_) { "supported" } else { "not supported" }
  @say("")
  @say("{class.name} (needs strength {class.minimum_strength}): {outcome}")
  match verdict {
    :supported(line) => @say_line("Strongest line", class, line)
    :too_weak(strongest, nearest) => {
      @say_line("Strongest line", class, strongest)
      if nearest != strongest {
        @say_line("Line that needs the fewest records", class, nearest)
      }

      @say_records_needed(class, nearest.links_below(class.minimum_strength))
    }
    :blocked(line) => @say_blocked(class, line)
    :no_line => @say("  No line in this tree fits its rules.")
  }
}

fn Report.say_line(edit self, title: Str, class: Class, line: Line) {
  goal = @goal(class, line)
  weakest =
    line.weakest() else return @say("  The applicant was born with {goal}, which needs no link.")

  @say("  {title}, rated {weakest.strength}, to {goal}:")
  for step in line.steps {
    mark = if step.link == weakest.link { "  <- weakest link" } else { "" }
    @say("    {"{step.strength}".pad_start(3)}  {@link(step.link)}: {@evidence(step)}{mark}")
  }
}

fn Report.say_records_needed(edit self, class: Class, steps: [Step]) {
  @say(
    if steps.size == 1 {
      "  This record would support it:"
    } else {
      "  These records together would support it:"
    }
  )
  for step in steps { @say("    {@dated_link(step.link)}") }
  @say(
    "  Evidence that is strong enough: {@society.kinds_of_at_least(class.minimum_strength).join(", ")}"
  )
}

fn Report.say_blocked(edit self, class: Class, line: Line) {
  goal = @goal(class, line)
  if line.steps.is_empty() {
    return @say("  The applicant was born with {goal}, but their dates are impossible.")
  }

  @say("  A line to {goal} would fit its rules, but for:")
  for step in line.steps {
    if @assessment.screening.faults[step.link] is not none {
      @say("    {@dated_link(step.link)}: set aside")
    } else if step.strength < class.minimum_strength {
      @say("    {@dated_link(step.link)}: needs a stronger record")
    }
  }
}

fn Report.added(self, record: AddedRecord) -> Text {
  mark = if record.made_link { "  <- new link" } else { "" }
  "{@link(record.link)}: {cite(record.evidence)}{mark}"
}

fn Report.set_aside(self) -> List<Text> {
  var items = List<Text>()
  for at, screened in @assessment.screening.people {
    if screened.lifetime is :impossible(conflict) {
      items.push("The dates of {@dated_person(at)}: {conflict.explanation}.")
    }

    id = @tree.people[at].approved_as else continue
    assertion = "{@dated_person(at)} as approved ancestor {id}"
    match screened.approval {
      :not_in_register => items.push("{assertion}: the register has no such id.")
      :dates_disagree(entry) =>
        items.push("{assertion}: {@mismatch(at, @society.approved_ancestors[entry])}.")
      :unclaimed | :confirmed(_) => {}
    }
  }

  for at, found in @assessment.screening.faults {
    if found is some(fault) { items.push("{@dated_link(at)}: {@reason(fault)}.") }
  }

  items
}

// Why no life fits both the person and the register's entry.
fn Report.mismatch(self, person: Size, entry: ApprovedAncestor) -> Text {
  registered = (event("b.", none, entry.born) + event("d.", none, entry.died)).join(", ")
  if lifetimes.entry_conflict(entry, @tree, @society.date_limits) is some(conflict) {
    "the register's own dates ({registered}) are impossible: {conflict.explanation}"
  } else if @assessment.screening.people[person].lifetime is :impossible(_) {
    "the tree's own dates are impossible, and the register has {if registered == "" { "none" } else { registered }}"
  } else {
    "the dates don't fit the register's ({registered})"
  }
}

fn Report.reason(self, fault: Fault) -> Text {
  match fault {
    :impossible_life(person) => "the dates of {@person(person)} are impossible"
    :conflict(conflict) => conflict.explanation
    :clash(:along_line(conflict, origin)) =>
      "{conflict.explanation}, counting back from {@dated_link(origin)}"
    :clash(:between_lines(other) | :further_up(other)) =>
      "no birthday fits both this line and the one through {@dated_link(other)}"
    :clash_in_loop(clash) => @reason(:clash(clash))
    :own_ancestor => "it's part of a loop that makes someone their own ancestor"
    :own_spouse => "nobody is their own spouse"
    :married_after_application => "the date is after the application"
  }
}

fn Report.caution(self, caution: Caution) -> Text {
  match caution {
    :unknown_evidence(link, kind) => "{@link(link)}: the society gives no strength to \"{kind}\"."
    :rival_parents(link, other) => "{@link(link)} conflicts with {@link(other)}."
    :father_and_mother(link, other) =>
      "One person is both a father and a mother: {@link(other)}, and {@link(link)}."
    :entered_twice(link, _) => {
      detail = if @tree.links[link].is_parentage() { "an adoption" } else { "a divorce" }
      "{@link(link)} is entered both with and without {detail}."
    }
    :namesake(person, entry) => {
      id = @society.approved_ancestors[entry].id
      "{@dated_person(person)} has the name of approved ancestor {id}, but a name alone doesn't count."
    }
    :contradiction(links) =>
      "The dates don't allow all of these at once: {links.map(link => @premise(link)).join("; ")}."
    :current_marriages(person, links) => "{@person(person)} has more than one current marriage: {links.map(link => @link(link)).join("; ")}."
  }
}

// What a link is taken to say, in a contradiction.
fn Report.premise(self, at: Size) -> Text {
  spouse = @assessment.screening.current_spouse(@tree.applicant, @tree.links[at])
    else return @dated_link(at)
  "{@dated_link(at)}, with {@person(spouse)} still living"
}

fn Report.goal(self, class: Class, line: Line) -> Text {
  person = line.steps.last()?.to else @tree.applicant
  match class.routes[line.route].to {
    :clan_surname => "the clan surname {@tree.people[person].surname}"
    :associated_surname => "the associated surname {@tree.people[person].surname}"
    :approved_ancestor => {
      entry = @register_entry(person) else panic("a line ends at an ancestor who is confirmed")
      "approved ancestor {entry.id}, {entry.name}"
    }
  }
}

fn Report.register_entry(self, person: Size) -> read ApprovedAncestor? {
  :confirmed(at) = @assessment.screening.people[person].approval else return none
  @society.approved_ancestors[at]
}

// The evidence that gives the step its strength.
fn Report.evidence(self, step: Step) -> Text {
  best = @tree.links[step.link].evidence.first_where(
    item => @society.evidence.get(item.kind) == step.strength
  ) else return "undocumented"
  cite(best)
}

fn cite(evidence: Evidence) -> Text {
  if evidence.source is some(source) { "{evidence.kind} ({source})" } else { evidence.kind }
}

fn Report.link(self, at: Size) -> Text { describe(@tree.links[at], person => @person(person)) }

fn Report.dated_link(self, at: Size) -> Text {
  describe(@tree.links[at], person => @dated_person(person))
}

fn describe(link: tree.Link, name: fn(Size) -> Text) -> Text {
  match link.bond {
    :parentage(role, false) => "{name(link.to)} as {role.name} of {name(link.from)}"
    :parentage(role, true) => "{name(link.to)} as adoptive {role.name} of {name(link.from)}"
    :marriage(some(date), _) => "marriage ({date}) of {name(link.from)} and {name(link.to)}"
    :marriage(none, _) => "marriage of {name(link.from)} and {name(link.to)}"
  }
}

// The id is always given, since a name may be shared.
fn Report.person(self, at: Size) -> Text { "{@tree.people[at].name} [{@tree.people[at].id}]" }

// The register's dates are given too, since they count as much as the tree's.
fn Report.dated_person(self, at: Size) -> Text {
  person = @tree.people[at]
  entry = @register_entry(at)
  parts =
    [person.id] + event("b.", person.born, entry?.born) + event("d.", person.died, entry?.died)
  "{person.name} [{parts.join(", ")}]"
}

// A birth or a death in words, or nothing if it has no date.
fn event(label: Str, in_tree: Date?, in_register: Date?) -> List<Text> {
  date = (in_tree else in_register) else return []
  if in_register is some(other) and other != date { return ["{label} {date} (register: {other})"] }
  ["{label} {date}"]
}
