// Compares adding drawn records with entering them in the applicant's file by hand. The model is
// written from the rules' words, and shares no code with `records`.
import random
import ./exports
import ./families { Family, random_classes, random_conflicts }
import ./gedcom { Application, Approved }
import ./membership
import ./records
import ./report
import ./samples
import ./society { Society }
import ./tree { Evidence, Marriage, Parentage, Role, Tree }

// With a role, `one` is the parent of `other`. With none, they're married.
data Found { one: Text, other: Text, role: Role?, is_adoption: Bool, evidence: Evidence }

// Half are for the people of a link that's there.
fn random_record(edit rng: random.Rng, family: Family) -> Found {
  var pairs = family.parentages.map(link => (link.parent, link.child))
    + family.marriages.map(wedding => wedding.spouses)
  for _ in 0..=pairs.size {
    pairs.push(("{rng.below(family.people.size)}", "{rng.below(family.people.size)}"))
  }

  (one, other) = pairs[rng.below(pairs.size)]
  source: Text? = if rng.below(2) == 0 { none } else { "Book: {rng.below(100)}" }
  evidence = Evidence { kind: "{1 + rng.below(9)}", source }
  Found { one, other, role: Role.all.get(rng.below(3)), is_adoption: rng.below(3) == 0, evidence }
}

fn Found.written(self) -> Text {
  sort = if @is_adoption { "adoptive " } else { "" }
  link = @role.map(role => "{@one} as {sort}{role.name} of {@other}")
    else "marriage of {@one} and {@other}"
  "{link}: {@evidence.kind}{@evidence.source.map(source => ": {source}") else ""}"
}

fn Found.listed(self, link: Str, is_new: Bool) -> Text {
  source = @evidence.source.map(source => " ({source})") else ""
  "  {link}: {@evidence.kind}{source}{if is_new { "  <- new link" } else { "" }}\n"
}

fn Family.named(self, id: Str) -> Text {
  "{@people.first_where(person => person.id == id)?.name else panic("{id} is drawn")} [{id}]"
}

// These return the record's line in the report, or none if it's to be refused.
fn Family.enter_parentage(edit self, found: Found, role: Role) -> Text? {
  var births = List<Int>(), adoptions = List<Int>(), is_adopter = false
  for at, link in @parentages {
    if link.parent != found.one or link.child != found.other { continue }
    if link.adopted { is_adopter = true }
    if link.role != role { continue }
    if link.adopted { adoptions.push(at) } else { births.push(at) }
  }

  fitting = if found.is_adoption { adoptions } else { births + adoptions }
  existing = fitting.first().map(at => Int(at))
  if existing is none {
    if is_adopter and not found.is_adoption { return none }
    adopted = found.is_adoption
    @parentages.push(Parentage { child: found.other, parent: found.one, role, adopted })
  }

  at = existing else (@parentages.size - 1)
  @parentages[at].evidence.push(found.evidence)
  sort = if @parentages[at].adopted { "adoptive {role.name}" } else { role.name }
  found.listed("{@named(found.one)} as {sort} of {@named(found.other)}", existing is none)
}

fn Family.enter_marriage(edit self, found: Found) -> Text? {
  orders = [(found.one, found.other), (found.other, found.one)]
  theirs = @marriages.filter(wedding => orders.has(wedding.spouses))
  if theirs.any(each => each.date != theirs[0].date or each.divorced != theirs[0].divorced) {
    return none
  }

  if theirs.is_empty() { @marriages.push(Marriage { spouses: orders[0] }) }
  at = @marriages.find_where(wedding => orders.has(wedding.spouses)) else panic("they're married")
  @marriages[at].evidence.push(found.evidence)
  (one, other) = @marriages[at].spouses
  on = @marriages[at].date.map(date => " ({date})") else ""
  found.listed("marriage{on} of {@named(one)} and {@named(other)}", theirs.is_empty())
}

fn report_on(rules: Society, family: Tree) -> Text {
  report.write(rules, family, membership.assess(rules, family))
}

fn from_gedcom(rules: Society, family: Family) -> Tree {
  approved = family.people.filter_map(person => Approved {
    person: person.id,
    register_id: try person.approved_as,
  })

  application = Application { applicant: "0", applied: samples.applied, approved }
  gedcom.read(rules, exports.write(family), application).tree
}

// Returns the records' lines in the report, and the messages for those that were refused.
fn check_random_records(edit rng: random.Rng) -> Text {
  sent = exports.titled(random_conflicts(edit rng))
  rules = sent.society(random_classes(edit rng))
  original = if rng.below(2) == 0 { sent.tree() } else { from_gedcom(rules, sent) }
  var by_hand = sent, given = List<Text>(), listed = "", refusals = ""
  for _ in 0..rng.below(8) {
    found = random_record(edit rng, by_hand)
    line = match found.role {
      some(role) => by_hand.enter_parentage(found, role)
      none => by_hand.enter_marriage(found)
    }

    if line is some(text) {
      given.push(found.written())
      listed += text
      continue
    }

    _ = records.add(rules, original, given + [found.written()]) catch refusal {
      expect refusal.record == found.written()
      refusals += "{refusal}\n"
      continue
    }

    panic("{found.written()} should be refused")
  }

  amended = records.add(rules, original, given)
  expect amended.links == by_hand.tree().links

  // The heading and the three classes come first.
  var parts = report_on(rules, by_hand.tree()).trim_end().split_text("\n\n").map(part => copy part)
  if not given.is_empty() { parts.insert(4, "Records added:\n{listed.trim_end()}") }
  expect report_on(rules, amended) == "{parts.join("\n\n")}\n"
  listed + refusals
}

test "records give the report that entering them by hand would, and are all listed" (seed: u64) {
  var rng = random.new(seed)
  for _ in 0..10 { _ = check_random_records(edit rng) }
}

test "the drawn records have every outcome" {
  var rng = random.new(1), outcomes = ""
  for _ in 0..300 { outcomes += check_random_records(edit rng) }
  for phrase in ["new link", "as adoptive", "marriage (", "marks that parent", "that differ"] {
    expect outcomes.contains(phrase)
  }
}

// Few words, so that one phrase often begins with another.
fn random_phrase(edit rng: random.Rng) -> Text {
  var phrase: Text = ["a", "b", "ab"][rng.below(3)]
  for _ in 0..rng.below(3) { phrase += [": a", ": b", ":a", " : a", " a"][rng.below(5)] }
  phrase
}

test "a record is of the longest kind that's spelt up to a colon or its end" (seed: u64) {
  var rng = random.new(seed)
  kinds = List.filled_by(8, _ => random_phrase(edit rng))
  rules = Society { ..samples.society_with([]), evidence: Map.of(kinds, kind => (kind, u32(1))) }
  family = samples.tree_of([samples.person("me"), samples.person("dad")], [])
  for given in kinds {
    written = if rng.below(2) == 0 { copy given } else { "{given}: {random_phrase(edit rng)}" }
    parts = written.split(':').list()
    readings = List.filled_by(parts.size, at => Evidence {
      kind: parts[..at + 1].join(":").trim(),
      source: if at + 1 == parts.size { none } else { parts[at + 1..].join(":").trim() },
    })

    amended = records.add(rules, family, ["dad as father of me: {written}"])
    expect amended.added[0].evidence == readings.last_where(reading => kinds.has(reading.kind))
  }
}
