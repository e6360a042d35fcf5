// Draws tangled GEDCOM files, and compares their parentages and unused lines with a slow model of
// the rules. Person n is In and family n is Fn. A pointer to `missing` points to nothing.
import random
import ./families { pick }
import ./gedcom { Application }
import ./samples { applied }
import ./tree { Evidence, Role }

pub const person_count = 3  // There are as many families and sources.
const missing = person_count

// A CHIL or a FAMC, with the tags and values of its marks.
data Pointer { to: Int, marks: List<(Text, Text)> }

// Citation n is of a source titled n. Only 1 and 2 are of a kind, and 0 has a title of none.
data Event { tag: Text, is_denied: Bool, family: Int?, by: Text, citations: List<Int> }

data Individual { families: List<Pointer>, events: List<Event> }
data Household { husbands: List<Int>, wives: List<Int>, event: Text, children: List<Pointer> }
pub data Drawn { people: List<Individual>, families: List<Household> }

fn random_id(edit rng: random.Rng) -> Int {
  if rng.below(10) == 0 { missing } else { rng.below(missing) }
}

fn random_optional_id(edit rng: random.Rng) -> Int? {
  if rng.below(3) == 0 { none } else { random_id(edit rng) }
}

fn random_pointers(edit rng: random.Rng) -> List<Pointer> {
  values: List<Text> = ["birth", "Natural", "", "adopted", "Adopted", "ADOPTED", "Step", "foster"]
  List.filled_by(rng.below(3), _ => Pointer {
    to: random_id(edit rng),
    marks: List.filled_by(
      rng.below(3),
      _ => (pick(edit rng, ["PEDI", "_FREL", "_MREL"]), pick(edit rng, values)),
    ),
  })
}

fn random_event(edit rng: random.Rng) -> Event {
  Event {
    tag: pick(edit rng, ["BIRT", "CHR", "BAPM", "ADOP", "ADOP", "DEAT"]),
    is_denied: rng.below(8) == 0,
    family: random_optional_id(edit rng),
    by: pick(edit rng, ["", "BOTH", "HUSB", "WIFE"]),
    citations: List.filled_by(rng.below(3), _ => random_id(edit rng)),
  }
}

pub fn random_file(edit rng: random.Rng) -> Drawn {
  Drawn {
    people: List.filled_by(person_count, _ => Individual {
      families: random_pointers(edit rng),
      events: List.filled_by(rng.below(4), _ => random_event(edit rng)),
    }),
    families: List.filled_by(missing, _ => Household {
      husbands: List.filled_by(rng.below(4), _ => random_id(edit rng)),
      wives: List.filled_by(rng.below(3), _ => random_id(edit rng)),
      event: pick(edit rng, ["ENGA", "MARR", "DIV", "ANUL", "DIV N"]),
      children: random_pointers(edit rng),
    }),
  }
}

fn Event.counts(self) -> Bool { not @is_denied and @tag != "DEAT" }

fn Event.names(self, family: Int, role: Role) -> Bool {
  @family == family
    and not (@tag == "ADOP" and @by == if role == :father { "WIFE" } else { "HUSB" })
}

fn gives_no_link(value: Str) -> Bool { value == "Step" or value == "foster" }

fn Drawn.partners(self, family: Int, role: Role) -> List<Int> {
  given = if role == :father { @families[family].husbands } else { @families[family].wives }
  given.filter(person => person != missing)
}

fn Drawn.parent(self, family: Int, role: Role) -> Int? {
  @partners(family, role).first().map(person => Int(person))
}

fn Household.is_divorced(self) -> Bool { @event == "DIV" or @event == "ANUL" }

fn Drawn.pointers(self, family: Int, child: Int) -> List<Pointer> {
  @families[family].children.filter(pointer => pointer.to == child)
    + @people[child].families.filter(pointer => pointer.to == family)
}

fn Drawn.marks(self, family: Int, child: Int, role: Role) -> List<(Text, Text)> {
  own_tag = if role == :father { "_FREL" } else { "_MREL" }
  @pointers(family, child)
    .flat_map(pointer => pointer.marks)
    .filter(mark => mark.0 == "PEDI" or mark.0 == own_tag)
}

// Whether the link is an adoption, or none if there's no link.
fn Drawn.is_adoption(self, family: Int, child: Int, role: Role) -> Bool? {
  _ = try @parent(family, role)
  marks = @marks(family, child, role)
  if marks.any(mark => gives_no_link(mark.1)) { return none }
  if marks.any(mark => mark.1.lower_ascii() == "adopted") { return true }
  if @people[child].events.any(
    event => event.counts() and event.tag == "ADOP" and event.names(family, role)
  ) {
    return true
  }

  if @pointers(family, child).is_empty() { none } else { false }
}

fn Drawn.families_with(self, child: Int, is_adoption: Bool) -> List<Int> {
  [0, 1, 2].filter(family => Role.all.any(role => @is_adoption(family, child, role) == is_adoption))
}

fn Drawn.supports(self, event: Event, family: Int, child: Int, role: Role) -> Bool {
  is_adoption = event.tag == "ADOP"
  if not event.counts() or @is_adoption(family, child, role) != is_adoption { return false }
  if event.family is none {
    @families_with(child, is_adoption) == [family]
  } else {
    event.names(family, role)
  }
}

pub fn Drawn.links(self) -> List<tree.Link> {
  var links = List<tree.Link>()
  for family in 0..missing {
    for child in 0..missing {
      for role in Role.all {
        is_adoption = @is_adoption(family, child, role) else continue
        parent = @parent(family, role) else panic("a link has a parent")
        evidence = @people[child].events
          .filter(event => @supports(event, family, child, role))
          .flat_map(event => event.citations.filter(source => source == 1 or source == 2))
          .map(source => Evidence { kind: "{source}", source: "{source}" })
        links.push(tree.Link {
          from: child,
          to: Size(parent),
          bond: :parentage(role, is_adoption),
          evidence,
        })
      }
    }
  }

  for family, household in @families {
    if household.event != "MARR" and not household.is_divorced() { continue }
    husband = @parent(family, :father) else continue
    wife = @parent(family, :mother) else continue
    bond = tree.Bond.marriage(none, household.is_divorced())
    links.push(tree.Link { from: Size(husband), to: Size(wife), bond, evidence: [] })
  }

  links
}

pub fn Drawn.is_marked(self, parent: Int, child: Int) -> Bool {
  [0, 1, 2].any(
    family => Role.all.any(
      role => @partners(family, role).has(parent)
        and (@is_adoption(family, child, role) == true
          or @marks(family, child, role).any(mark => gives_no_link(mark.1)))
    )
  )
}

pub fn Drawn.are_divorced(self, one: Int, other: Int) -> Bool {
  one != other and [0, 1, 2].any(family => {
    partners = @partners(family, :father) + @partners(family, :mother)
    @families[family].is_divorced() and partners.has(one) and partners.has(other)
  })
}

// A file's lines, and the numbers of those that the model lists as unused.
data Written { lines: List<Text> = [], unused: List<Int> = [] }

fn Written.add(edit self, line: Str, is_unused: Bool = false) {
  @lines.push(line)
  if is_unused { @unused.push(@lines.size) }
}

fn Written.add_pointers(edit self, start: Str, pointers: [Pointer]) {
  for pointer in pointers {
    @add("{start}{pointer.to}@", pointer.to == missing)
    for (tag, value) in pointer.marks {
      @add("2 {tag} {value}", pointer.to != missing and gives_no_link(value))
    }
  }
}

fn Written.add_event(edit self, drawn: Drawn, child: Int, event: Event) {
  is_idle = event.counts() and event.tag == "ADOP" and drawn.families_with(child, true).is_empty()
  @add("1 {event.tag}{if event.is_denied { " N" } else { "" }}", is_idle)
  if event.family is some(family) {
    @add("2 FAMC @F{family}@", event.counts() and family == missing)
    if event.by != "" { @add("3 ADOP {event.by}") }
  }

  has_link =
    [0, 1, 2].any(family => Role.all.any(role => drawn.supports(event, family, child, role)))
  for source in event.citations {
    @add(
      "2 SOUR @S{source}@",
      event.counts() and (source == missing or (source != 0 and not has_link)),
    )
  }
}

fn Drawn.written(self) -> Written {
  var file = Written {}
  file.add("0 HEAD")
  for at in 0..missing {
    file.add("0 @F{at}@ FAM")
    file.add_pointers("1 CHIL @I", @families[at].children)
    for wife in @families[at].wives { file.add("1 WIFE @I{wife}@", wife != @parent(at, :mother)) }
    for husband in @families[at].husbands {
      file.add("1 HUSB @I{husband}@", husband != @parent(at, :father))
    }

    file.add("1 {@families[at].event}")

    file.add("0 @I{at}@ INDI")
    for event in @people[at].events { file.add_event(self, at, event) }
    file.add_pointers("1 FAMC @F", @people[at].families)

    file.add("0 @S{at}@ SOUR")
    is_cited =
      @people.any(person => person.events.any(event => event.counts() and event.citations.has(at)))
    file.add("1 TITL {at}", at == 0 and is_cited)
  }

  file.add("0 TRLR")
  file
}

fn Written.reading(self) -> gedcom.Reading {
  gedcom.read(samples.society_with([]), @lines.join("\n"), Application { applicant: "I0", applied })
}

// The tree that the library reads from the file.
pub fn Drawn.tree(self) -> tree.Tree { @written().reading().tree }

test "parentages, their evidence and the unused lines agree with the model" (seed: u64) {
  var rng = random.new(seed)
  drawn = random_file(edit rng)
  file = drawn.written()
  reading = file.reading()
  expect reading.tree.links == drawn.links()
  expect reading.unused.map(line => Int(line.number)) == file.unused
  expect reading.unused.all(line => line.written == file.lines[line.number - 1])
}
