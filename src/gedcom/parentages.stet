// The links between children and parents, from both the families' records and the children's.
import ../tree { Evidence, Parentage, Role }
import ./file { File }
import ./kinship { Mark, Place, Relationship }
import ./sources { Sources }
import ./syntax { Item }
import ./unused { Unused }

// The events of a child's whose FAMC and citations count.
const child_events: List<Str> = ["BIRT", "CHR", "BAPM", "ADOP"]

pub data Parentages {
  links: List<Parentage>,    // in the file's order of families, then of people, father first
  not_by_birth: List<Mark>,  // the settled mark of each parent who isn't one by birth
}

pub fn read(file: File, sources: Sources, edit unused: Unused) -> Parentages {
  in_families = marks_in_families(file, edit unused)
  var links = List<(Place, Parentage)>(), not_by_birth = List<Mark>()
  for child, record in file.records {
    if record.tag != "INDI" { continue }
    settled = kinship.settle(in_families[child] + own_marks(file, child, edit unused))
    list_idle_adoptions(record, settled, edit unused)
    cited = evidence_by_place(file, sources, child, settled, edit unused)
    for place, relationship in settled {
      mark = Mark { place, relationship }
      if link_for(mark, file, cited) is some(link) { links.push((place, link)) }
      if relationship != :birth { not_by_birth.push(mark) }
    }
  }

  links.sort_by(((place, _)) => (place.family, place.child, Int(place.role)))
  Parentages { links: links.map(((_, link)) => link), not_by_birth }
}

// An ADOP is idle if the child ends up with no adoptive link.
fn list_idle_adoptions(child: Item, settled: Map<Place, Relationship>, edit unused: Unused) {
  if settled.any((_, relationship) => relationship == :adoption) { return }
  for event in child.items {
    if event.is_event(["ADOP"]) { unused.add(event) }
  }
}

fn link_for(settled: Mark, file: File, cited: Map<Place, List<Evidence>>) -> Parentage? {
  if settled.relationship == :no_link { return none }
  Parentage {
    child: file.id(settled.place.child),
    parent: file.id(settled.place.parent),
    role: settled.place.role,
    adopted: settled.relationship == :adoption,
    evidence: cited.get(settled.place) else [],
  }
}

fn evidence_by_place(
  file: File,
  sources: Sources,
  child: Size,
  settled: Map<Place, Relationship>,
  edit unused: Unused,
) -> Map<Place, List<Evidence>> {
  by_birth = kinship.supported_by_default(settled, :birth)
  by_adoption = kinship.supported_by_default(settled, :adoption)
  var cited = Map<Place, List<Evidence>>()
  for event in file.records[child].items {
    if not event.is_event(child_events) or event.first("SOUR") is none { continue }
    relationship: Relationship = if event.tag == "ADOP" { :adoption } else { :birth }
    places = match named_by(file, child, event, edit unused) {
      some(named) => kinship.supported_among(named, settled, relationship)
      none => if relationship == :adoption { copy by_adoption } else { copy by_birth }
    }

    evidence = sources.under(event, not places.is_empty(), edit unused)
    for place in places { cited.get_or_insert(place, []).extend(evidence) }
  }

  cited
}

// The parents that an event names by FAMC, or none if it has no FAMC.
fn named_by(file: File, child: Size, event: Item, edit unused: Unused) -> List<Place>? {
  if event.first("FAMC") is none { return none }

  var named = Set<Place>()
  for pointer in event.items {
    if pointer.tag != "FAMC" { continue }
    family = file.follow(pointer, "FAM", edit unused) else continue
    places = places_in(file, family, child)
    named.extend(if event.tag == "ADOP" { adopters(pointer, places) } else { places })
  }

  named.keys()
}

// For each record, the marks of the CHIL lines that point to it.
fn marks_in_families(file: File, edit unused: Unused) -> List<List<Mark>> {
  var marks = List.filled(file.records.size, List<Mark>())
  for family, record in file.records {
    if record.tag != "FAM" { continue }
    for item in record.items {
      if item.tag != "CHIL" { continue }
      child = file.follow(item, "INDI", edit unused) else continue
      marks[child] += marks_of_member(item, places_in(file, family, child), edit unused)
    }
  }

  marks
}

// The marks in the child's own record.
fn own_marks(file: File, child: Size, edit unused: Unused) -> List<Mark> {
  var marks = List<Mark>()
  for item in file.records[child].items {
    if item.tag == "FAMC" {
      family = file.follow(item, "FAM", edit unused) else continue
      marks += marks_of_member(item, places_in(file, family, child), edit unused)
    } else if item.is_event(child_events) {
      for pointer in item.items {
        if pointer.tag != "FAMC" { continue }
        family = file.follow(pointer, "FAM", edit unused) else continue
        places = places_in(file, family, child)
        marks += marks_under(pointer, places, edit unused)
        if item.tag == "ADOP" { marks += marked(adopters(pointer, places), :adoption) }
      }
    }
  }

  marks
}

// `pointer` is a CHIL or a FAMC that puts a child in a family.
fn marks_of_member(pointer: Item, places: [Place], edit unused: Unused) -> List<Mark> {
  marked(places, :birth) + marks_under(pointer, places, edit unused)
}

spec fn is_about(tag: Str, role: Role) -> Bool {
  tag == "PEDI" or (tag == "_FREL" and role == :father) or (tag == "_MREL" and role == :mother)
}

fn marks_under(pointer: Item, places: [Place], edit unused: Unused) -> List<Mark> {
  // No line's mark is lost on any parent that it's about.
  claim every item in pointer.items {
    every place in places {
      if is_about(item.tag, place.role) {
        result.has(Mark { place, relationship: relationship_of(item.keyword()) })
      }
    }
  }

  var marks = List<Mark>()
  for item in pointer.items {
    about = match item.tag {
      "PEDI" => copy places
      "_FREL" => places.filter(place => place.role == :father)
      "_MREL" => places.filter(place => place.role == :mother)
      else => continue
    }

    relationship = relationship_of(item.keyword())
    if relationship == :no_link { unused.add(item) }
    marks += marked(about, relationship)
  }

  marks
}

table relationship_of(keyword: Str) -> Relationship {
  "birth" or "natural" or "" => :birth
  "adopted"                  => :adoption
  else                       => :no_link
}

claim every keyword: Text {
  (relationship_of(keyword) == :birth)
      == (keyword == "birth" or keyword == "natural" or keyword == "")
    and (relationship_of(keyword) == :adoption) == (keyword == "adopted")
}

// Both parents adopt, unless the event's FAMC says that it's only the HUSB or only the WIFE.
fn adopters(pointer: Item, places: [Place]) -> List<Place> {
  said = pointer.items.filter_map(item => if item.tag == "ADOP" { item.keyword() } else { none })
  places.filter(place => {
    other = if place.role == :father { "wife" } else { "husb" }
    said.is_empty() or said.any(word => word != other)
  })
}

fn places_in(file: File, family: Size, child: Size) -> List<Place> {
  Role.all.filter_map(role => Place {
    family,
    child,
    role,
    parent: try file.linked_partner(family, role),
  })
}

fn marked(places: [Place], relationship: Relationship) -> List<Mark> {
  places.map(place => Mark { place, relationship })
}
