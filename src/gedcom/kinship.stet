// What the marks in a GEDCOM file make of each parent and child.
import ../tree { Role }

// One parent of one child, in one family.
pub data Place { family: Size, child: Size, role: Role, parent: Size }

// Each outranks those before it.
pub type Relationship = birth | adoption | no_link

// What one line of the file says. One that only puts a child in a family marks a birth.
pub data Mark { place: Place, relationship: Relationship }

pub fn settle(marks: [Mark]) -> Map<Place, Relationship> {
  // Each place that's marked gets the highest of its own marks, and no other place gets any.
  claim every mark in marks {
    result.get(mark.place) is some(found) and Int(found) >= Int(mark.relationship)
  }

  claim every place, found in result { marks.has(Mark { place, relationship: found }) }

  // Nothing that's marked otherwise passes for a birth, whatever the other marks say.
  claim every mark in marks {
    if result.get(mark.place) == :birth { mark.relationship == :birth }
  }

  var settled = Map<Place, Relationship>()
  for mark in marks {
    if settled.get(mark.place) is some(other) and Int(other) >= Int(mark.relationship) { continue }
    settled[mark.place] = mark.relationship
  }

  settled
}

// The links that a birth's or an adoption's citations support, among those that its FAMC names.
pub fn supported_among(
  named: [Place],
  settled: Map<Place, Relationship>,
  event: Relationship,
) -> List<Place> {
  claim every place: Place {
    result.has(place) == (named.has(place) and settled.get(place) == event)
  }

  named.filter(place => settled.get(place) == event)
}

// The same for an event with no FAMC: the child's links of that sort, if they're all in one family.
// `settled` has just this child's places.
pub fn supported_by_default(settled: Map<Place, Relationship>, event: Relationship) -> List<Place> {
  claim every place in result {
    settled.get(place) == event and is_only_family(settled, event, place.family)
  }

  claim every place, found in settled {
    if found == event and is_only_family(settled, event, place.family) { result.has(place) }
  }

  places = settled.keys().filter(place => settled.get(place) == event)
  if places.all(place => place.family == places[0].family) { places } else { [] }
}

pub spec fn is_only_family(
  settled: Map<Place, Relationship>,
  sort: Relationship,
  family: Size,
) -> Bool {
  every place, found in settled {
    if found == sort { place.family == family }
  }
}
