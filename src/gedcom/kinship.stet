// What the marks in a GEDCOM file make of each parent and child.
import ../tree { Role }

// One parent of one child, in one family.
pub data Place { family: Size, child: Size, role: Role, parent: Size }

// Each outranks those before it.
pub type Relationship = birth | adoption | no_link

// What one line of the file says. One that only puts a child in a family marks a birth.
pub data Mark { place: Place, relationship: Relationship }

pub fn settle(marks: [Mark]) -> Map<Place, Relationship> {
  var settled = Map<Place, Relationship>()
  for mark in marks {
    if settled.get(mark.place) is some(other) and Int(other) >= Int(mark.relationship) { continue }
    settled[mark.place] = mark.relationship
  }

  settled
}

// The links that a birth's or an adoption's citations support. `settled` has one child's places.
// `named` has those that the event names by FAMC, or is none if it has no FAMC.
pub fn supported(
  settled: Map<Place, Relationship>,
  event: Relationship,
  named: List<Place>?,
) -> List<Place> {
  if named is some(places) { return places.filter(place => settled.get(place) == event) }

  var places = List<Place>()
  for place, relationship in settled {
    if relationship != event { continue }
    if places.first() is some(first) and first.family != place.family { return [] }
    places.push(place)
  }

  places
}
