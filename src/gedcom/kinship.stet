// What the marks in a GEDCOM file make of each parent and child.
import ../tree { Role }

// One parent of one child, in one family.
pub data Place { family: Size, child: Size, role: Role, parent: Size }

// Each outranks those before it.
pub type Relationship = birth | adoption | no_link

// What one line of the file says. One that only puts a child in a family marks a birth.
pub data Mark { place: Place, relationship: Relationship }

pub fn settle(marks: [Mark]) -> Map<Place, Relationship> {
  var settled = Map<Place, Relationship>()
  for mark in marks {
    if settled.get(mark.place) is some(other) and Int(other) >= Int(mark.relationship) { continue }
    settled[mark.place] = mark.relationship
  }

  settled
}

// The links that a birth's or an adoption's citations support, among those that its FAMC names.
pub fn supported_among(
  named: [Place],
  settled: Map<Place, Relationship>,
  event: Relationship,
) -> List<Place> {
  named.filter(place => settled.get(place) == event)
}

// The same for an event with no FAMC: the child's links of that sort, if they're all in one family.
// `settled` has just this child's places.
pub fn supported_by_default(settled: Map<Place, Relationship>, event: Relationship) -> List<Place> {
  var places = List<Place>()
  for place, relationship in settled {
    if relationship != event { continue }
    if places.first() is some(first) and first.family != place.family { return [] }
    places.push(place)
  }

  places
}
