// What the marks in a GEDCOM file make of each parent and child.
import ../tree { Role }

// One parent of one child, in one family.
pub data Place { family: Size, child: Size, role: Role, parent: Size }

// Each outranks those before it.
pub type Relationship = birth | adoption | no_link

// What one line of the file says. One that only puts a child in a family marks a birth.
pub data Mark { place: Place, relationship: Relationship }

pub fn settle(marks: [Mark]) -> Map<Place, Relationship> {
  var settled = Map<Place, Relationship>()
  for mark in marks {
    if settled.get(mark.place) is some(other) and Int(other) >= Int(mark.relationship) { continue }
    settled[mark.place] = mark.relationship
  }

  settled
}
