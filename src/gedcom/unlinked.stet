// What a file says of people whom it doesn't link. No class depends on it. It's kept so that an
// added record can be refused, where it would give a step, foster or adoptive parent a birth link,
// or a divorced couple a marriage that still stands.
import ../tree { Role, Unlinked, UnlinkedParents }
import ./file { File }
import ./kinship { Mark, Relationship }
import ./marriages

// `not_by_birth` has the settled mark of each parent who isn't one by birth.
pub fn find(file: File, not_by_birth: [Mark]) -> Unlinked {
  Unlinked { parents: marked_parents(file, not_by_birth), divorced: divorced_partners(file) }
}

// A family's further HUSBs or WIFEs have the same marks as its first. The children are grouped, so
// that a family with many of both doesn't list every pair.
fn marked_parents(file: File, not_by_birth: [Mark]) -> List<UnlinkedParents> {
  var groups = Map<(Size, Role, Relationship), List<Text>>()
  for Mark { place, relationship } in not_by_birth {
    groups.get_or_insert((place.family, place.role, relationship), []).push(file.id(place.child))
  }

  groups.filter_map(((family, role, relationship), children) => {
    // If they adopted, the first has a link that says so.
    partners = file.partners(family, role)
    parents = if relationship == :adoption { partners[1..] } else { partners }
    if parents.is_empty() {
      none
    } else {
      UnlinkedParents { parents: ids(file, parents), children }
    }
  })
}

// The HUSBs and WIFEs of each family that has a divorce, and more of them than its marriage shows.
fn divorced_partners(file: File) -> List<List<Text>> {
  var divorced = List<List<Text>>()
  for family, record in file.records {
    if record.tag != "FAM" or not marriages.has_divorce(record) { continue }
    if Role.all.all(role => file.partners(family, role).size <= 1) { continue }
    divorced.push(Role.all.flat_map(role => ids(file, file.partners(family, role))))
  }

  divorced
}

fn ids(file: File, people: [Size]) -> List<Text> { people.map(person => copy file.id(person)) }
