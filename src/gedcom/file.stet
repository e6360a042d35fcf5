// A GEDCOM file's records, and the pointers between them.
import ../tree { Role }
import ./syntax { Item }
import ./unused { Unused }

// Here and in the modules beside this, a person, a family or a source is a position in `records`.
pub type File {
  pub readonly records: [Item],
  positions: Map<Str, Size>,
  families: Map<Size, Partners>,
}

type Partners { husbands: List<Size>, wives: List<Size> }

pub fn File.of(records: [Item], edit unused: Unused) -> File {
  var file = File { records, positions: Map(), families: Map() }
  for at, record in records { file.positions[record.record] = at }
  for at, record in records {
    if record.tag != "FAM" { continue }
    partners = Partners {
      husbands: file.read_partners(record, "HUSB", edit unused),
      wives: file.read_partners(record, "WIFE", edit unused),
    }

    file.families[at] = partners
  }

  file
}

// The record with this tag that the item points to. If there's none, the item is unused.
pub fn File.follow(self, item: Item, tag: Str, edit unused: Unused) -> Size? {
  if item.pointer() is some(id) and @positions.get(id) is some(at) and @records[at].tag == tag {
    return at
  }

  unused.add(item)
  none
}

pub fn File.id(self, at: Size) -> Str { @records[at].record }

// A family's HUSBs or its WIFEs, in the file's order.
pub fn File.partners(self, family: Size, role: Role) -> [Size] {
  partners = @families.get(family) else panic("every family has its Partners")
  if role == :father { partners.husbands } else { partners.wives }
}

// Only the first is linked, since GEDCOM allows a family one HUSB and one WIFE.
pub fn File.linked_partner(self, family: Size, role: Role) -> Size? {
  @partners(family, role).first()
}

// A line that repeats the first adds nothing. One that names someone else is unused.
fn File.read_partners(self, family: Item, tag: Str, edit unused: Unused) -> List<Size> {
  var people = List<Size>()
  for item in family.items {
    if item.tag != tag { continue }
    person = @follow(item, "INDI", edit unused) else continue
    if people.first() == person { continue }
    if not people.is_empty() { unused.add(item) }
    people.push(person)
  }

  people
}
