// A GEDCOM file's records, and the pointers between them.
import ../tree { Role }
import ./syntax { Item }
import ./unused { Unused }

// Here and in the modules beside this, a person, a family or a source is a position in `records`.
pub type File {
  pub readonly records: [Item],
  positions: Map<Str, Size>,
  couples: Map<Size, Couple>,
  further: Map<(Size, Role), List<Size>>,  // a family's other HUSBs or WIFEs, if it has any
}

pub data Couple { husband: Size?, wife: Size? }

pub fn Couple.parent(self, role: Role) -> Size? {
  if role == :father { @husband } else { @wife }
}

pub fn File.of(records: [Item], edit unused: Unused) -> File {
  var file = File { records, positions: Map(), couples: Map(), further: Map() }
  for at, record in records { file.positions[record.record] = at }
  for at, record in records {
    if record.tag != "FAM" { continue }
    couple = Couple {
      husband: file.read_partners(at, :father, edit unused),
      wife: file.read_partners(at, :mother, edit unused),
    }

    file.couples[at] = couple
  }

  file
}

// The record with this tag that the item points to. If there's none, the item is unused.
pub fn File.follow(self, item: Item, tag: Str, edit unused: Unused) -> Size? {
  if item.pointer() is some(id) and @positions.get(id) is some(at) and @records[at].tag == tag {
    return at
  }

  unused.add(item)
  none
}

pub fn File.id(self, at: Size) -> Str { @records[at].record }

pub fn File.couple(self, family: Size) -> Couple {
  @couples.get(family) else panic("every family has a Couple")
}

// The ids of a family's HUSBs or WIFEs.
pub fn File.partners(self, family: Size, role: Role) -> List<Text> {
  first = @couple(family).parent(role) else return []
  var ids: List<Text> = [@id(first)]
  ids += @further_partners(family, role)
  ids
}

// The same without the first, who is the only one to be linked.
pub fn File.further_partners(self, family: Size, role: Role) -> List<Text> {
  people = @further.get((family, role)) else return []
  people.map(person => copy @id(person))
}

// Returns the first, since GEDCOM allows a family one HUSB and one WIFE.
fn File.read_partners(edit self, family: Size, role: Role, edit unused: Unused) -> Size? {
  tag = if role == :father { "HUSB" } else { "WIFE" }
  var first: Size? = none
  for item in @records[family].items {
    if item.tag != tag { continue }
    person = @follow(item, "INDI", edit unused) else continue
    if first is none {
      first = person
    } else if first != person {
      unused.add(item)
      @further.get_or_insert((family, role), []).push(person)
    }
  }

  first
}
