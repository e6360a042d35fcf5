// The marriages that a file's families record.
import ../tree { Evidence, Marriage, Role }
import ./event_dates
import ./file { File }
import ./sources { Sources }
import ./syntax { Item }
import ./unused { Unused }

pub fn read(file: File, sources: Sources, edit unused: Unused) -> List<Marriage> {
  var marriages = List<Marriage>()
  for family, record in file.records {
    if record.tag != "FAM" or not record.has_event(["MARR", "DIV", "ANUL"]) { continue }
    date = event_dates.first(record, ["MARR"], edit unused)
    couple = (file.linked_partner(family, :father), file.linked_partner(family, :mother))
    is_couple = couple is (some(_), some(_))
    var evidence = List<Evidence>()
    for event in record.items {
      if event.is_event(["MARR"]) { evidence += sources.under(event, is_couple, edit unused) }
    }

    (some(husband), some(wife)) = couple else continue
    marriages.push(Marriage {
      spouses: (file.id(husband), file.id(wife)),
      date,
      divorced: has_divorce(record),
      evidence,
    })
  }

  marriages
}

// The HUSBs and WIFEs of each family that has a divorce, and more of them than its marriage shows.
pub fn unlinked_divorces(file: File) -> List<List<Text>> {
  var divorced = List<List<Text>>()
  for family, record in file.records {
    if record.tag != "FAM" or not has_divorce(record) { continue }
    if Role.all.all(role => file.partners(family, role).size <= 1) { continue }
    divorced.push(Role.all.flat_map(role => file.ids(file.partners(family, role))))
  }

  divorced
}

fn has_divorce(family: Item) -> Bool { family.has_event(["DIV", "ANUL"]) }
