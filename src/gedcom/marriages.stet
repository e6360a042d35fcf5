// The marriages that a file's families record.
import ../tree { Evidence, Marriage }
import ./event_dates
import ./file { File }
import ./sources { Sources }
import ./syntax { Item }
import ./unused { Unused }

pub fn read(file: File, sources: Sources, edit unused: Unused) -> List<Marriage> {
  var marriages = List<Marriage>()
  for family, record in file.records {
    if record.tag != "FAM" or not record.has_event(["MARR", "DIV", "ANUL"]) { continue }
    date = event_dates.first(record, ["MARR"], edit unused)
    couple = (file.linked_partner(family, :father), file.linked_partner(family, :mother))
    is_couple = couple is (some(_), some(_))
    var evidence = List<Evidence>()
    for event in record.items {
      if event.is_event(["MARR"]) { evidence += sources.under(event, is_couple, edit unused) }
    }

    (some(husband), some(wife)) = couple else continue
    marriages.push(Marriage {
      spouses: (file.id(husband), file.id(wife)),
      date,
      divorced: has_divorce(record),
      evidence,
    })
  }

  marriages
}

pub fn has_divorce(family: Item) -> Bool { family.has_event(["DIV", "ANUL"]) }
