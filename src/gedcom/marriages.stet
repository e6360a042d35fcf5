// The marriages that a file's families record.
import ../tree { Evidence, Marriage }
import ./event_dates
import ./file { Couple, File }
import ./sources { Sources }
import ./unused { Unused }

pub fn read(file: File, sources: Sources, edit unused: Unused) -> List<Marriage> {
  var marriages = List<Marriage>()
  for family, record in file.records {
    if record.tag != "FAM" or not record.has_event(["MARR", "DIV", "ANUL"]) { continue }
    date = event_dates.first(record, ["MARR"], edit unused)
    couple = file.couple(family)
    is_couple = couple.husband is not none and couple.wife is not none
    var evidence = List<Evidence>()
    for event in record.items {
      if event.is_event(["MARR"]) { evidence += sources.under(event, is_couple, edit unused) }
    }

    Couple { husband: some(husband), wife: some(wife) } = couple else continue
    marriages.push(Marriage {
      spouses: (file.id(husband), file.id(wife)),
      date,
      divorced: record.has_event(["DIV", "ANUL"]),
      evidence,
    })
  }

  marriages
}
