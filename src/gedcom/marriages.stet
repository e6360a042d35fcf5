// The marriages that a file's families record.
import ../tree { Marriage }
import ./event_dates
import ./file { Couple, File }
import ./unused { Unused }

pub fn read(file: File, edit unused: Unused) -> List<Marriage> {
  var marriages = List<Marriage>()
  for family, record in file.records {
    if record.tag != "FAM" or not record.has_event(["MARR", "DIV", "ANUL"]) { continue }
    date = event_dates.first(record, ["MARR"], edit unused)
    Couple { husband: some(husband), wife: some(wife) } = file.couple(family) else continue
    marriages.push(Marriage {
      spouses: (file.id(husband), file.id(wife)),
      date,
      divorced: record.has_event(["DIV", "ANUL"]),
    })
  }

  marriages
}
