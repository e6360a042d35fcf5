// The evidence that citations give.
import ../society { Society }
import ../tree { Evidence }
import ./file { File }
import ./syntax { Item }
import ./titles { Kind }
import ./unused { Unused }

// `by_record` has the kind of each source whose title has one, as a position in `kinds`.
pub type Sources { file: read File, kinds: List<Kind>, by_record: Map<Size, Size> }

pub fn Sources.of(file: File, society: Society) -> Sources {
  kinds = titles.kinds_of(society)
  var by_record = Map<Size, Size>()
  for at, record in file.records {
    if record.tag != "SOUR" { continue }
    title = record.first("TITL") else continue
    if titles.weakest_in(title.text(), kinds) is some(kind) { by_record[at] = kind }
  }

  Sources { file, kinds, by_record }
}

// The evidence that's cited under an event. If that has no link to support, there's none.
pub fn Sources.under(self, event: Item, has_link: Bool, edit unused: Unused) -> List<Evidence> {
  var evidence = List<Evidence>()
  for citation in event.items {
    if citation.tag != "SOUR" { continue }
    found = @evidence(citation, edit unused) else continue
    if has_link { evidence.push(found) } else { unused.add(citation) }
  }

  evidence
}

fn Sources.evidence(self, citation: Item, edit unused: Unused) -> Evidence? {
  if citation.pointer() is none {
    return @titled(citation, citation, titles.weakest_in(citation.text(), @kinds), edit unused)
  }

  source = try @file.follow(citation, "SOUR", edit unused)
  title = @file.records[source].first("TITL") else {
    unused.add(citation)
    return none
  }

  @titled(citation, title, @by_record.get(source), edit unused)
}

fn Sources.titled(
  self,
  citation: Item,
  title: Item,
  kind: Size?,
  edit unused: Unused,
) -> Evidence? {
  at = kind else {
    unused.add(title)
    return none
  }

  page = citation.first("PAGE")?.text() else ""
  source = if page == "" { title.text() } else { "{title.text()}, {page}" }
  Evidence { kind: @kinds[at].name, source }
}
