// Records that the genealogist has found, which she adds to an applicant's tree.
import unicode
import ./tree { Evidence, Role }

data Record { link: LinkName, evidence: Evidence }

// A link, by its people's ids.
type LinkName = parentage(parent: Text, role: Role, child: Text) | marriage(Text, Text)

// Reads a record such as "I4 as father of I3: parish register: Luss baptisms, 1894".
fn parse(written: Str) -> Record? {
  (link, some(rest)) = written.cut(':') else return none
  (kind, after_kind) = rest.cut(':')
  source = unicode.trim(after_kind else "")
  Record {
    link: try parse_link(unicode.trim(link)),
    evidence: Evidence {
      kind: unicode.trim(kind),
      source: if source.is_empty() { none } else { source },
    },
  }
}

fn parse_link(written: Str) -> LinkName? {
  for role in Role.all {
    (parent, some(child)) = written.cut_text(" as {role.name} of ") else continue
    return :parentage(unicode.trim(parent), role, unicode.trim(child))
  }

  couple = try written.strip_prefix("marriage of ")
  (one, some(other)) = couple.cut_text(" and ") else return none
  :marriage(unicode.trim(one), unicode.trim(other))
}
