// Records that the genealogist has found, which she adds to an applicant's tree.
import unicode
import ./society { Society }
import ./tree { Bond, Evidence, Link, Role, Tree }

data Record { link: LinkName, evidence: Evidence }

// A link, by its people's ids. `is_adoption` is whether the record says "adoptive".
type LinkName =
  | parentage(parent: Text, role: Role, is_adoption: Bool, child: Text)
  | marriage(Text, Text)

// `record` is just as it was given.
pub data Refusal { record: Text, reason: Reason }

pub type Reason =
  | wrong_form
  | unknown_person(Text)
  | unknown_kind(Text)
  | not_by_birth
  | several_marriages
  | divorced

pub Refusal is Shown {
  fn text(self) -> Text {
    why: Text = match @reason {
      :wrong_form => "it must be \"ID as father of ID\", \"ID as mother of ID\", \"ID as adoptive father of ID\", \"ID as adoptive mother of ID\" or \"marriage of ID and ID\", then a colon and a kind of evidence"
      :unknown_person(id) => "nobody has the id \"{id}\""
      :unknown_kind(kind) => "\"{kind}\" isn't one of the society's kinds of evidence"
      :not_by_birth => "the tree marks that parent as step, foster, adoptive or the like, so a birth link has to be entered there"
      :several_marriages => "the couple have marriages that differ in date or divorce, so enter it in the tree, under the one that it's for"
      :divorced => "the tree has those two in a family with a divorce, so their marriage has to be entered there"
    }

    "can't use the record \"{@record}\": {why}"
  }
}

pub fn add(society: Society, take family: Tree, records: [Text]) -> Tree fails Refusal {
  claim if records.is_empty() { succeeds and result == old family }

  // No record is dropped: unless one is refused, each is kept with its own evidence, in order.
  claim if succeeds {
    result.differs_only_in_links(old family)
      and result.added.size == (old family).added.size + records.size
      and every at, record in records {
        parse(society, record) returns parsed
          and result.added[(old family).added.size + at].evidence == parsed.evidence
      }
  }

  for record in records {
    add_one(society, edit family, record) catch reason { fail Refusal { record, reason } }
  }

  family
}

fn add_one(society: Society, edit family: Tree, written: Str) fails Reason {
  claim if succeeds {
    family.is_amendment(old family)
      and parse(society, written) returns record
      and family.added.last() is some(added)
      and added.evidence == record.evidence
      and is_named(family, family.links[added.link], record.link)
  }

  // A record never gives an adoptive, step or foster parent a birth link, nor a divorced couple a
  // marriage that still stands.
  claim if succeeds and family.added.last() is some(added) and added.made_link {
    parse(society, written) returns Record { link: :parentage(_, _, true, _), .. }
      or not overrules(family.links[added.link], old family)
  }

  Record { link, evidence } = parse(society, written)
  match link {
    :parentage(parent, role, is_adoption, child) => add_parentage(
      edit family,
      person(family, parent),
      role,
      is_adoption,
      person(family, child),
      evidence,
    )
    :marriage(one, other) =>
      add_marriage(edit family, person(family, one), person(family, other), evidence)
  }
}

spec fn is_named(family: Tree, link: Link, name: LinkName) -> Bool {
  to = family.people.get(link.to) else return false
  from = family.people.get(link.from) else return false
  ids = (to.id, from.id)
  match name {
    :parentage(parent, role, is_adoption, child) => ids == (parent, child)
      and link.bond is :parentage(own_role, is_adoptive)
      and own_role == role
      and if is_adoption { is_adoptive }
    :marriage(one, other) =>
      not link.is_parentage() and (ids == (one, other) or ids == (other, one))
  }
}

// Whether a new link would get round what the tree already says of its two people.
spec fn overrules(new: Link, family: Tree) -> Bool {
  from = family.people.get(new.from) else return false
  to = family.people.get(new.to) else return false
  if new.is_parentage() {
    any link in family.links {
      (link.from, link.to) == (new.from, new.to) and link.bond is :parentage(_, true)
    }
      or any marked in family.unlinked.parents {
        marked.children.has(from.id) and marked.parents.has(to.id)
      }
  } else {
    any link in family.links {
      not link.is_parentage()
        and ((link.from, link.to) == (new.from, new.to)
          or (link.to, link.from) == (new.from, new.to))
    }
      or any partners in family.unlinked.divorced {
        new.from != new.to and partners.has(from.id) and partners.has(to.id)
      }
  }
}

fn person(family: Tree, id: Str) -> Size fails Reason {
  family.people.find_where(each => each.id == id) else fail Reason.unknown_person(id)
}

fn add_parentage(
  edit family: Tree,
  parent: Size,
  role: Role,
  is_adoption: Bool,
  child: Size,
  evidence: Evidence,
) fails Reason {
  bond = Bond.parentage(role, is_adoption)
  if find_link(family, child, parent, bond) is some(at) { return family.add_record(at, evidence) }

  // A new birth link mustn't let an adoption or a fostering pass for a birth. So a record that
  // doesn't say "adoptive" joins the adoptive link if there's one, and may otherwise be refused.
  if not is_adoption {
    adoptive = find_link(family, child, parent, :parentage(role, true))
    if adoptive is some(at) { return family.add_record(at, evidence) }
    if is_other_parent(family, parent, child) { fail Reason.not_by_birth }
  }

  family.add_link(child, parent, bond, evidence)
}

fn find_link(family: Tree, from: Size, to: Size, bond: Bond) -> Size? {
  family.links.find_where(link => link.from == from and link.to == to and link.bond == bond)
}

// Whether the tree has them, in either role, as a parent who isn't one by birth.
fn is_other_parent(family: Tree, parent: Size, child: Size) -> Bool {
  family.unlinked.parents.any(
    marked => marked.children.has(family.people[child].id)
      and marked.parents.has(family.people[parent].id)
  )
    or family.links.any(
      link => link.from == child and link.to == parent and link.bond is :parentage(_, true)
    )
}

// A record gives no date or divorce. So it's refused if it could be for either of two marriages
// that differ in those, or if a new marriage would get round the couple's divorce.
fn add_marriage(edit family: Tree, one: Size, other: Size, evidence: Evidence) fails Reason {
  at = family.links.find_where(link => marries(link, one, other)) else {
    if share_a_divorce(family, one, other) { fail Reason.divorced }
    return family.add_link(one, other, :marriage(none, false), evidence)
  }

  if family.links.any(link => marries(link, one, other) and link.bond != family.links[at].bond) {
    fail Reason.several_marriages
  }

  family.add_record(at, evidence)
}

fn share_a_divorce(family: Tree, one: Size, other: Size) -> Bool {
  one != other
    and family.unlinked.divorced.any(
      partners => partners.has(family.people[one].id) and partners.has(family.people[other].id)
    )
}

fn marries(link: Link, one: Size, other: Size) -> Bool {
  link.other_than(one) == other and not link.is_parentage()
}

// Reads a record such as "I4 as father of I3: parish register: Luss baptisms, 1894".
fn parse(society: Society, written: Str) -> Record fails Reason {
  (name, some(rest)) = written.cut(':') else fail Reason.wrong_form
  link = parse_link(unicode.trim(name)) else fail Reason.wrong_form
  Record { link, evidence: parse_evidence(society, rest) }
}

// A kind may have colons of its own, so the longest that fits is taken. If none does, the refusal
// quotes up to the first colon.
fn parse_evidence(society: Society, written: Str) -> Evidence fails Reason {
  (_, text) = unicode.split_prefix_where(written, c => c.is_space())
  society.evidence
      .filter_map((kind, _) => as_kind(kind, text))
      .max_by(evidence => evidence.kind.size)
    else fail Reason.unknown_kind(unicode.trim(text.cut(':').0))
}

// Reads the kind, which has to be followed by a colon and any source, or else by nothing.
fn as_kind(kind: Str, written: Str) -> Evidence? {
  (gap, rest) = (try written.strip_prefix(kind)).cut(':')
  if not unicode.trim(gap).is_empty() { return none }
  source = unicode.trim(rest else "")
  Evidence { kind, source: if source.is_empty() { none } else { source } }
}

fn parse_link(written: Str) -> LinkName? {
  for (sort, is_adoption) in [("", false), ("adoptive ", true)] {
    for role in Role.all {
      (parent, some(child)) = written.cut_text(" as {sort}{role.name} of ") else continue
      return :parentage(unicode.trim(parent), role, is_adoption, unicode.trim(child))
    }
  }

  couple = try written.strip_prefix("marriage of ")
  (one, some(other)) = couple.cut_text(" and ") else return none
  :marriage(unicode.trim(one), unicode.trim(other))
}
