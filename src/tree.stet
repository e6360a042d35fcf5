// An applicant's family tree. People are told apart by their ids, and never by their names.
import json { Json }
import time
import ./dates { Date, Span }

// A tree as it's sent in.
pub data Submission {
  applicant: Text,
  applied: time.Date,
  people: List<Person>,
  parentages: List<Parentage> = [],
  marriages: List<Marriage> = [],
}

pub Submission is Json

pub data Person {
  id: Text,
  name: Text,
  surname: Text = "",  // at birth
  born: Date? = none,
  died: Date? = none,
  approved_as: Text? = none,  // an id in the society's register of approved ancestors
}

pub data Parentage {
  child: Text,
  parent: Text,
  role: Role,
  adopted: Bool = false,
  evidence: List<Evidence> = [],
}

pub data Marriage {
  spouses: (Text, Text),
  date: Date? = none,
  divorced: Bool = false,
  evidence: List<Evidence> = [],
}

pub type Role = father | mother
pub data Evidence { kind: Text, source: Text? = none }

// A parentage leads from the child to the parent. A marriage's spouses are in no special order.
// `from` and `to` are positions in the tree's people.
pub data Link { from: Size, to: Size, bond: Bond, evidence: List<Evidence> }
pub type Bond = parentage(role: Role, is_adoption: Bool) | marriage(date: Date?, is_divorced: Bool)

pub fn Link.is_parentage(self) -> Bool { @bond is :parentage(_, _) }

// Who is at the other end of the link from `person`, or none if they aren't at either.
pub fn Link.other_than(self, person: Size) -> Size? {
  if @from == person { @to } else if @to == person { @from } else { none }
}

// A record that didn't come from the applicant. `link` is a position in the tree's links.
pub data AddedRecord { link: Size, evidence: Evidence, made_link: Bool }

// What a GEDCOM file says of people whom it doesn't link, by their ids. It's only for refusing an
// added record that would overrule it. Each list in `divorced` has the HUSBs and WIFEs of a family
// with a divorce.
pub data Unlinked { parents: List<UnlinkedParents> = [], divorced: List<List<Text>> = [] }

// Each of the parents is marked as a step, foster or adoptive one of each child, or the like.
pub data UnlinkedParents { parents: List<Text>, children: List<Text> }

// A submission whose ids have been looked up. Its links are the parentages and then the marriages.
pub type Tree {
  pub readonly applicant: Size,
  pub readonly applied: time.Date,
  pub readonly people: List<Person>,
  pub readonly links: List<Link>,
  pub readonly added: List<AddedRecord> = [],  // in the order given
  pub readonly unlinked: Unlinked = Unlinked {},
}
  claim @applicant < @people.size
  claim every link in @links { link.from < @people.size and link.to < @people.size }

pub fn Tree.with_unlinked(take self, take unlinked: Unlinked) -> Tree { Tree { ..self, unlinked } }

// Adds a record to a link's evidence, after what's there.
pub fn Tree.add_record(edit self, link: Size, evidence: Evidence) {
  claim @is_amendment(old self)
    and @added.last() == AddedRecord { link, evidence, made_link: false }

  @links[link].evidence.push(evidence)
  @added.push(AddedRecord { link, evidence, made_link: false })
}

// Adds a link that rests on this one record, after the other parentages or marriages.
pub fn Tree.add_link(edit self, from: Size, to: Size, bond: Bond, evidence: Evidence) {
  require from < @people.size, to < @people.size
  claim @is_amendment(old self)
    and @added.last() is some(record)
    and record.made_link
    and record.evidence == evidence
    and @links[record.link] == Link { from, to, bond, evidence: [evidence] }

  link = Link { from, to, bond, evidence: [evidence] }
  at = if link.is_parentage() { @links.count(other => other.is_parentage()) } else { @links.size }
  @links.insert(at, link)
  for edit record in @added {
    if record.link >= at { record.link += 1 }
  }

  @added.push(AddedRecord { link: at, evidence, made_link: true })
}

// Whether this is `before` with one more added record, and no other change: a link gains just that
// evidence, or is made with no other.
pub spec fn Tree.is_amendment(self, before: Tree) -> Bool {
  record = @added.last() else return false
  link = @links.get(record.link) else return false
  @differs_only_in_links(before)
    and @added.size == before.added.size + 1
    and every i, earlier in before.added {
      @added[i].evidence == earlier.evidence
        and @added[i].made_link == earlier.made_link
        and @added[i].link
          == earlier.link + if record.made_link and earlier.link >= record.link { 1 } else { 0 }
    }
    and if record.made_link {
      @links.size == before.links.size + 1
        and link.evidence == [record.evidence]
        and every at, was in before.links {
          @links[if at < record.link { at } else { at + 1 }] == was
        }
    } else {
      @links.size == before.links.size and every at, was in before.links {
        if at == record.link {
          (link.from, link.to, link.bond) == (was.from, was.to, was.bond)
            and link.evidence == was.evidence + [record.evidence]
        } else {
          @links[at] == was
        }
      }
    }
}

// Whether only the links differ, and the list of the records that were added to them.
pub spec fn Tree.differs_only_in_links(self, other: Tree) -> Bool {
  @people == other.people
    and @applicant == other.applicant
    and @applied == other.applied
    and @unlinked == other.unlinked
}

// The days that a date in the tree allows, up to the application.
pub fn Tree.days_of(self, date: Date?, about_years: u8) -> Span {
  dates.span_of(date, about_years).overlap(Span { last: dates.day_of(@applied) })
}

// From whom a line follows the link: the child, or for a marriage, the applicant.
pub fn Tree.near_end(self, link: Link) -> Size {
  if link.is_parentage() { link.from } else { @applicant }
}

// The earlier name of `near_end`, which is kept for the library's callers.
pub fn Tree.source(self, link: Link) -> Size { @near_end(link) }

// Whom a line from the applicant reaches by the link: the parent, or the applicant's own spouse.
pub fn Tree.destination(self, link: Link) -> Size? {
  claim match link.bond {
    :parentage(_, _) => result == link.to
    :marriage(_, _) => match result {
      some(spouse) =>
        (link.from, link.to) == (@applicant, spouse) or (link.from, link.to) == (spouse, @applicant)
      none => link.from != @applicant and link.to != @applicant
    }
  }

  if link.is_parentage() { link.to } else { link.other_than(@applicant) }
}

// Faults that leave it unclear who is meant.
pub type Mistake = repeated_person(Text) | unknown_person(Text) | repeated_approval(Text)

pub Mistake is Shown {
  fn text(self) -> Text {
    match self {
      :repeated_person(id) => "two people have the id \"{id}\""
      :unknown_person(id) => "nobody has the id \"{id}\""
      :repeated_approval(id) => "two people are both said to be the approved ancestor \"{id}\""
    }
  }
}

// An unknown field is refused, since a misspelled "adopted" would otherwise pass for a birth.
pub fn read(source: [u8]) -> Tree { Tree.of(json.decode_strict<Submission>(source)) }

pub fn Tree.of(submission: Submission) -> Tree fails Mistake {
  // Everyone who was sent in stays a separate person, whatever they're called.
  claim if succeeds { result.people == submission.people }

  // Each link joins the people whose ids it gave.
  claim if succeeds {
    result.links.size == submission.parentages.size + submission.marriages.size
      and has_id(submission.people, result.applicant, submission.applicant)
      and every at, parentage in submission.parentages {
        has_id(submission.people, result.links[at].from, parentage.child)
          and has_id(submission.people, result.links[at].to, parentage.parent)
      }
      and every at, marriage in submission.marriages {
        has_id(
          submission.people,
          result.links[submission.parentages.size + at].from,
          marriage.spouses.0,
        )
          and has_id(
            submission.people,
            result.links[submission.parentages.size + at].to,
            marriage.spouses.1,
          )
      }
  }

  // No link gains or loses an adoption, a divorce, a date or a record, or changes its role.
  claim if succeeds {
    result.applied == submission.applied
      and every at, parentage in submission.parentages {
        result.links[at].is_as_parentage(parentage)
      }
      and every at, marriage in submission.marriages {
        result.links[submission.parentages.size + at].is_as_marriage(marriage)
      }
  }

  positions = positions_by_id(submission.people)
  refuse_repeated_approvals(submission.people)

  var links = List<Link>()
  for parentage in submission.parentages {
    links.push(Link {
      from: position_of(positions, parentage.child),
      to: position_of(positions, parentage.parent),
      bond: :parentage(parentage.role, parentage.adopted),
      evidence: parentage.evidence,
    })
  }

  for marriage in submission.marriages {
    links.push(Link {
      from: position_of(positions, marriage.spouses.0),
      to: position_of(positions, marriage.spouses.1),
      bond: :marriage(marriage.date, marriage.divorced),
      evidence: marriage.evidence,
    })
  }

  applicant = position_of(positions, submission.applicant)
  Tree { applicant, applied: submission.applied, people: submission.people, links }
}

pub spec fn Link.is_as_parentage(self, parentage: Parentage) -> Bool {
  @bond == :parentage(parentage.role, parentage.adopted) and @evidence == parentage.evidence
}

pub spec fn Link.is_as_marriage(self, marriage: Marriage) -> Bool {
  @bond == :marriage(marriage.date, marriage.divorced) and @evidence == marriage.evidence
}

pub spec fn has_id(people: [Person], position: Int, id: Text) -> Bool {
  0 <= position < people.size and people[position].id == id
}

fn positions_by_id(people: [Person]) -> Map<Text, Size> {
  claim if succeeds {
    every id, position in result { has_id(people, position, id) }
  }

  var positions = Map<Text, Size>()
  for position, person in people {
    if positions.has(person.id) { fail Mistake.repeated_person(person.id) }
    positions[person.id] = position
  }

  positions
}

fn position_of(positions: Map<Text, Size>, id: Str) -> Size {
  positions.get(id) else fail Mistake.unknown_person(id)
}

// One ancestor entered twice could be their own descendant without a loop to show it.
fn refuse_repeated_approvals(people: [Person]) {
  var ids = Set<Text>()
  for person in people {
    if person.approved_as is some(id) and not ids.add(id) { fail Mistake.repeated_approval(id) }
  }
}
