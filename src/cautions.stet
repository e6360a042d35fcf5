// Things in a tree that the genealogist should look at, though they set nothing aside.
import unicode
import ./contradictions
import ./screening { Screening }
import ./society { Society }
import ./tree { Role, Tree }

// The numbers are positions in the tree's links or people, or in the society's register.
pub type Caution =
  | unknown_evidence(link: Size, kind: Text)
  | rival_parents(link: Size, other: Size)
  | father_and_mother(link: Size, other: Size)
  | entered_twice(link: Size, other: Size)
  | namesake(person: Size, entry: Size)
  | contradiction(links: List<Size>)
  | current_marriages(person: Size, links: List<Size>)

pub fn find(society: Society, tree: Tree, screening: Screening) -> List<Caution> {
  var cautions = unknown_evidence(society, tree)
    + parent_conflicts(tree, screening)
    + links_entered_twice(tree)
    + namesakes(society, tree)
  if contradictions.find(tree, screening, society.date_limits) is some(links) {
    cautions.push(:contradiction(links))
  }

  cautions + current_marriages(tree, screening)
}

fn unknown_evidence(society: Society, tree: Tree) -> List<Caution> {
  var cautions = List<Caution>()
  for at, link in tree.links {
    for item in link.evidence {
      if not society.evidence.has(item.kind) { cautions.push(:unknown_evidence(at, item.kind)) }
    }
  }

  cautions
}

// Compares each usable parentage with the first for the same child, and the first for that parent.
fn parent_conflicts(tree: Tree, screening: Screening) -> List<Caution> {
  var cautions = List<Caution>()
  var by_child = Map<(Size, Role), Size>(), by_parent = Map<Size, (Role, Size)>()
  for at, link in tree.links {
    :parentage(role, is_adoption) = link.bond else continue
    if screening.faults[at] is not none { continue }

    (first_role, first_link) = by_parent.get_or_insert(link.to, (role, at))
    if first_role != role { cautions.push(:father_and_mother(at, first_link)) }
    if is_adoption { continue }

    rival = by_child.get_or_insert((link.from, role), at)
    if tree.links[rival].to != link.to { cautions.push(:rival_parents(at, rival)) }
  }

  cautions
}

// Compares each link with the first of its kind between the same people, on adoption or divorce.
fn links_entered_twice(tree: Tree) -> List<Caution> {
  var cautions = List<Caution>()
  var parentages = Map<(Size, Size), (Bool, Size)>(), marriages = Map<(Size, Size), (Bool, Size)>()
  for at, link in tree.links {
    match link.bond {
      :parentage(_, is_adoption) => {
        (was_adoption, first) = parentages.get_or_insert((link.from, link.to), (is_adoption, at))
        if was_adoption != is_adoption { cautions.push(:entered_twice(at, first)) }
      }
      :marriage(_, is_divorced) => {
        couple = (min(link.from, link.to), max(link.from, link.to))
        (was_divorced, first) = marriages.get_or_insert(couple, (is_divorced, at))
        if was_divorced != is_divorced { cautions.push(:entered_twice(at, first)) }
      }
    }
  }

  cautions
}

// People who have an approved ancestor's name, where the tree doesn't say who that ancestor is.
// Where several in the register share the name, the first is given.
fn namesakes(society: Society, tree: Tree) -> List<Caution> {
  claimed = Set.of(tree.people.filter_map(person => person.approved_as))
  var entries = Map<Text, Size>()
  for at, ancestor in society.approved_ancestors {
    if not claimed.has(ancestor.id) {
      _ = entries.get_or_insert(unicode.name_key(ancestor.name), at)
    }
  }

  var cautions = List<Caution>()
  for at, person in tree.people {
    if person.approved_as is not none { continue }
    same_name = entries.get(unicode.name_key(person.name)) else continue
    cautions.push(:namesake(at, same_name))
  }

  cautions
}

type CurrentMarriage { link: Size, spouse: Size }

// The applicant and their current spouses, where they're still married to more than one person.
fn current_marriages(tree: Tree, screening: Screening) -> List<Caution> {
  var marriages = Map<Size, List<CurrentMarriage>>()
  for at, link in tree.links {
    if screening.faults[at] is not none { continue }
    for person in [link.from, link.to] {
      spouse = screening.current_spouse(person, link) else continue
      marriages.get_or_insert(person, []).push(CurrentMarriage { link: at, spouse })
    }
  }

  applicants = marriages.get(tree.applicant) else return []
  var people = (applicants.map(marriage => marriage.spouse) + [tree.applicant]).sorted()
  people.dedup()

  var cautions = List<Caution>()
  for person in people {
    own = marriages.get(person) else continue
    if own.any(marriage => marriage.spouse != own[0].spouse) {
      cautions.push(:current_marriages(person, own.map(marriage => marriage.link)))
    }
  }

  cautions
}
