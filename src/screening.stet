// Sets aside the links that can't be true, before any line is looked for. Evidence plays no part
// here, so finding a better record never changes what's set aside.
import graph
import ./chronology { Life, LifeConflict, LinkConflict }
import ./dates { Span }
import ./generations { Clash }
import ./society { ApprovedAncestor, Society }
import ./tree { Link, Person, Tree }

pub data Screening {
  people: List<Screened>,
  faults: List<Fault?>,  // for each link, or none if it can be used
  ranks: List<u32>,      // for each person, lower for a parent than for their child
  births: List<Span?>,   // for each person on the applicant's lines, the days that fit those lines
}

pub data Screened { lifetime: Lifetime, approval: Approval }
pub type Lifetime = possible(Life) | impossible(LifeConflict)

pub fn Screened.life(self) -> Life? {
  if @lifetime is :possible(life) { life } else { none }
}

// What became of a person's `approved_as`. `confirmed` holds a position in the register.
pub type Approval = unclaimed | confirmed(Size) | not_in_register | dates_disagree

pub type Fault =
  | impossible_life(person: Size)
  | conflict(LinkConflict)
  | clash(Clash)
  | own_ancestor
  | own_spouse
  | married_after_application

pub fn screen(society: Society, tree: Tree) -> Screening {
  claim result.people.size == tree.people.size
  claim result.ranks_parents_lower(tree.links)

  // Someone is an approved ancestor only if the tree gives that ancestor's id for them.
  claim every at, person in result.people {
    if person.approval is :confirmed(entry) {
      entry < society.approved_ancestors.size
        and tree.people[at].approved_as == society.approved_ancestors[entry].id
    }
  }

  register = positions_by_id(society.approved_ancestors)
  people = List.filled_by(tree.people.size, at => screen_person(society, register, tree, at))
  var faults = tree.links.map(link => own_fault(link, people, tree, society.date_limits))

  // The dates have had their say, so nothing tells which link of a loop is the wrong one.
  ranks = loop_groups(tree, faults).labels
  for at, link in tree.links {
    if link.is_parentage() and faults[at] is none and ranks[link.to] >= ranks[link.from] {
      faults[at] = :own_ancestor
    }
  }

  lives = people.map(person => person.life())
  is_usable = faults.map(fault => fault is none)
  dating = generations.carry_up(tree, lives, is_usable, ranks, society.date_limits)
  for at, found in dating.clashes {
    if found is some(clash) { faults[at] = :clash(clash) }
  }

  Screening { people, faults, ranks, births: dating.births }
}

pub spec fn Screening.ranks_parents_lower(self, links: [Link]) -> Bool {
  @faults.size == links.size and every at, link in links {
    if link.is_parentage() and @faults[at] is none {
      link.from < @ranks.size and link.to < @ranks.size and @ranks[link.to] < @ranks[link.from]
    }
  }
}

// Whether `chain` lists usable parentages, each of whose parents is the child in the next.
pub spec fn Screening.is_ancestry(self, links: [Link], chain: [Size]) -> Bool {
  every at in chain {
    at < links.size and at < @faults.size and links[at].is_parentage() and @faults[at] is none
  } and every i in 1..chain.size { links[chain[i - 1]].to == links[chain[i]].from }
}

pub proof fn nobody_is_their_own_ancestor(society: Society, tree: Tree, chain: [Size]) {
  require chain.size > 0, screen(society, tree).is_ancestry(tree.links, chain)
  claim tree.links[chain[0]].from != tree.links[chain[chain.size - 1]].to

  ranks = screen(society, tree).ranks
  prove every i in 0..chain.size {
    ranks[tree.links[chain[i]].to] < ranks[tree.links[chain[0]].from]
  }
}

fn positions_by_id(ancestors: [ApprovedAncestor]) -> Map<Text, Size> {
  claim every id, at in result { at < ancestors.size and ancestors[at].id == id }

  var positions = Map<Text, Size>()
  for at, ancestor in ancestors { positions[ancestor.id] = at }
  positions
}

// An approved ancestor's dates are those that both the tree and the register allow.
fn screen_person(society: Society, register: Map<Text, Size>, tree: Tree, at: Size) -> Screened {
  claim if result.approval is :confirmed(entry) {
    tree.people[at].approved_as is some(id) and register.get(id) == entry
  }

  own = lifetime(tree, at, none, society.date_limits)
  id = tree.people[at].approved_as else return Screened { lifetime: own, approval: :unclaimed }
  entry = register.get(id) else return Screened { lifetime: own, approval: :not_in_register }
  joint = lifetime(tree, at, society.approved_ancestors[entry], society.date_limits)
  if joint is :impossible(_) { return Screened { lifetime: own, approval: :dates_disagree } }

  Screened { lifetime: joint, approval: :confirmed(entry) }
}

fn lifetime(tree: Tree, at: Size, entry: ApprovedAncestor?, limits: chronology.Limits) -> Lifetime {
  person = tree.people[at]
  born = both_allow(person.born, entry?.born, limits) else Span {}
  died = both_allow(person.died, entry?.died, limits)
  life = chronology.life(
    born,
    died,
    at == tree.applicant,
    dates.day_of(tree.applied),
    limits,
  ) catch conflict {
    return :impossible(conflict)
  }

  :possible(life)
}

fn both_allow(one: dates.Date?, other: dates.Date?, limits: chronology.Limits) -> Span? {
  if one is none and other is none { return none }
  dates.span_of(one, limits.about_years).overlap(dates.span_of(other, limits.about_years))
}

// What's wrong with a link by itself, given the dates of its two people.
fn own_fault(link: Link, people: [Screened], tree: Tree, limits: chronology.Limits) -> Fault? {
  if link.from == link.to {
    return if link.is_parentage() { :own_ancestor } else { :own_spouse }
  }

  :possible(from) = people[link.from].lifetime else return :impossible_life(link.from)
  :possible(to) = people[link.to].lifetime else return :impossible_life(link.to)

  _ = match link.bond {
    :parentage(role, is_adoption) =>
      chronology.parent_birth(from.birth, to, role, is_adoption, limits)
    :marriage(date, _) => {
      days = tree.days_of(date, limits.about_years)
      if days.is_empty() { return :married_after_application }
      chronology.wedding(days, from, to, limits)
    }
  } catch conflict {
    return :conflict(conflict)
  }

  none
}

// Groups the people who are each other's ancestors. Other ancestors are in lower-numbered groups.
fn loop_groups(tree: Tree, faults: [Fault?]) -> graph.Components {
  var edges = List<(Int, Int)>()
  for at, link in tree.links {
    if link.is_parentage() and faults[at] is none { edges.push((link.from, link.to)) }
  }

  parents =
    graph.Graph.from_edges(tree.people.size, edges) else panic("a tree's links join its own people")
  parents.strongly_connected_components()
}
