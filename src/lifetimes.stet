// Judges each person by their own dates, and by the register's if they're said to be in it.
part proofs/lifetimes

import ./chronology { Life, LifeConflict }
import ./dates { Span }
import ./society { ApprovedAncestor, Society }
import ./tree { Tree }

// `is_living` says whether they may outlive the day of the application.
pub data Screened { lifetime: Lifetime, approval: Approval, is_living: Bool }
pub type Lifetime = possible(Life) | impossible(LifeConflict)

pub fn Screened.life(self) -> Life? {
  if @lifetime is :possible(life) { life } else { none }
}

// What became of a person's `approved_as`. A number is a position in the register.
pub type Approval = unclaimed | confirmed(Size) | not_in_register | dates_disagree(Size)

pub fn screen_people(society: Society, tree: Tree) -> List<Screened> {
  claim are_exact(result, society, tree)
  claim every at, person in result { person.knows_if_living(society, tree, at) }

  register = positions_by_id(society.approved_ancestors)
  List.filled_by(tree.people.size, at => screen_person(society, register, tree, at))
}

fn positions_by_id(ancestors: [ApprovedAncestor]) -> Map<Text, Size> {
  claim is_index(result, ancestors)

  var positions = Map<Text, Size>()
  for at, ancestor in ancestors { positions[ancestor.id] = at }
  positions
}

fn screen_person(society: Society, register: Map<Text, Size>, tree: Tree, at: Size) -> Screened {
  proved require is_index(register, society.approved_ancestors)
  claim result.is_exact(society, tree, at) and result.knows_if_living(society, tree, at)

  (found, approval) = with_approval(society, register, tree, at)
  is_living = match found {
    :possible(life) => life.could_outlive(dates.day_of(tree.applied), society.date_limits)
    :impossible(_) => tree.people[at].died is none
  }

  Screened { lifetime: found, approval, is_living }
}

// An approved ancestor's dates are those that both the tree and the register allow.
fn with_approval(
  society: Society,
  register: Map<Text, Size>,
  tree: Tree,
  at: Size,
) -> (Lifetime, Approval) {
  own = lifetime(tree, at, none, society.date_limits)
  id = tree.people[at].approved_as else return (own, :unclaimed)
  entry = register.get(id) else return (own, :not_in_register)
  joint = lifetime(tree, at, society.approved_ancestors[entry], society.date_limits)
  if joint is :impossible(_) { (own, :dates_disagree(entry)) } else { (joint, :confirmed(entry)) }
}

fn lifetime(tree: Tree, at: Size, entry: ApprovedAncestor?, limits: chronology.Limits) -> Lifetime {
  claim result.is_exact(tree, at, entry, limits)

  person = tree.people[at]
  born = both_allow(person.born, entry?.born, limits) else Span {}
  died = both_allow(person.died, entry?.died, limits)
  life = chronology.life(
    born,
    died,
    at == tree.applicant,
    dates.day_of(tree.applied),
    limits,
  ) catch conflict {
    return :impossible(conflict)
  }

  :possible(life)
}

fn both_allow(one: dates.Date?, other: dates.Date?, limits: chronology.Limits) -> Span? {
  if one is none and other is none { return none }
  dates.span_of(one, limits.about_years).overlap(dates.span_of(other, limits.about_years))
}

// What's wrong with an entry's dates on the day of this application, whoever it's said to be.
pub fn entry_conflict(
  entry: ApprovedAncestor,
  tree: Tree,
  limits: chronology.Limits,
) -> LifeConflict? {
  born = dates.span_of(entry.born, limits.about_years)
  died = entry.died.map(date => date.span(limits.about_years))
  _ = chronology.life(born, died, false, dates.day_of(tree.applied), limits) catch conflict {
    return conflict
  }

  none
}
