// The reasons for setting a link aside, and the check of each link by itself.
part proofs/faults

import ./chronology { Life, LinkConflict }
import ./dates
import ./generations { Clash }
import ./lifetimes { Screened, are_exact }
import ./society { Society }
import ./tree { Link, Tree }

pub type Fault =
  | impossible_life(person: Size)
  | conflict(LinkConflict)
  | clash(Clash)
  | clash_in_loop(Clash)  // the oldest link of a stretch of a loop that no days fit
  | own_ancestor
  | own_spouse
  | married_after_application

// What's wrong with a link by itself, given the dates of its two people.
pub fn own_fault(link: Link, people: [Screened], society: Society, tree: Tree) -> Fault? {
  proved require are_exact(people, society, tree), link.from < people.size, link.to < people.size
  claim (result is none) == is_possible(link, people, society, tree)
  claim if result == :own_ancestor { link.is_parentage() }
  claim not needs_other_links(result, link)

  limits = society.date_limits
  if link.from == link.to {
    return if link.is_parentage() { :own_ancestor } else { :own_spouse }
  }

  :possible(from) = people[link.from].lifetime else return :impossible_life(link.from)
  :possible(to) = people[link.to].lifetime else return :impossible_life(link.to)
  proof lives_decide(link, from, to, people, society, tree)

  _ = match link.bond {
    :parentage(role, is_adoption) =>
      chronology.parent_birth(from.birth, to, role, is_adoption, limits)
    :marriage(date, _) => {
      recorded = tree.days_of(date, limits.about_years)
      if recorded.is_empty() { return :married_after_application }
      days = chronology.wedding(recorded, from, to, limits)
      prove days.has(days.first) and dates.allows(date, limits.about_years, days.first)
      days
    }
  } catch conflict {
    return :conflict(conflict)
  }

  none
}
