// What it means for a person to be judged rightly, for the claims.
part of lifetimes

import ./truth { Days, fits_person }

// Whether a life is called impossible just when no days fit it.
pub spec fn Lifetime.is_exact(
  self,
  tree: Tree,
  person: Size,
  entry: ApprovedAncestor?,
  limits: chronology.Limits,
) -> Bool {
  match self {
    :possible(life) => truth.sums_up(life, tree, person, entry, limits)
    :impossible(_) => every days: Days { not fits_person(tree, person, entry, days, limits) }
  }
}

// The entry in the register whose dates count for this person.
pub spec fn Screened.entry(self, society: Society) -> ApprovedAncestor? {
  :confirmed(at) = @approval else return none
  society.approved_ancestors.get(at)
}

// Whether the lifetime is exact, and an approval is refused only for the reason that's given.
pub spec fn Screened.is_exact(self, society: Society, tree: Tree, person: Size) -> Bool {
  given = tree.people.get(person) else return false
  register = society.approved_ancestors
  @lifetime.is_exact(tree, person, @entry(society), society.date_limits) and match @approval {
    :unclaimed => given.approved_as is none
    :confirmed(at) =>
      at < register.size and given.approved_as == register[at].id and @lifetime is :possible(_)
    :not_in_register => every entry in register { given.approved_as != entry.id }
    :dates_disagree(at) => at < register.size
      and given.approved_as == register[at].id
      and every days: Days {
        not fits_person(tree, person, register[at], days, society.date_limits)
      }
  }
}

pub spec fn Screened.knows_if_living(self, society: Society, tree: Tree, person: Size) -> Bool {
  if @lifetime is :possible(_) {
    @is_living == any days: Days {
      fits_person(tree, person, @entry(society), days, society.date_limits)
        and days.death > dates.day_of(tree.applied)
    }
  }
}

pub spec fn are_exact(people: [Screened], society: Society, tree: Tree) -> Bool {
  people.size == tree.people.size
    and every at, person in people { person.is_exact(society, tree, at) }
}

pub spec fn could_have_lived(
  person: Size,
  days: Days,
  people: [Screened],
  society: Society,
  tree: Tree,
) -> Bool {
  person < people.size
    and fits_person(tree, person, people[person].entry(society), days, society.date_limits)
}

spec fn is_index(positions: Map<Text, Size>, ancestors: [ApprovedAncestor]) -> Bool {
  every id, at in positions { at < ancestors.size and ancestors[at].id == id }
    and every ancestor in ancestors { positions.has(ancestor.id) }
}
