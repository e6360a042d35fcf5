// Which lives and relationships the dates allow. One is impossible only if no choice of days
// within the spans would fit it.
import ./dates { Span, month, year }
import ./tree { Role }

// All in years. The defaults are meant to rule out only what can't happen.
pub data Limits {
  about_years: u8 = 5,
  youngest_parent: u8 = 12,
  oldest_mother: u8 = 60,
  oldest_father: u8 = 100,
  youngest_spouse: u8 = 12,
  longest_life: u8 = 120,
}
  where youngest_parent <= min(oldest_mother, oldest_father),
    "youngest_parent is above an oldest age",
    max(youngest_parent, youngest_spouse) <= longest_life, "a youngest age is above longest_life"

// How long after his death a father's child can be born.
const pregnancy = 10 * month

// When someone may have been born, and the last day on which they may have been alive.
pub data Life { birth: Span, last_day: Int }

pub table LifeConflict | explanation: Str {
  after_application    | "a date is after the application"
  applicant_dead       | "the applicant had died before applying"
  died_before_birth    | "the death is before the birth"
  lived_too_long       | "nobody lives that long"
}

pub table LinkConflict | explanation: Str {
  parent_dead          | "the parent had died before the child could be born"
  parent_too_young     | "the parent was too young, or not yet born"
  parent_too_old       | "the parent was too old"
  no_day_to_marry      | "on no day that the dates allow were both alive and old enough to marry"
}

// Someone is `age` years old from that birthday until the day before the next.
fn first_day_at(age: u8) -> Int { Int(age) * year }
fn last_day_at(age: u8) -> Int { (Int(age) + 1) * year - 1 }

fn after_death(role: Role, is_adoption: Bool) -> Int {
  if role == :father and not is_adoption { pregnancy } else { 0 }
}

// The last day on which a child of such a parent may have been born.
pub fn Life.last_child(self, role: Role, is_adoption: Bool) -> Int {
  @last_day + after_death(role, is_adoption)
}

pub fn Life.could_outlive(self, day: Int, limits: Limits) -> Bool {
  claim result == (@last_day_from(@birth.last, limits) > day)

  day < @last_day and limits.first_birth_to_outlive(day) <= @birth.last
}

pub fn Limits.first_birth_to_outlive(self, day: Int) -> Int { day + 1 - last_day_at(@longest_life) }

// How many days after such a parent's birth the child's may be.
pub fn Limits.parent_ages(self, role: Role, is_adoption: Bool) -> Span {
  ages = Span { first: 1, last: last_day_at(@longest_life) + after_death(role, is_adoption) }
  if is_adoption { return ages }

  oldest = if role == :father { @oldest_father } else { @oldest_mother }
  ages.overlap(Span { first: first_day_at(@youngest_parent), last: last_day_at(oldest) })
}

// How many days after someone's birth they may marry.
pub fn Limits.spouse_ages(self) -> Span {
  Span { first: first_day_at(@youngest_spouse), last: last_day_at(@longest_life) }
}

// The end of the longest life that begins on `birth`.
pub spec fn Life.last_day_from(self, birth: Int, limits: Limits) -> Int {
  min(@last_day, birth + (limits.longest_life + 1) * year - 1)
}

// Whether someone could be born on `birth` and die on `death`, whatever their records say.
pub spec fn could_live(
  birth: Int,
  death: Int,
  is_applicant: Bool,
  applied: Int,
  limits: Limits,
) -> Bool {
  dates.is_day(birth)
    and dates.is_day(death)
    and birth <= applied
    and birth <= death
    and (death - birth) / year <= limits.longest_life
    and if is_applicant { applied <= death }
}

// `died` is none if no death is recorded.
pub fn life(born: Span, died: Span?, is_applicant: Bool, applied: Int, limits: Limits) -> Life {
  proved require dates.is_day(applied)

  spec deaths = if died is some(span) {
    Span { ..span, last: min(span.last, applied) }
  } else {
    Span {}
  }

  // No life that would fit is ever ruled out.
  claim every birth in born.first..=born.last {
    every death in deaths.first..=deaths.last {
      if could_live(birth, death, is_applicant, applied, limits) {
        succeeds and result.birth.has(birth) and death <= result.last_day
      }
    }
  }

  // Each birthday that's allowed begins a life that fits.
  claim if succeeds {
    not result.birth.is_empty() and every birth in result.birth.first..=result.birth.last {
      born.has(birth)
        and deaths.has(result.last_day_from(birth, limits))
        and could_live(birth, result.last_day_from(birth, limits), is_applicant, applied, limits)
    }
  }

  until_applied = Span { last: applied }
  birth = born.overlap(until_applied)
  var death = if died is some(span) { span.overlap(until_applied) } else { Span {} }
  if birth.is_empty() or death.is_empty() { fail LifeConflict.after_application }

  if is_applicant { death = death.overlap(Span { first: applied }) }
  if death.is_empty() { fail LifeConflict.applicant_dead }
  if death.last < birth.first { fail LifeConflict.died_before_birth }

  earliest_birth = death.first - last_day_at(limits.longest_life)
  if birth.last < earliest_birth { fail LifeConflict.lived_too_long }

  Life {
    birth: birth.overlap(Span { first: earliest_birth, last: death.last }),
    last_day: death.last,
  }
}

// Whether someone born on `born`, who lived no later than `last_day`, could be this parent of a
// child born on `child_born`.
pub spec fn could_be_parent(
  born: Int,
  last_day: Int,
  child_born: Int,
  role: Role,
  is_adoption: Bool,
  limits: Limits,
) -> Bool {
  age = (child_born - born) / year
  needed_until = if role == :father and not is_adoption {
    child_born - 10 * month
  } else {
    child_born
  }

  oldest = if role == :father { limits.oldest_father } else { limits.oldest_mother }
  born < child_born
    and needed_until <= last_day
    and (needed_until - born) / year <= limits.longest_life
    and (is_adoption or limits.youngest_parent <= age <= oldest)
}

// Narrows a parent's birth to the days that fit a child who was born within `child_birth`.
pub fn parent_birth(
  child_birth: Span,
  parent: Life,
  role: Role,
  is_adoption: Bool,
  limits: Limits,
) -> Span {
  require not child_birth.is_empty(), not parent.birth.is_empty()

  // No pair of birthdays that would fit is ever ruled out.
  claim every born in parent.birth.first..=parent.birth.last {
    every child_born in child_birth.first..=child_birth.last {
      if could_be_parent(born, parent.last_day, child_born, role, is_adoption, limits) {
        succeeds and result.has(born)
      }
    }
  }

  // A parentage is only allowed if some pair fits.
  claim if succeeds {
    not result.is_empty() and every born in result.first..=result.last {
      parent.birth.has(born) and any child_born in child_birth.first..=child_birth.last {
        could_be_parent(born, parent.last_day, child_born, role, is_adoption, limits)
      }
    }
  }

  child = Span { ..child_birth, last: min(child_birth.last, parent.last_child(role, is_adoption)) }
  if child.is_empty() { fail LinkConflict.parent_dead }

  ages = limits.parent_ages(role, is_adoption)
  birth = Span { first: child.first - ages.last, last: child.last - ages.first }
  if birth.last < parent.birth.first { fail LinkConflict.parent_too_young }
  if birth.first > parent.birth.last { fail LinkConflict.parent_too_old }

  prove every born in birth.first..=birth.last {
    could_be_parent(
      born,
      parent.last_day,
      max(child.first, born + ages.first),
      role,
      is_adoption,
      limits,
    )
  }

  birth.overlap(parent.birth)
}

// Limits on a parent's birth, from those on the child's. Each end comes from the same end, even if
// the two have crossed.
pub fn limits_on_parent(
  child: Span,
  parent: Life,
  role: Role,
  is_adoption: Bool,
  limits: Limits,
) -> Span {
  ages = limits.parent_ages(role, is_adoption)
  Span {
    first: child.first - ages.last,
    last: min(child.last, parent.last_child(role, is_adoption)) - ages.first,
  }
}

// The same, the other way.
pub fn limits_on_child(parent: Life, role: Role, is_adoption: Bool, limits: Limits) -> Span {
  claim every born in parent.birth.first..=parent.birth.last {
    every child_born: Int {
      if could_be_parent(born, parent.last_day, child_born, role, is_adoption, limits) {
        result.has(child_born)
      }
    }
  }

  ages = limits.parent_ages(role, is_adoption)
  Span {
    first: parent.birth.first + ages.first,
    last: min(parent.birth.last + ages.last, parent.last_child(role, is_adoption)),
  }
}

// Whether someone born on `born`, who lived no later than `last_day`, could marry on `day`.
pub spec fn could_marry(born: Int, last_day: Int, day: Int, limits: Limits) -> Bool {
  born <= day <= last_day and limits.youngest_spouse <= (day - born) / year <= limits.longest_life
}

pub spec fn Life.could_marry_on(self, day: Int, limits: Limits) -> Bool {
  any born in @birth.first..=@birth.last { could_marry(born, @last_day, day, limits) }
}

// Narrows a marriage's date to the days on which both spouses could have married.
pub fn wedding(date: Span, one: Life, other: Life, limits: Limits) -> Span {
  require not one.birth.is_empty(), not other.birth.is_empty()
  claim if succeeds { not result.is_empty() }
  claim every day: Int {
    (succeeds and result.has(day))
      == (date.has(day) and one.could_marry_on(day, limits) and other.could_marry_on(day, limits))
  }

  days = date.overlap(one.marriageable(limits)).overlap(other.marriageable(limits))
  if days.is_empty() { fail LinkConflict.no_day_to_marry }
  days
}

fn Life.marriageable(self, limits: Limits) -> Span {
  require not @birth.is_empty()
  claim every day: Int { result.has(day) == @could_marry_on(day, limits) }

  ages = limits.spouse_ages()
  prove every day in @birth.first + ages.first..=min(@last_day, @birth.last + ages.last) {
    could_marry(max(@birth.first, day - ages.last), @last_day, day, limits)
  }

  Span { first: @birth.first + ages.first, last: min(@last_day, @birth.last + ages.last) }
}

// Narrows a spouse's birth to the days that fit a marriage within `days`, which `wedding` gave.
pub fn spouse_birth(days: Span, spouse: Life, limits: Limits) -> Span {
  claim if not days.is_empty() and days.last <= spouse.last_day {
    every born: Int {
      result.has(born)
        == (spouse.birth.has(born)
          and any day in days.first..=days.last { could_marry(born, spouse.last_day, day, limits) })
    }
  }

  ages = limits.spouse_ages()
  prove if not days.is_empty() and days.last <= spouse.last_day {
    every born in days.first - ages.last..=days.last - ages.first {
      could_marry(born, spouse.last_day, max(days.first, born + ages.first), limits)
    }
  }

  spouse.birth.overlap(Span { first: days.first - ages.last, last: days.last - ages.first })
}
