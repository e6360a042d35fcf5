// What the screening of whole lines promises, in terms of the very days of each life. These laws
// are worded from the applicant's and the society's side, and say nothing of how dates are carried
// up.
part whole_lines

import ../dates { day_of }
import ../faults
import ../generations { Clash }
import ../lifetimes
import ../lines { Line }
import ../membership { assess }
import ../pedigree { Pedigree, Step }
import ../screening { Screening, screen }
import ../society { Society }
import ../tree { Tree }
import ./truth { Days, fits_link, longest }

pub spec data Case { society: Society, tree: Tree, screening: Screening }

// Positions in the tree's links, from the applicant outward.
pub spec data Chain { links: List<Size> }

pub spec fn Case.end_of(self, links: [Size]) -> Size {
  last = links.last() else return @tree.applicant
  link = @tree.links.get(last) else return @tree.applicant
  @tree.destination(link) else @tree.applicant
}

// Whether the link carries on from the end of `links`. A marriage can only come first.
pub spec fn Case.follows(self, links: [Size], at: Size) -> Bool {
  link = @tree.links.get(at) else return false
  @tree.near_end(link) == @end_of(links)
    and @tree.destination(link) is not none
    and (link.is_parentage() or links.size == 0)
}

// Whether the links run unbroken from the applicant, and none of them is set aside.
pub spec fn Case.is_line(self, links: [Size]) -> Bool {
  last = links.last() else return true
  before = links[..links.size - 1]
  @is_line(before) and @follows(before, last) and @screening.faults.get(last) is some(none)
}

pub spec fn Case.could_have_lived(self, person: Size, days: Days) -> Bool {
  lifetimes.could_have_lived(person, days, @screening.people, @society, @tree)
}

// Whether the days fit the link, and the dates of the person at each end of it.
pub spec fn Case.fits(self, at: Size, near: Days, far: Days) -> Bool {
  link = @tree.links.get(at) else return false
  person = @tree.destination(link) else return false
  @could_have_lived(@tree.near_end(link), near)
    and @could_have_lived(person, far)
    and fits_link(@tree, link, near, far, @society.date_limits)
}

// The days of each person along a line, from the applicant outward.
pub spec data Story { lives: List<Days> }

pub spec fn Case.fits_story(self, links: [Size], story: Story, end: Days) -> Bool {
  story.lives.size == links.size + 1
    and story.lives[links.size] == end
    and every i, at in links { @fits(at, story.lives[i], story.lives[i + 1]) }
}

// Whether some days fit the whole line, if the last person's are `end`.
pub spec fn Case.could_end_with(self, links: [Size], end: Days) -> Bool {
  any story: Story { @fits_story(links, story, end) }
}

// Some days fit the whole of every usable line, and where two lines meet, one life fits both.
pub proof fn an_ancestor_fits_both_lines(case: Case, one: [Size], other: [Size]) {
  require case.screening == screen(case.society, case.tree)
  require one.size > 0,
    case.is_line(one),
    case.is_line(other),
    case.end_of(one) == case.end_of(other)
  claim any end: Days {
    case.could_end_with(one, end) and case.could_end_with(other, end)
  }

  reaches_its_end(case, one)
  dating = case.screening.dating
  if dating.births[case.end_of(one)] is some(birth)
      and dating.lives[case.end_of(one)] is some(life) {
    // Any birthday that was kept will do for the first line.
    fits_each_birthday(case, one, birth.days.first, life)

    // The same one does for the second.
    fits_each_birthday(case, other, birth.days.first, life)
  }
}

// Nobody is admitted by links whose dates can't all be true. A line without links is left to the
// next law.
pub proof fn a_supported_line_could_be_true(case: Case, class: Size, line: Line) {
  require case.screening == screen(case.society, case.tree), class < case.society.classes.size
  require assess(case.society, case.tree).verdicts[class] == :supported(line)
  claim any end: Days { case.could_end_with(line.steps.map(step => step.link), end) }

  links = line.steps.map(step => step.link)
  route = case.society.classes[class].routes[line.route]
  a_walk_is_a_line(case, Pedigree.of(case.society, case.tree, case.screening), route, line.steps)
  if links.size > 0 {
    an_ancestor_fits_both_lines(case, links, links)
  } else {
    no_links_always_fit(case, links, Days { birth: 0, death: 0 })
  }
}

// Nobody is recommended for a class unless some life fits their own dates.
pub proof fn an_impossible_applicant_gets_no_class(case: Case) {
  require case.screening == screen(case.society, case.tree)
  require assess(case.society, case.tree).recommended is not none
  claim any days: Days { case.could_have_lived(case.tree.applicant, days) }

  assessment = assess(case.society, case.tree)
  family = Pedigree.of(case.society, case.tree, case.screening)
  if assessment.recommended is some(class) and assessment.verdicts[class] is :supported(line) {
    route = case.society.classes[class].routes[line.route]
    a_line_starts_from_a_life(case, family, route, line.steps)
  }
}

// Nobody counts as married to someone who must have died, or as widowed by someone who may be
// alive.
pub proof fn a_spouse_is_dead_just_if_the_dates_say_so(case: Case, step: Step) {
  require case.screening == screen(case.society, case.tree)
  require Pedigree.of(case.society, case.tree, case.screening).steps[case.tree.applicant].has(step)

  spec could_be_alive = any days: Days {
    case.could_have_lived(step.to, days) and days.death > day_of(case.tree.applied)
  }

  claim if step.tie == :spouse(:current) { could_be_alive }
  claim if step.tie == :spouse(:widowed) { not could_be_alive }
}

// Whether the link fits a history, which gives the days of each person.
pub spec fn Case.is_true(self, at: Size, history: [Days]) -> Bool {
  link = @tree.links.get(at) else return false
  near = history.get(@tree.near_end(link)) else return false
  person = @tree.destination(link) else return false
  far = history.get(person) else return false
  @fits(at, near, far)
}

// Whether the history fits the link, and every usable line that it carries on from. The rest of the
// tree can be as wrong as it likes.
pub spec fn Case.is_sound(self, at: Size, history: [Days]) -> Bool {
  @is_true(at, history) and every chain: Chain {
    if @is_line(chain.links) and @follows(chain.links, at) {
      every earlier in chain.links { @is_true(earlier, history) }
    }
  }
}

// Dates across generations never cost an applicant a sound link, unless a link that isn't sound
// leads to the same person, or it yields to what a stronger line needs further up.
pub proof fn no_sound_link_is_blamed(case: Case, at: Size, clash: Clash, history: [Days]) {
  require case.screening == screen(case.society, case.tree), at < case.tree.links.size
  require case.screening.faults[at] == :clash(clash), case.is_sound(at, history)
  claim clash is :further_up(_)
    or (clash is :between_lines(other) and not case.is_sound(other, history))

  if case.tree.destination(case.tree.links[at]) is some(person) {
    allows_the_true_birthday(case, at, person, history)
    if clash is :between_lines(other) and case.is_sound(other, history) {
      allows_the_true_birthday(case, other, person, history)
    }
  }
}

// Whether the link's evidence meets the minimum, and some two lives fit it.
pub spec fn Case.is_strong(self, at: Size, minimum: Int) -> Bool {
  link = @tree.links.get(at) else return false
  @screening.dating.strengths.get(at) is some(strength)
    and strength >= minimum
    and faults.is_possible(link, @screening.people, @society, @tree)
}

// Whether the links run unbroken from the applicant, and each is strong. They may have been set
// aside.
pub spec fn Case.is_strong_line(self, links: [Size], minimum: Int) -> Bool {
  last = links.last() else return true
  before = links[..links.size - 1]
  @is_strong_line(before, minimum) and @follows(before, last) and @is_strong(last, minimum)
}

// Whether the days, which are given for some people, fit the applicant and every strong line.
pub spec fn Case.fits_strong_lines(self, lives: [Days?], minimum: Int) -> Bool {
  lives.get(@tree.applicant) is some(some(days))
    and @could_have_lived(@tree.applicant, days)
    and every at, link in @tree.links {
      if @is_strong(at, minimum)
          and @tree.destination(link) is some(person)
          and lives.get(@tree.near_end(link)) is some(some(near)) {
        lives.get(person) is some(some(far)) and @fits(at, near, far)
      }
    }
}

// If the lines of some strength could all be true, they're all usable. It doesn't matter how wrong
// the weaker links are, or the side branches.
pub proof fn no_weaker_link_costs_a_sound_line(
  case: Case,
  minimum: Int,
  lives: [Days?],
  links: [Size],
) {
  require case.screening == screen(case.society, case.tree)
  require case.fits_strong_lines(lives, minimum), case.is_strong_line(links, minimum)
  claim case.is_line(links)

  history = generations.History { minimum, births: lives.map(days => days?.birth) }
  fits_the_dating(case, lives, history)
  prove every reached: generations.Reached {
    if reached.is_kept_by(case.screening.dating, minimum, case.tree) { case.is_line(links) }
  } by {
    a_strong_line_is_kept(case, minimum, lives, reached, links)
  }
}

// The other link is never an idle excuse. It ends a line to the same person, and that line is
// possible.
pub proof fn a_rival_ends_a_possible_line(case: Case, at: Size, other: Size) {
  require case.screening == screen(case.society, case.tree), at < case.tree.links.size
  require case.screening.faults[at] == :clash(:between_lines(other))
  claim case.tree.destination(case.tree.links[other]) == case.tree.destination(case.tree.links[at])
  claim any chain: Chain {
    case.is_line(chain.links)
      and case.follows(chain.links, other)
      and any end: Days { case.could_end_with(chain.links + [other], end) }
  }

  dating = case.screening.dating
  if case.tree.destination(case.tree.links[at]) is some(person)
      and dating.lives[person] is some(life) {
    prove dating.is_fair(
      at,
      dating.allowed[at],
      dating.clashes[at],
      case.tree,
      case.society.date_limits,
    )
    prove every born: Int {
      if dating.once_allowed(other, born, case.tree, case.society.date_limits) {
        case.ends_a_line(other, longest(life, born, case.society.date_limits))
      }
    } by {
      fits_what_was_allowed(case, other, person, born, life)
    }
  }
}
