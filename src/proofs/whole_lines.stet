// From what holds of each person to what holds of whole lines, by induction along the lines.
part of proved

import ../chronology
import ../loops
import ../ranking
import ../reach { Reach }

// What `screen` claims.
spec fn Case.is_screened(self) -> Bool {
  lifetimes.are_exact(@screening.people, @society, @tree)
    and @screening.dating.is_exact(@tree, @society.date_limits)
    and @screening.follows_dating(@tree)
}

proof fn reaches_its_end(case: Case, links: [Size]) {
  require case.is_screened(), case.is_line(links), links.size > 0
  claim case.screening.dating.keeps(links[links.size - 1], case.end_of(links), case.tree)
  claim case.screening.dating.births[case.end_of(links)] is not none

  if links.size > 1 { reaches_its_end(case, links[..links.size - 1]) }
}

proof fn fits_each_birthday(case: Case, links: [Size], born: Int, life: chronology.Life) {
  require case.is_screened(),
    case.is_line(links),
    case.screening.dating.lives[case.end_of(links)] == life
  require links.size == 0
    or case.screening.dating.births[case.end_of(links)] is some(birth) and birth.days.has(born)
  claim case.could_end_with(links, longest(life, born, case.society.date_limits))
  decreases (links.size, 0)

  if links.last() is some(last) {
    reaches_its_end(case, links)
    fits_what_is_allowed(case, links[..links.size - 1], last, born, life)
  } else {
    no_links_always_fit(case, links, longest(life, born, case.society.date_limits))
  }
}

proof fn no_links_always_fit(case: Case, links: [Size], end: Days) {
  require links.size == 0
  claim case.could_end_with(links, end)

  prove case.fits_story(links, Story { lives: [end] }, end)
}

proof fn one_more_link_fits(case: Case, links: [Size], at: Size, near: Days, far: Days) {
  require case.could_end_with(links, near), case.fits(at, near, far)
  claim case.could_end_with(links + [at], far)

  prove every story: Story {
    if case.fits_story(links, story, near) { case.could_end_with(links + [at], far) }
  } by {
    prove case.fits_story(links + [at], Story { lives: story.lives + [far] }, far)
  }
}

proof fn fits_what_is_allowed(
  case: Case,
  links: [Size],
  at: Size,
  born: Int,
  life: chronology.Life,
) {
  require case.is_screened(), case.is_line(links), case.follows(links, at)
  require case.screening.dating.allows(at, born, case.tree, case.society.date_limits)
  require case.screening.dating.lives[case.end_of(links + [at])] == life
  claim case.could_end_with(links + [at], longest(life, born, case.society.date_limits))
  decreases (links.size, 1)

  dating = case.screening.dating
  limits = case.society.date_limits
  if dating.start_of(at, case.tree) is some(start)
      and dating.lives[case.end_of(links)] is some(near) {
    prove every day in start.first..=start.last {
      if fits_link(
        case.tree,
        case.tree.links[at],
        Days { birth: day, death: near.last_day },
        Days { birth: born, death: life.last_day },
        limits,
      ) {
        case.could_end_with(links + [at], longest(life, born, limits))
      }
    } by {
      fits_each_birthday(case, links, day, near)
      one_more_link_fits(case, links, at, longest(near, day, limits), longest(life, born, limits))
    }
  }
}

// Falls as a line is followed back toward the applicant.
spec fn Case.height(self, at: Size) -> Int {
  link = @tree.links.get(at) else return 0
  if link.is_parentage() { (1 << 32) - (@screening.ranks.get(link.from) else 0) } else { 0 }
}

proof fn is_reached_by_a_line(case: Case, at: Size) {
  require case.is_screened(), case.screening.dating.start_of(at, case.tree) is not none
  require case.tree.destination(case.tree.links[at]) is not none
  claim any chain: Chain { case.is_line(chain.links) and case.follows(chain.links, at) }
  decreases case.height(at)

  person = case.tree.near_end(case.tree.links[at])
  if person == case.tree.applicant {
    begins_a_line(case, Chain { links: [] }, at)
  } else {
    prove case.screening.dating.is_dated(person, case.tree, case.society.date_limits)
    prove every earlier in 0..case.tree.links.size {
      if case.screening.dating.keeps(earlier, person, case.tree) {
        any chain: Chain { case.is_line(chain.links) and case.follows(chain.links, at) }
      }
    } by {
      is_reached_by_a_line(case, earlier)
      prove every before: Chain {
        if case.is_line(before.links) and case.follows(before.links, earlier) {
          any chain: Chain { case.is_line(chain.links) and case.follows(chain.links, at) }
        }
      } by {
        grows(case, before.links, earlier, person)
        begins_a_line(case, Chain { links: before.links + [earlier] }, at)
      }
    }
  }
}

// Whether the link carries on from a usable line, and some days fit them, of which `end` are the
// last.
spec fn Case.ends_a_line(self, at: Size, end: Days) -> Bool {
  any chain: Chain {
    @is_line(chain.links) and @follows(chain.links, at) and @could_end_with(chain.links + [at], end)
  }
}

proof fn ends_this_line(case: Case, chain: Chain, at: Size, near: Days, far: Days) {
  require case.is_line(chain.links), case.follows(chain.links, at)
  require case.could_end_with(chain.links, near), case.fits(at, near, far)
  claim case.ends_a_line(at, far)

  one_more_link_fits(case, chain.links, at, near, far)
}

proof fn fits_what_was_allowed(
  case: Case,
  at: Size,
  person: Size,
  born: Int,
  life: chronology.Life,
) {
  require case.is_screened(),
    generations.leads_to(at, person, case.tree, case.screening.dating.is_checked)
  require case.screening.dating.once_allowed(at, born, case.tree, case.society.date_limits)
  require case.screening.dating.lives[person] == life
  claim case.ends_a_line(at, longest(life, born, case.society.date_limits))
  decreases case.height(at)

  dating = case.screening.dating
  limits = case.society.date_limits
  near_end = case.tree.near_end(case.tree.links[at])
  far = longest(life, born, limits)
  if dating.widest_start(at, case.tree) is some(start) and dating.lives[near_end] is some(near) {
    prove every day in start.first..=start.last {
      if fits_link(
        case.tree,
        case.tree.links[at],
        Days { birth: day, death: near.last_day },
        Days { birth: born, death: life.last_day },
        limits,
      ) {
        case.ends_a_line(at, far)
      }
    } by {
      prove case.fits(at, longest(near, day, limits), far)
      if near_end == case.tree.applicant {
        no_links_always_fit(case, [], longest(near, day, limits))
        ends_this_line(case, Chain { links: [] }, at, longest(near, day, limits), far)
      } else {
        prove every earlier in 0..case.tree.links.size {
          if dating.keeps(earlier, near_end, case.tree)
              and dating.once_allowed(earlier, day, case.tree, limits) {
            case.ends_a_line(at, far)
          }
        } by {
          fits_what_was_allowed(case, earlier, near_end, day, near)
          ends_the_next_line(case, earlier, at, near_end, longest(near, day, limits), far)
        }
      }
    }
  }
}

proof fn ends_the_next_line(
  case: Case,
  earlier: Size,
  at: Size,
  person: Size,
  near: Days,
  far: Days,
) {
  require case.is_screened(), case.screening.dating.keeps(earlier, person, case.tree)
  require case.fits(at, near, far),
    case.tree.links[at].is_parentage(),
    case.tree.links[at].from == person
  require case.ends_a_line(earlier, near)
  claim case.ends_a_line(at, far)

  prove every chain: Chain {
    if case.is_line(chain.links)
        and case.follows(chain.links, earlier)
        and case.could_end_with(chain.links + [earlier], near) {
      case.ends_a_line(at, far)
    }
  } by {
    ends_this_line(case, Chain { links: chain.links + [earlier] }, at, near, far)
  }
}

proof fn begins_a_line(case: Case, line: Chain, at: Size) {
  require case.is_line(line.links), case.follows(line.links, at)
  claim any chain: Chain { case.is_line(chain.links) and case.follows(chain.links, at) }
}

proof fn grows(case: Case, links: [Size], at: Size, person: Size) {
  require case.is_screened(), case.is_line(links), case.follows(links, at)
  require case.screening.dating.keeps(at, person, case.tree)
  claim case.is_line(links + [at]) and case.end_of(links + [at]) == person
}

// A link that's kept before a sound parentage is sound too.
proof fn earlier_is_sound(case: Case, earlier: Size, at: Size, history: [Days]) {
  require case.is_screened(), case.is_sound(at, history), case.tree.links[at].is_parentage()
  require case.screening.dating.keeps(earlier, case.tree.links[at].from, case.tree)
  claim case.is_sound(earlier, history)

  is_reached_by_a_line(case, earlier)
  prove every chain: Chain {
    if case.is_line(chain.links) and case.follows(chain.links, earlier) {
      case.is_true(earlier, history) and every each in chain.links { case.is_true(each, history) }
    }
  } by {
    grows(case, chain.links, earlier, case.tree.links[at].from)
  }
}

proof fn allows_the_true_birthday(case: Case, at: Size, person: Size, history: [Days]) {
  require case.is_screened(), case.is_sound(at, history)
  require generations.leads_to(at, person, case.tree, case.screening.dating.is_checked)
  require case.screening.dating.start_of(at, case.tree) is not none
  claim case.screening.dating.allows(at, history[person].birth, case.tree, case.society.date_limits)
  decreases case.height(at)

  dating = case.screening.dating
  limits = case.society.date_limits
  link = case.tree.links[at]
  near_end = case.tree.near_end(link)
  if link.is_parentage() {
    prove every earlier in 0..case.tree.links.size {
      if dating.keeps(earlier, near_end, case.tree) {
        dating.allows(earlier, history[near_end].birth, case.tree, limits)
      }
    } by {
      earlier_is_sound(case, earlier, at, history)
      allows_the_true_birthday(case, earlier, near_end, history)
    }
  }
}

proof fn a_walk_is_a_line(
  case: Case,
  family: Pedigree,
  route: society.Route,
  steps: [pedigree.Step],
) {
  require family.applicant == case.tree.applicant, family.is_walk(route, steps)
  require family.has_only_usable_steps(case.society, case.tree, case.screening)
  claim case.is_line(steps.map(step => step.link))
  claim case.end_of(steps.map(step => step.link)) == family.end_of(steps)
  claim steps.size == 0 or family.end_of(steps) != family.applicant

  if steps.size > 0 {
    before = steps[..steps.size - 1]
    a_walk_is_a_line(case, family, route, before)
  }
}

proof fn a_line_starts_from_a_life(
  case: Case,
  family: Pedigree,
  route: society.Route,
  steps: [pedigree.Step],
) {
  require case.is_screened(),
    family.applicant == case.tree.applicant,
    family.qualifies(route, steps)
  require family.has_only_usable_steps(case.society, case.tree, case.screening)
  require family.is_applicant_possible
    == (case.screening.people[case.tree.applicant].lifetime is :possible(_))
  claim any days: Days { case.could_have_lived(case.tree.applicant, days) }

  if steps.size > 0 { pedigree.each_step_leads_on(family, route, steps, 0) }
}

// What `screen` claims of each link by itself, and of loops.
spec fn Case.has_fair_faults(self) -> Bool {
  every at, link in @tree.links {
    @screening.faults.get(at) is some(fault)
      and if fault is some(:clash(_)) {
        faults.is_possible(link, @screening.people, @society, @tree)
      }
      and if not faults.needs_other_links(fault, link) {
        (fault is none) == faults.is_possible(link, @screening.people, @society, @tree)
      }
      and if fault is some(:clash_in_loop(_)) {
        loops.is_expendable(at, @screening.dating.strengths, @screening.people, @society, @tree)
      }
      and if fault == :own_ancestor {
        loops.closes_loop(at, @screening.dating.strengths, @screening.people, @society, @tree)
      }
  }
}

proof fn fits_the_dating(case: Case, lives: [Days?], history: generations.History) {
  require case.is_screened(), case.has_fair_faults(), case.fits_strong_lines(lives, history.minimum)
  require history.births.size == lives.size,
    every person, days in lives { history.births[person] == days?.birth }
  claim history.fits(case.screening.dating, case.tree, case.society.date_limits)

  prove every at, link in case.tree.links {
    if case.screening.dating.is_checked[at]
        and case.screening.dating.strengths[at] >= history.minimum
        and case.tree.destination(link) is some(person)
        and lives.get(case.tree.near_end(link)) is some(some(near)) {
      dates.is_day(near.birth)
        and lives.get(person) is some(some(far))
        and generations.carries(
          at,
          dates.Span { first: near.birth, last: near.birth },
          far.birth,
          case.screening.dating.lives,
          case.tree,
          case.society.date_limits,
        )
    }
  }
}

proof fn a_strong_line_is_kept(
  case: Case,
  minimum: Int,
  lives: [Days?],
  reached: generations.Reached,
  links: [Size],
) {
  require case.is_screened(), case.has_fair_faults(), case.fits_strong_lines(lives, minimum)
  require reached.is_kept_by(case.screening.dating, minimum, case.tree),
    case.is_strong_line(links, minimum)
  claim case.is_line(links)
  claim reached.flags.get(case.end_of(links)) == true
    and lives.get(case.end_of(links)) is some(some(_))

  if links.last() is some(last) {
    a_strong_line_is_kept(case, minimum, lives, reached, links[..links.size - 1])
    is_in_no_loop(case, minimum, lives, last)
    is_not_expendable(case, minimum, lives, links)
  }
}

proof fn is_not_expendable(case: Case, minimum: Int, lives: [Days?], links: [Size]) {
  require lifetimes.are_exact(case.screening.people, case.society, case.tree)
  require case.fits_strong_lines(lives, minimum),
    case.is_strong_line(links, minimum),
    links.size > 0
  claim not loops.is_expendable(
    links[links.size - 1],
    case.screening.dating.strengths,
    case.screening.people,
    case.society,
    case.tree,
  )

  history = generations.History { minimum, births: lives.map(days => days?.birth) }
  own_lives = case.screening.people.map(person => person.life())
  prove every reach: Reach {
    if case.has_reach(reach) {
      not loops.can_do_without(
        links[links.size - 1],
        reach,
        own_lives,
        case.tree,
        case.society.date_limits,
      )
    }
  } by {
    prove loops.is_true_of(history, reach, own_lives, case.tree, case.society.date_limits)
    a_strong_line_is_rated(case, reach, minimum, links[..links.size - 1])
  }
}

spec fn Case.has_reach(self, reach: Reach) -> Bool {
  loops.is_reach_of(reach, @screening.dating.strengths, @screening.people, @society, @tree)
    and reach.rates_every_line(@tree)
}

proof fn a_strong_line_is_rated(case: Case, reach: Reach, minimum: Int, links: [Size]) {
  require case.has_reach(reach), case.is_strong_line(links, minimum), minimum <= u32.max_value()
  claim reach.ratings[case.end_of(links)] >= minimum

  if links.size > 0 {
    a_strong_line_is_rated(case, reach, minimum, links[..links.size - 1])
  }
}

// Each parent is born before their child, so no loop is true.
proof fn is_in_no_loop(case: Case, minimum: Int, lives: [Days?], at: Size) {
  require case.fits_strong_lines(lives, minimum), case.is_strong(at, minimum)
  require lives.get(case.tree.near_end(case.tree.links[at])) is some(some(_))
  claim not loops.closes_loop(
    at, case.screening.dating.strengths, case.screening.people, case.society, case.tree,
  )

  link = case.tree.links[at]
  strengths = case.screening.dating.strengths
  prove every path: ranking.Path {
    if link.is_parentage()
        and path.people.first() == link.to
        and loops.is_descent(
          path.people,
          strengths[at],
          strengths,
          case.screening.people,
          case.society,
          case.tree,
        ) {
      not path.joins(link.to, link.from)
    }
  } by {
    is_born_no_later(case, minimum, strengths[at], lives, path.people, path.people.size - 1)
  }
}

proof fn is_born_no_later(
  case: Case,
  minimum: Int,
  strength: Int,
  lives: [Days?],
  line: [Int],
  at: Int,
) {
  require case.fits_strong_lines(lives, minimum), strength >= minimum, 0 <= at < line.size
  require loops.is_descent(
    line, strength, case.screening.dating.strengths, case.screening.people, case.society, case.tree,
  )
  require lives.get(line[0]) is some(some(_))
  claim lives.get(line[0]) is some(some(first))
    and lives.get(line[at]) is some(some(last))
    and last.birth <= first.birth
  decreases at

  if at > 0 {
    is_born_no_later(case, minimum, strength, lives, line, at - 1)
  }
}
