// Judges a tree by a society's rules: a verdict on each class, and the class to recommend.
import ./cautions { Caution }
import ./lines { Line }
import ./pedigree { Pedigree, Step }
import ./screening { Screening }
import ./society { Class, Route, Society, is_listed }
import ./tree { Tree }

pub data Assessment {
  recommended: Size?,       // a position in the society's classes, or none if no class is supported
  verdicts: List<Verdict>,  // for each class
  screening: Screening,
  cautions: List<Caution>,
}

pub type Verdict =
  // The class is supported, and this is its strongest line.
  | supported(Line)
  // Better records for the links of `nearest` that are below the minimum would support the class.
  | too_weak(strongest: Line, nearest: Line)
  // Every line that fits the rules has a link that was set aside. This one needs the least work. It
  // has no links if only the applicant's own dates keep their surname from counting.
  | blocked(Line)
  | no_line

pub fn assess(society: Society, tree: Tree) -> Assessment {
  claim result.screening == screening.screen(society, tree)
  claim result.verdicts.size == society.classes.size
  claim every at, verdict in result.verdicts {
    is_fair(verdict, Pedigree.of(society, tree, result.screening), society.classes[at])
  }

  // The recommended class is supported, and no better one is.
  claim if result.recommended is some(at) {
    at < result.verdicts.size and result.verdicts[at] is :supported(_)
  }

  claim every at, verdict in result.verdicts {
    if verdict is :supported(_) { result.recommended is some(chosen) and chosen <= at }
  }

  screened = screening.screen(society, tree)
  pedigree = Pedigree.of(society, tree, screened)
  unscreened = pedigree.with_set_aside(society, tree, screened)
  verdicts = society.classes.map(class => judge(pedigree, unscreened, class))
  recommended = verdicts.find_where(verdict => verdict is :supported(_))
  Assessment {
    recommended,
    verdicts,
    screening: screened,
    cautions: cautions.find(society, tree, screened),
  }
}

fn judge(pedigree: Pedigree, unscreened: Pedigree, class: Class) -> Verdict {
  claim is_fair(result, pedigree, class)

  minimum = class.minimum_strength
  strongest = lines.strongest(pedigree, class.routes) else {
    // A link that was set aside needs work even where the class asks for no evidence.
    line = lines.nearest(unscreened, class.routes, max(minimum, 1)) else return :no_line
    return :blocked(line)
  }

  needed = strongest.links_below(minimum).size
  if needed == 0 { return :supported(strongest) }

  // The applicant is only sent along another line if that saves them a record.
  other = lines.nearest(pedigree, class.routes, minimum) else panic("some line qualifies")
  :too_weak(strongest, if other.links_below(minimum).size < needed { other } else { strongest })
}

pub spec fn is_fair(verdict: Verdict, pedigree: Pedigree, class: Class) -> Bool {
  minimum = class.minimum_strength
  match verdict {
    :supported(line) => line.qualifies(pedigree, class.routes)
      and lines.holds_to(line.steps, minimum)
      and every route in class.routes { lines.is_strongest(pedigree, route, line) }
    :too_weak(strongest, nearest) => strongest.qualifies(pedigree, class.routes)
      and nearest.qualifies(pedigree, class.routes)
      and not lines.holds_to(strongest.steps, minimum)
      and every route in class.routes {
        lines.is_strongest(pedigree, route, strongest)
          and lines.is_nearest(pedigree, route, minimum, nearest)
      }
    :blocked(_) | :no_line => every route in class.routes {
      every steps: [Step] { not pedigree.qualifies(route, steps) }
    }
  }
}

// The harms below are worded from the applicant's and the society's side.

// Nobody who has a good enough line is refused its class, or offered a worse one.
pub proof fn no_good_line_is_missed(
  society: Society,
  tree: Tree,
  class: Size,
  route: Route,
  steps: [Step],
) {
  require class < society.classes.size, society.classes[class].routes.has(route)
  require Pedigree.of(society, tree, assess(society, tree).screening).qualifies(route, steps)
  require lines.holds_to(steps, society.classes[class].minimum_strength)
  claim assess(society, tree).recommended is some(chosen) and chosen <= class

  assessment = assess(society, tree)
  pedigree = Pedigree.of(society, tree, assessment.screening)
  a_good_line_is_supported(
    assessment.verdicts[class],
    pedigree,
    society.classes[class],
    route,
    steps,
  )
}

proof fn a_good_line_is_supported(
  verdict: Verdict,
  pedigree: Pedigree,
  class: Class,
  route: Route,
  steps: [Step],
) {
  require is_fair(verdict, pedigree, class), class.routes.has(route)
  require pedigree.qualifies(route, steps), lines.holds_to(steps, class.minimum_strength)
  claim verdict is :supported(_)
}

// Nobody is admitted on a broken line, or on a link that's impossible, too weak or against the
// rules.
pub proof fn no_bad_link_is_relied_on(
  society: Society,
  tree: Tree,
  class: Size,
  line: Line,
  at: Size,
) {
  require class < society.classes.size, at < line.steps.size
  require assess(society, tree).verdicts[class] == :supported(line)

  spec step = line.steps[at]
  spec route = society.classes[class].routes[line.route]
  claim step.is_usable(society, tree, assess(society, tree).screening)
  claim step.from == if at == 0 { tree.applicant } else { line.steps[at - 1].to }
  claim step.strength >= society.classes[class].minimum_strength
  claim match tree.links[step.link].bond {
    :parentage(role, is_adoption) => if is_adoption { route.adoption }
      and (route.parents, role) != (:fathers_only, :mother)
      and (route.parents, role) != (:mothers_only, :father)
    :marriage(_, is_divorced) => at == 0
      and route.through_marriage.size > 0
      and if is_divorced { route.through_marriage.has(:divorced) }
  }

  screened = assess(society, tree).screening
  pedigree.each_step_leads_on(Pedigree.of(society, tree, screened), route, line.steps, at)
  if at > 0 {
    pedigree.each_step_leads_on(Pedigree.of(society, tree, screened), route, line.steps, at - 1)
  }
}

// Nobody is admitted by a surname from the wrong list, or by an ancestor who isn't the approved
// one.
pub proof fn no_line_ends_at_the_wrong_person(
  society: Society,
  tree: Tree,
  class: Size,
  line: Line,
) {
  require class < society.classes.size, assess(society, tree).verdicts[class] == :supported(line)

  spec end = tree.people[line.steps.last()?.to else tree.applicant]
  claim match society.classes[class].routes[line.route].to {
    :clan_surname => is_listed(society.clan_surnames, end.surname)
    :associated_surname => is_listed(society.associated_surnames, end.surname)
    :approved_ancestor => line.steps.size > 0
      and any ancestor in society.approved_ancestors { end.approved_as == ancestor.id }
  }
}
