// Finds usable links that can't all be true. Carrying dates up the applicant's lines misses those
// in side branches, and two lines that need different birthdays for a descendant whom they share.
import graph
import ./chronology { Limits }
import ./dates { Span }
import ./generations
import ./screening { Screening }
import ./tree { Link, Tree }

// A graph of unknown days: each person's birth, then each link's wedding, and last day 0 itself. An
// edge says that its end is at most `cost` days after its start, so the edges contradict each other
// just when some cycle costs less than nothing.
type Inequalities {
  day_zero: Size,
  edges: List<(Int, Int)> = [],
  costs: List<i32> = [],
  links: List<Size?> = [],  // for each edge, the link that asks for it, if any
}

// Returns the positions of one such set of links, in order. It's on the applicant's own lines, if
// any is.
pub fn find(tree: Tree, screening: Screening, limits: Limits) -> List<Size>? {
  usable =
    List<Size>.filled_by(tree.links.size, at => at).filter(at => screening.faults[at] is none)
  anywhere = try find_among(usable, tree, screening, limits)
  on_lines = usable.filter(at => is_on_a_line(tree.links[at], tree, screening))
  if on_lines.size == usable.size { return anywhere }
  find_among(on_lines, tree, screening, limits) else anywhere
}

fn is_on_a_line(link: Link, tree: Tree, screening: Screening) -> Bool {
  if link.is_parentage() {
    screening.dating.births[link.from] is not none
  } else {
    link.other_than(tree.applicant) is not none
  }
}

fn find_among(usable: [Size], tree: Tree, screening: Screening, limits: Limits) -> List<Size>? {
  inequalities = Inequalities.of(usable, tree, screening, limits)
  network = graph.Network.from_edges(inequalities.day_zero + 1, inequalities.edges) else {
    panic("the inequalities join only their own days")
  }

  _ = network.bellman_ford([inequalities.day_zero], inequalities.costs) catch cycle {
    var links = cycle.edges.filter_map(edge => inequalities.links[edge]).sorted()
    links.dedup()
    return links
  }

  none
}

fn Inequalities.of(
  usable: [Size],
  tree: Tree,
  screening: Screening,
  limits: Limits,
) -> Inequalities {
  dating = screening.dating
  var inequalities = Inequalities { day_zero: tree.people.size + tree.links.size }

  // In another order, the search can take a pass over the whole tree for each generation.
  for person in generations.children_first(screening.ranks) {
    if dating.lives[person] is some(life) { inequalities.on(person, life.birth, none) }
  }

  for at in usable {
    link = tree.links[at]
    match link.bond {
      :parentage(role, is_adoption) => {
        inequalities.after(link.from, link.to, limits.parent_ages(role, is_adoption), at)
        inequalities.on(
          link.from,
          Span { last: dating.life_of(link.to).last_child(role, is_adoption) },
          at,
        )
      }
      :marriage(date, _) => {
        wedding = tree.people.size + at
        inequalities.on(wedding, tree.days_of(date, limits.about_years), at)
        for spouse in [link.from, link.to] {
          inequalities.after(wedding, spouse, limits.spouse_ages(), at)
          inequalities.on(wedding, Span { last: dating.life_of(spouse).last_day }, at)
        }
      }
    }

    if screening.current_spouse(tree.applicant, link) is some(spouse) {
      inequalities.on(
        spouse,
        Span { first: limits.first_birth_to_outlive(dates.day_of(tree.applied)) },
        at,
      )
    }
  }

  inequalities
}

fn Inequalities.on(edit self, day: Size, days: Span, link: Size?) {
  @after(day, @day_zero, days, link)
}

fn Inequalities.after(edit self, later: Size, earlier: Size, days: Span, link: Size?) {
  @at_most(later, earlier, days.last, link)
  @at_most(earlier, later, -days.first, link)
}

fn Inequalities.at_most(edit self, later: Size, earlier: Size, days: Int, link: Size?) {
  // Only the open end of a span is too large, and that's no limit.
  cost = i32.of(days) else return
  @edges.push((earlier, later))
  @costs.push(cost)
  @links.push(link)
}
