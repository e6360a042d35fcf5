// Checks dates across generations. A grandfather who died in 1746 can't have a grandchild born in
// 1980, though each link looks possible if the person between them has no dates.
//
// Dates are carried up only from the applicant and their spouses, so that a slip in a side branch
// can't cost the applicant a line. The strongest lines are carried first, and what's decided for
// them stands, so that a weaker link can't either.
part settling, yielding, proofs/exactness, proofs/generations

import ./chronology { Life, Limits, LinkConflict }
import ./dates { Span }
import ./society { Strength }
import ./tree { Role, Tree }
import ./proofs/truth { Days, fits_link }

pub type Clash =
  // The parentage can't be true, counting back from the link `origin`.
  | along_line(conflict: LinkConflict, origin: Size)
  // The link `other` leads to the same person, and no birthday of theirs fits both lines.
  | between_lines(other: Size)
  // No birthday fits both this line and the rest of a stronger one, which runs through `other`.
  | further_up(other: Size)

pub data Dating {
  // For each person:
  lives: List<Life?>,             // what their own dates allow
  births: List<Birth?>,           // what fits their lines, if they're on any of the applicant's
  ratings: List<Strength>,        // that of the strongest of those lines
  widest: ProofOnly<List<Span>>,  // what fitted when a line first reached them

  // For each link:
  is_checked: List<Bool>,  // whether it passed the earlier checks
  strengths: List<Strength>,
  allowed: List<Span?>,  // the birthdays that it last allowed, if it ends a possible line
  agreed: List<Span>,    // what its equals and the lost lines allowed when it was judged
  clashes: List<Clash?>,
}

// The days on which someone may have been born. Each origin is the link whose dates gave that end
// of the span, or none if the person's own did.
pub data Birth { days: Span, first_origin: Size? = none, last_origin: Size? = none }

// Everyone, children first, and for each person the checked links that lead to them.
type Plan { ranks: List<u32>, order: List<Size>, links_to: List<List<Size>> }

// The links that are `is_checked` have to be possible each by itself.
pub fn carry_up(
  tree: Tree,
  take lives: List<Life?>,
  take is_checked: List<Bool>,
  take strengths: List<Strength>,
  ranks: [u32],
  limits: Limits,
) -> Dating {
  proved require are_ready(tree, lives, is_checked, ranks), strengths.size == tree.links.size
  claim result.lives == old lives
    and result.is_checked == old is_checked
    and result.strengths == old strengths
  claim result.is_exact(tree, limits)

  // No weaker link costs anything to lines that could all be true.
  claim every history: History {
    if history.fits(result, tree, limits) { result.spares(history.minimum, tree) }
  }

  plan = Plan {
    ranks,
    order: children_first(ranks),
    links_to: links_by_destination(tree, is_checked),
  }

  levels = strongest_first(strengths)
  var dating = Dating.of_applicant(tree, lives, is_checked, strengths)
  var rooms = List<Birth?>.filled(tree.people.size, none)

  // Each trial admits `stride` more levels. Their order only matters in a conflict, so they're
  // tried together until there is one. A single level that's disputed is tried again, with less
  // room.
  var done = 0, stride = levels.size
  while done < levels.size {
    invariant 0 <= done <= levels.size and (done == levels.size or stride >= 1)
    invariant done == 0 or dating.is_complete(levels[done - 1], tree, limits)

    // Nothing clashes before a history's minimum is passed, and from then on its lines stay kept.
    invariant every history: History {
      if history.fits(dating, tree, limits) {
        dating.spares(history.minimum, tree)
          or (history.agrees_with(dating, tree) and history.fits_rooms(rooms))
      }
    }

    stride = min(stride, levels.size - done)
    var trial = dating
    disputes = trial.admit(levels[done + stride - 1], rooms, plan, tree, limits)
    is_peaceful = disputes.is_empty() and trial.is_peaceful_since(dating, plan, tree, limits)
    if stride > 1 and not is_peaceful {
      stride /= 2
      continue
    }

    prove every history: History {
      if history.fits(dating, tree, limits) {
        (dating.spares(history.minimum, tree) and trial.spares(history.minimum, tree))
          or (disputes.is_empty() and trial.spares(history.minimum, tree))
          or (disputes.is_empty()
            and history.agrees_with(trial, tree)
            and history.fits_rooms(rooms))
      }
    } by {
      if dating.spares(history.minimum, tree) {
        stays_spared(dating, trial, history.minimum, tree)
      } else if levels[done + stride - 1] < history.minimum {
        if stride == 1 {
          has_reached(dating, levels, done, history.minimum, tree, limits)
          spares_what_it_has_reached(dating, history, [], tree, limits)
        } else {
          has_reached(trial, levels, done + stride, history.minimum, tree, limits)
        }
      }
    }

    if disputes.is_empty() {
      dating = trial
      done += stride
      if is_peaceful { stride *= 2 }
    } else {
      dating.shut_out(edit rooms, trial.births, disputes, plan, tree, limits)
    }

    if done < levels.size { dating.find_rooms(edit rooms, plan, tree, limits) }
  }

  prove every history: History {
    if history.fits(dating, tree, limits) and history.agrees_with(dating, tree) {
      dating.spares(history.minimum, tree)
    }
  } by {
    has_reached(dating, levels, done, history.minimum, tree, limits)
    spares_what_it_has_reached(dating, history, [], tree, limits)
  }

  dating
}

// Each of the strengths, once.
fn strongest_first(strengths: [Strength]) -> List<Strength> {
  claim every strength in strengths { result.has(strength) }
  claim every later in 0..result.size {
    every earlier in 0..later { result[earlier] > result[later] }
  }

  var levels = strengths.sorted()
  levels.dedup()
  levels.reversed()
}

// Whether each clash since `before` just ends an impossible line, which no other has met.
fn Dating.is_peaceful_since(self, before: Dating, plan: Plan, tree: Tree, limits: Limits) -> Bool {
  proved require @is_sound(tree, limits),
    plan.suits(self, tree),
    before.clashes.size == tree.links.size
  claim every history: History {
    if result
        and history.fits(self, tree, limits)
        and history.agrees_with(before, tree)
        and @is_complete(history.minimum, tree, limits) {
      @spares(history.minimum, tree)
    }
  }

  has_one_line = if @clashes == before.clashes { [] } else { @on_single_lines(plan, tree) }
  is_peaceful = List<Size>
    .filled_by(tree.links.size, at => at)
    .all(
      at => @clashes[at] == before.clashes[at]
        or (@clashes[at] is some(:along_line(_, _)) and has_one_line[tree.links[at].from])
    )
  prove every history: History {
    if is_peaceful
        and history.fits(self, tree, limits)
        and history.agrees_with(before, tree)
        and @is_complete(history.minimum, tree, limits) {
      @spares(history.minimum, tree)
    }
  } by {
    spares_what_it_has_reached(self, history, has_one_line, tree, limits)
  }

  is_peaceful
}

// For each person, whether at most one usable line reaches them.
fn Dating.on_single_lines(self, plan: Plan, tree: Tree) -> List<Bool> {
  proved require @is_whole(tree), plan.suits(self, tree)
  claim result.size == tree.people.size and @are_on_single_lines(result, tree)

  var has_one_line = List.filled(tree.people.size, false)
  for person in plan.order {
    held = plan.links_to[person].filter(at => @holds(at))
    prove every at in 0..tree.links.size {
      if @keeps(at, person, tree) { held.has(at) }
    }

    is_single = match held {
      [] => true
      [at] => person != tree.applicant
        and (not tree.links[at].is_parentage() or has_one_line[tree.links[at].from])
      else => false
    }

    if is_single { has_one_line[person] = true }
  }

  has_one_line
}

// What's known before any link is followed.
fn Dating.of_applicant(
  tree: Tree,
  take lives: List<Life?>,
  take is_checked: List<Bool>,
  take strengths: List<Strength>,
) -> Dating {
  proved require have_lives(tree, lives, is_checked), strengths.size == tree.links.size
  claim result.lives == old lives
    and result.is_checked == old is_checked
    and result.strengths == old strengths
  claim every limits: Limits { result.is_sound(tree, limits) }
  claim every history: History {
    if history.begins_with(result.lives, tree) { history.agrees_with(result, tree) }
  }

  var births = List<Birth?>.filled(tree.people.size, none)
  births[tree.applicant] = lives[tree.applicant].map(life => Birth { days: life.birth })
  var ratings = List<Strength>.filled(tree.people.size, 0)
  ratings[tree.applicant] = u32.max_value()
  Dating {
    lives,
    is_checked,
    strengths,
    births,
    ratings,
    widest: proof_only(lives.map(life => life?.birth else Span {})),
    allowed: List.filled(tree.links.size, none),
    agreed: List.filled(tree.links.size, Span {}),
    clashes: List.filled(tree.links.size, none),
  }
}

// Judges the lines that are rated at least `minimum`, where they haven't been judged yet. If there
// are disputes, the dating only shows what was asked of each person.
fn Dating.admit(
  edit self,
  minimum: Strength,
  rooms: [Birth?],
  plan: Plan,
  tree: Tree,
  limits: Limits,
) -> List<Dispute> {
  proved require @is_sound(tree, limits), plan.suits(self, tree)
  claim @is_sound(tree, limits) and @follows_from(old self)
  claim if result.is_empty() { @is_complete(minimum, tree, limits) }
  claim every history: History {
    if history.foretells(old self, minimum, rooms, tree, limits) {
      result.is_empty() and history.agrees_with(self, tree)
    }
  }

  var disputes = List<Dispute>()
  for done, person in plan.order {
    // Children come first, so settling a person never unsettles anyone before them.
    invariant if disputes.is_empty() {
      every i in 0..done { @is_settled(plan.order[i], minimum, tree, limits) }
    }

    found = @settle(person, plan.links_to[person], minimum, rooms[person], tree, limits)
    if found is some(birth) { disputes.push(Dispute { person, birth }) }
  }

  disputes
}

// For each person, the checked links that lead to them.
pub fn links_by_destination(tree: Tree, is_checked: [Bool]) -> List<List<Size>> {
  proved require is_checked.size == tree.links.size
  claim result.size == tree.people.size
  claim every person, links in result {
    are_links_to(links, person, tree, is_checked, tree.links.size)
  }

  var links_to = List.filled(tree.people.size, List<Size>())
  for at, link in tree.links {
    if is_checked[at] and tree.destination(link) is some(person) { links_to[person].push(at) }
  }

  links_to
}

// Everyone, from the highest rank to the lowest.
pub fn children_first(ranks: [u32]) -> List<Size> {
  claim every person in result { person < ranks.size }
  claim every person in 0..ranks.size { result.has(person) }
  claim every later in 0..result.size {
    every earlier in 0..later {
      result[earlier] != result[later] and ranks[result[earlier]] >= ranks[result[later]]
    }
  }

  var people = List<Size>.filled_by(ranks.size, person => person)
  people.sort_by_int(person => -Int(ranks[person]))
  people
}

pub fn Dating.life_of(self, person: Size) -> Life {
  claim @lives[person] == result

  life_in(@lives, person)
}

pub fn life_in(lives: [Life?], person: Size) -> Life {
  lives[person] else panic("everyone on a possible link has a possible life")
}
