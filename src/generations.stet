// Checks dates across generations. A grandfather who died in 1746 can't have a grandchild born in
// 1980, though each link looks possible if the person between them has no dates.
//
// Dates are carried up only from the applicant and their spouses, so that a slip in a side branch
// can't cost the applicant a line. The strongest lines are carried first, and what's decided for
// them stands, so that a weaker link can't either.
part yielding, proofs/generations

import ./chronology { Life, Limits, LinkConflict }
import ./dates { Span }
import ./society { Strength }
import ./tree { Link, Tree }
import ./truth { Days, fits_link }

pub type Clash =
  // The parentage can't be true, counting back from the link `origin`.
  | along_line(conflict: LinkConflict, origin: Size)
  // The link `other` leads to the same person, and no birthday of theirs fits both lines.
  | between_lines(other: Size)
  // No birthday fits both this line and the rest of a stronger one, which runs through `other`.
  | further_up(other: Size)

pub data Dating {
  // For each person:
  lives: List<Life?>,             // what their own dates allow
  births: List<Birth?>,           // what fits their lines, if they're on any of the applicant's
  ratings: List<Strength>,        // that of the strongest of those lines
  widest: ProofOnly<List<Span>>,  // what fitted when a line first reached them

  // For each link:
  is_checked: List<Bool>,  // whether it passed the earlier checks
  strengths: List<Strength>,
  allowed: List<Span?>,  // the birthdays that it last allowed, if it ends a possible line
  agreed: List<Span>,  // what the lines that it was compared with allow, though they may have lost
  clashes: List<Clash?>,
}

// The days on which someone may have been born. Each origin is the link whose dates gave that end
// of the span, or none if the person's own did.
pub data Birth { days: Span, first_origin: Size? = none, last_origin: Size? = none }

// What the lines through `link` say of the birth of the person whom it leads to, and the rating of
// the strongest of them.
type Arrival { link: Size, birth: Birth, rating: Strength }

// Everyone, children first, and for each person the checked links that lead to them.
type Plan { ranks: List<u32>, order: List<Size>, links_to: List<List<Size>> }

// The links that are `is_checked` have to be possible each by itself.
pub fn carry_up(
  tree: Tree,
  take lives: List<Life?>,
  take is_checked: List<Bool>,
  take strengths: List<Strength>,
  ranks: [u32],
  limits: Limits,
) -> Dating {
  proved require are_ready(tree, lives, is_checked, ranks), strengths.size == tree.links.size
  claim result.lives == old lives
    and result.is_checked == old is_checked
    and result.strengths == old strengths
  claim result.is_exact(tree, limits)

  // No weaker link costs anything to lines that could all be true.
  claim every history: History {
    if history.fits(result, tree, limits) { result.spares(history.minimum, tree) }
  }

  plan = Plan {
    ranks,
    order: children_first(ranks),
    links_to: links_by_destination(tree, is_checked),
  }

  levels = strongest_first(strengths)
  var dating = Dating.of_applicant(tree, lives, is_checked, strengths)
  var rooms = List<Birth?>.filled(tree.people.size, none)

  // Order only matters in a conflict, so levels are tried together until there is one.
  var done = 0, stride = levels.size
  while done < levels.size {
    invariant 0 <= done <= levels.size and (done == levels.size or stride >= 1)
    invariant done == 0 or dating.is_complete(levels[done - 1], tree, limits)
    invariant every history: History {
      if history.fits(dating, tree, limits) {
        dating.spares(history.minimum, tree)
          or (history.agrees_with(dating, tree) and history.fits_rooms(rooms))
      }
    }

    stride = min(stride, levels.size - done)
    var trial = dating
    disputes = trial.admit(levels[done + stride - 1], rooms, plan, tree, limits)
    is_peaceful = disputes.is_empty() and trial.is_peaceful_since(dating, plan, tree, limits)
    if stride > 1 and not is_peaceful {
      stride /= 2
      continue
    }

    prove every history: History {
      if history.fits(dating, tree, limits) {
        (dating.spares(history.minimum, tree) and trial.spares(history.minimum, tree))
          or (disputes.is_empty() and trial.spares(history.minimum, tree))
          or (disputes.is_empty()
            and history.agrees_with(trial, tree)
            and history.fits_rooms(rooms))
      }
    } by {
      if dating.spares(history.minimum, tree) {
        stays_spared(dating, trial, history.minimum, tree)
      } else if levels[done + stride - 1] < history.minimum {
        if stride == 1 {
          has_reached(dating, levels, done, history.minimum, tree, limits)
          spares_what_it_has_reached(dating, history, [], tree, limits)
        } else {
          has_reached(trial, levels, done + stride, history.minimum, tree, limits)
        }
      }
    }

    if disputes.is_empty() {
      dating = trial
      done += stride
      if is_peaceful { stride *= 2 }
    } else {
      dating.shut_out(edit rooms, trial.births, disputes, plan, tree, limits)
    }

    if done < levels.size { dating.find_rooms(edit rooms, plan, tree, limits) }
  }

  prove every history: History {
    if history.fits(dating, tree, limits) and history.agrees_with(dating, tree) {
      dating.spares(history.minimum, tree)
    }
  } by {
    has_reached(dating, levels, done, history.minimum, tree, limits)
    spares_what_it_has_reached(dating, history, [], tree, limits)
  }

  dating
}

// Each of the strengths, once.
fn strongest_first(strengths: [Strength]) -> List<Strength> {
  claim every strength in strengths { result.has(strength) }
  claim every later in 0..result.size {
    every earlier in 0..later { result[earlier] > result[later] }
  }

  var levels = strengths.sorted()
  levels.dedup()
  levels.reversed()
}

// Whether each clash since `before` just ends an impossible line, which no other has met.
fn Dating.is_peaceful_since(self, before: Dating, plan: Plan, tree: Tree, limits: Limits) -> Bool {
  proved require @is_sound(tree, limits),
    plan.suits(self, tree),
    before.clashes.size == tree.links.size
  claim every history: History {
    if result
        and history.fits(self, tree, limits)
        and history.agrees_with(before, tree)
        and @is_complete(history.minimum, tree, limits) {
      @spares(history.minimum, tree)
    }
  }

  has_one_line = if @clashes == before.clashes { [] } else { @on_single_lines(plan, tree) }
  is_peaceful = List<Size>
    .filled_by(tree.links.size, at => at)
    .all(
      at => @clashes[at] == before.clashes[at]
        or (@clashes[at] is some(:along_line(_, _)) and has_one_line[tree.links[at].from])
    )
  prove every history: History {
    if is_peaceful
        and history.fits(self, tree, limits)
        and history.agrees_with(before, tree)
        and @is_complete(history.minimum, tree, limits) {
      @spares(history.minimum, tree)
    }
  } by {
    spares_what_it_has_reached(self, history, has_one_line, tree, limits)
  }

  is_peaceful
}

// For each person, whether at most one usable line reaches them.
fn Dating.on_single_lines(self, plan: Plan, tree: Tree) -> List<Bool> {
  proved require @is_whole(tree), plan.suits(self, tree)
  claim result.size == tree.people.size and @are_on_single_lines(result, tree)

  var has_one_line = List.filled(tree.people.size, false)
  for person in plan.order {
    held = plan.links_to[person].filter(at => @holds(at))
    prove every at in 0..tree.links.size {
      if @keeps(at, person, tree) { held.has(at) }
    }

    is_single = match held {
      [] => true
      [at] => person != tree.applicant
        and (not tree.links[at].is_parentage() or has_one_line[tree.links[at].from])
      else => false
    }

    if is_single { has_one_line[person] = true }
  }

  has_one_line
}

// What's known before any link is followed.
fn Dating.of_applicant(
  tree: Tree,
  take lives: List<Life?>,
  take is_checked: List<Bool>,
  take strengths: List<Strength>,
) -> Dating {
  proved require have_lives(tree, lives, is_checked), strengths.size == tree.links.size
  claim result.lives == old lives
    and result.is_checked == old is_checked
    and result.strengths == old strengths
  claim every limits: Limits { result.is_sound(tree, limits) }
  claim every history: History {
    if history.begins_with(result.lives, tree) { history.agrees_with(result, tree) }
  }

  var births = List<Birth?>.filled(tree.people.size, none)
  births[tree.applicant] = lives[tree.applicant].map(life => Birth { days: life.birth })
  var ratings = List<Strength>.filled(tree.people.size, 0)
  ratings[tree.applicant] = u32.max_value()
  Dating {
    lives,
    is_checked,
    strengths,
    births,
    ratings,
    widest: proof_only(lives.map(life => life?.birth else Span {})),
    allowed: List.filled(tree.links.size, none),
    agreed: List.filled(tree.links.size, Span {}),
    clashes: List.filled(tree.links.size, none),
  }
}

// Judges the lines that are rated at least `minimum`, where they haven't been judged yet. Unless it
// returns no disputes, the dating is of no further use.
fn Dating.admit(
  edit self,
  minimum: Strength,
  rooms: [Birth?],
  plan: Plan,
  tree: Tree,
  limits: Limits,
) -> List<Dispute> {
  proved require @is_sound(tree, limits), plan.suits(self, tree)
  claim @is_sound(tree, limits) and @follows_from(old self)
  claim if result.is_empty() { @is_complete(minimum, tree, limits) }
  claim every history: History {
    if history.foretells(old self, minimum, rooms, tree, limits) {
      result.is_empty() and history.agrees_with(self, tree)
    }
  }

  var disputes = List<Dispute>()
  for done, person in plan.order {
    // Children come first, so settling a person never unsettles anyone before them.
    invariant if disputes.is_empty() {
      every i in 0..done { @is_settled(plan.order[i], minimum, tree, limits) }
    }

    found = @settle(person, plan.links_to[person], minimum, rooms[person], tree, limits)

    if found is some(birth) { disputes.push(Dispute { person, birth }) }
  }

  disputes
}

// Judges the new ones of `links`, which lead to the person, and narrows the person's birth. If that
// would leave no day, it returns the crossed ends instead.
fn Dating.settle(
  edit self,
  person: Size,
  links: [Size],
  minimum: Strength,
  room: Birth?,
  tree: Tree,
  limits: Limits,
) -> Birth? {
  proved require @is_sound(tree, limits), person < tree.people.size
  proved require are_links_to(links, person, tree, @is_checked, tree.links.size)
  claim @is_sound(tree, limits)
    and @follows_from(old self)
    and @differs_only_at(person, old self, tree)
  claim if result is none { @is_settled(person, minimum, tree, limits) }
  claim every history: History {
    if history.fits(old self, tree, limits)
        and history.minimum <= minimum
        and history.agrees_with(old self, tree)
        and history.fits_room(room, person) {
      result is none and history.agrees_with(self, tree)
    }
  }

  life = @lives[person] else return none
  arrivals = @arrive(person, links, minimum, life, tree, limits)
  prove every history: History {
    if history.fits(old self, tree, limits)
        and history.minimum <= minimum
        and history.agrees_with(old self, tree) {
      @clashes == (old @clashes)
        and every arrival in arrivals { history.is_in(arrival.birth.days, person) }
    }
  } by {
    allows_the_history(old self, history, tree, limits)
  }

  if arrivals.is_empty() { return none }

  rivals = @rivals(person, links, arrivals, life, room, tree, limits)
  @judge(person, arrivals, rivals, tree, limits)
  kept = arrivals.filter(arrival => @clashes[arrival.link] is none)
  crossed = @meet(person, life, kept, tree, limits)
  prove every at in links { @is_weighed(at, kept, minimum, tree) }
  prove every arrival in kept {
    every born: Int {
      arrival.birth.days.has(born) == @allows(arrival.link, born, tree, limits)
    }
  }

  crossed
}

// For each person, the checked links that lead to them.
fn links_by_destination(tree: Tree, is_checked: [Bool]) -> List<List<Size>> {
  proved require is_checked.size == tree.links.size
  claim result.size == tree.people.size
  claim every person, links in result {
    are_links_to(links, person, tree, is_checked, tree.links.size)
  }

  var links_to = List.filled(tree.people.size, List<Size>())
  for at, link in tree.links {
    if is_checked[at] and tree.destination(link) is some(person) { links_to[person].push(at) }
  }

  links_to
}

// Everyone, from the highest rank to the lowest.
pub fn children_first(ranks: [u32]) -> List<Size> {
  claim every person in result { person < ranks.size }
  claim every person in 0..ranks.size { result.has(person) }
  claim every later in 0..result.size {
    every earlier in 0..later {
      result[earlier] != result[later] and ranks[result[earlier]] >= ranks[result[later]]
    }
  }

  var people = List<Size>.filled_by(ranks.size, person => person)
  people.sort_by_int(person => -Int(ranks[person]))
  people
}

pub fn Dating.life_of(self, person: Size) -> Life {
  claim @lives[person] == result

  @lives[person] else panic("everyone on a line has a possible life")
}

// Follows those of `links` that meet the minimum and aren't set aside, to a person whose own dates
// allow `life`. Any that ends an impossible line is set aside.
fn Dating.arrive(
  edit self,
  person: Size,
  links: [Size],
  minimum: Strength,
  life: Life,
  tree: Tree,
  limits: Limits,
) -> List<Arrival> {
  proved require @is_sound(tree, limits), person < tree.people.size, @lives[person] == life
  proved require are_links_to(links, person, tree, @is_checked, tree.links.size)
  claim @is_sound(tree, limits)
    and @follows_from(old self)
    and @differs_only_at(person, old self, tree)
  claim self == Dating { ..old self, clashes: @clashes }
  claim @are_arrivals(result, person, tree, limits)
  claim every arrival in result {
    @clashes[arrival.link] is none and @strengths[arrival.link] >= minimum
  }

  claim every at in links { @is_weighed(at, result, minimum, tree) }
  claim every at, clash in @clashes {
    clash == (old @clashes)[at]
      or (@strengths[at] >= minimum
        and clash is some(:along_line(_, _))
        and (old self).is_fair(at, none, clash, tree, limits))
  }

  var arrivals = List<Arrival>()
  for done, at in links {
    invariant every arrival in arrivals {
      links[..done].has(arrival.link)
        and @clashes[arrival.link] is none
        and @strengths[arrival.link] >= minimum
    }

    if @strengths[at] < minimum or @clashes[at] is not none { continue }
    carried = @carried_along(at, life, tree, limits) catch clash {
      if @allowed[at] is not none { panic("a weaker line leaves room for a stronger one") }
      @clashes[at] = clash
      continue
    }

    if carried is some(birth) {
      arrivals.push(Arrival { link: at, birth, rating: @rating_through(at, tree) })
    }
  }

  proof stays_sound(old self, self, tree, limits)
  arrivals
}

fn Dating.rating_through(self, at: Size, tree: Tree) -> Strength {
  link = tree.links[at]
  if link.is_parentage() { min(@ratings[link.from], @strengths[at]) } else { @strengths[at] }
}

// Sets aside the new arrivals that have to yield.
fn Dating.judge(
  edit self,
  person: Size,
  arrivals: [Arrival],
  rivals: Rivals,
  tree: Tree,
  limits: Limits,
) {
  proved require @is_sound(tree, limits), @are_arrivals(arrivals, person, tree, limits)
  proved require @are_rivals(rivals, person, tree, limits)
  proved require every arrival in arrivals { @clashes[arrival.link] is none }
  claim @is_sound(tree, limits)
    and @follows_from(old self)
    and @differs_only_at(person, old self, tree)
  claim @births == old @births and @widest == old @widest
  claim every arrival in arrivals { @allowed[arrival.link] is not none }
  claim every history: History {
    if history.agrees_with(old self, tree)
        and history.fits_rivals(rivals, person)
        and every arrival in arrivals {
          history.is_in(arrival.birth.days, person) and @strengths[arrival.link] >= history.minimum
        } {
      history.agrees_with(self, tree)
    }
  }

  for arrival in arrivals {
    if @allowed[arrival.link] is none {
      @clashes[arrival.link] = rivals.clash_with(arrival.birth.days)
      @agreed[arrival.link] = rivals.lost.days.overlap(rivals.equal.days)
    }

    @allowed[arrival.link] = arrival.birth.days
  }

  proof stays_sound(old self, self, tree, limits)
}

// Narrows the person's birth by the arrivals that are `kept`. If that would leave no day, it
// returns the crossed ends instead.
fn Dating.meet(
  edit self,
  person: Size,
  life: Life,
  kept: [Arrival],
  tree: Tree,
  limits: Limits,
) -> Birth? {
  proved require @is_sound(tree, limits), person < tree.people.size, @lives[person] == life
  proved require @are_arrivals(kept, person, tree, limits)
  proved require every arrival in kept { @holds(arrival.link) }
  claim @is_sound(tree, limits)
    and @follows_from(old self)
    and @differs_only_at(person, old self, tree)
  claim @allowed == old @allowed and @agreed == old @agreed and @clashes == old @clashes
  claim if result is none {
    every arrival in kept {
      @births[person] is some(birth) and is_within(birth.days, arrival.birth.days)
    }
  }

  claim every history: History {
    if history.agrees_with(old self, tree)
        and every arrival in kept { history.is_in(arrival.birth.days, person) } {
      result is none and history.agrees_with(self, tree)
    }
  }

  strongest = try kept.max_by(arrival => arrival.rating)
  birth = narrowed(@births[person] else Birth { days: life.birth }, kept)
  if birth.days.is_empty() { return birth }

  @widest = proof_only(
    if @births[person] is none { @widest.with_item_at(person, birth.days) } else { @widest }
  )
  @births[person] = birth
  @ratings[person] = max(@ratings[person], strongest.rating)
  proof is_dated_by(old self, self, person, life, kept, tree, limits)
  proof stays_sound(old self, self, tree, limits)
  none
}

fn narrowed(known: Birth, arrivals: [Arrival]) -> Birth {
  claim is_overlap(result.days, known.days, arrivals)

  var birth = known
  for arrival in arrivals { birth = birth.within(arrival.birth) }
  birth
}

// What the link at `at` says of the birth of the person whom it leads to, whose own dates allow
// `life`. That's none if no line reaches the link.
fn Dating.carried_along(self, at: Size, life: Life, tree: Tree, limits: Limits) -> Birth? {
  proved require @is_whole(tree), at < tree.links.size, @is_checked[at]
  proved require tree.destination(tree.links[at]) is some(person) and @lives[person] == life
  claim (succeeds and result is none) == (@start_of(at, tree) is none)
  claim if fails {
    fails Clash.along_line(_, _) and every born: Int { not @allows(at, born, tree, limits) }
  }

  claim if succeeds and result is some(birth) { @is_arrival(at, birth.days, tree, limits) }

  link = tree.links[at]
  match link.bond {
    :parentage(role, is_adoption) => {
      child = try @births[link.from]
      first_origin = child.first_origin else at
      is_limited_by_death = life.last_child(role, is_adoption) <= child.days.last
      last_origin = if is_limited_by_death { at } else { child.last_origin else at }
      days = chronology.parent_birth(child.days, life, role, is_adoption, limits) catch conflict {
        origin = if conflict == :parent_too_young { last_origin } else { first_origin }
        fail Clash.along_line(conflict, origin)
      }

      Birth { days, first_origin, last_origin }
    }
    :marriage(date, _) => {
      recorded = tree.days_of(date, limits.about_years)
      days = chronology.wedding(recorded, @life_of(tree.applicant), life, limits) catch _ {
        panic("a checked marriage is possible")
      }

      Birth { days: chronology.spouse_birth(days, life, limits), first_origin: at, last_origin: at }
    }
  }
}

// The days that both allow, each end with its origin.
fn Birth.within(self, other: Birth) -> Birth {
  Birth {
    days: @days.overlap(other.days),
    first_origin: if other.days.first > @days.first { other.first_origin } else { @first_origin },
    last_origin: if other.days.last < @days.last { other.last_origin } else { @last_origin },
  }
}

// The rest of this file says what a right Dating is, for the claims.

// Whether the link at `at` is checked, and a line would reach `person` by it.
pub spec fn leads_to(at: Int, person: Int, tree: Tree, is_checked: [Bool]) -> Bool {
  0 <= at < tree.links.size
    and at < is_checked.size
    and is_checked[at]
    and tree.destination(tree.links[at]) == person
}

// Whether each life has a birthday, and each checked link joins two lives and leads to no higher
// rank.
pub spec fn are_ready(tree: Tree, lives: [Life?], is_checked: [Bool], ranks: [u32]) -> Bool {
  ranks.size == tree.people.size
    and have_lives(tree, lives, is_checked)
    and every at, link in tree.links {
      if is_checked[at] and link.is_parentage() { ranks[link.to] < ranks[link.from] }
    }
}

pub spec fn have_lives(tree: Tree, lives: [Life?], is_checked: [Bool]) -> Bool {
  lives.size == tree.people.size
    and is_checked.size == tree.links.size
    and every found in lives {
      if found is some(life) { not life.birth.is_empty() and dates.is_day(life.birth.first) }
    }
    and every at, link in tree.links {
      if is_checked[at] {
        link.from != link.to and lives[link.from] is not none and lives[link.to] is not none
      }
    }
}

pub spec fn is_within(inner: Span, outer: Span) -> Bool {
  outer.first <= inner.first and inner.last <= outer.last
}

// Whether the lists are complete, and each birth is a part of its life.
pub spec fn Dating.is_whole(self, tree: Tree) -> Bool {
  have_lives(tree, @lives, @is_checked)
    and @births.size == tree.people.size
    and @widest.size == tree.people.size
    and @strengths.size == tree.links.size
    and @allowed.size == tree.links.size
    and @agreed.size == tree.links.size
    and @clashes.size == tree.links.size
    and every person, found in @births {
      if found is some(birth) {
        @lives[person] is some(life)
          and not birth.days.is_empty()
          and is_within(birth.days, @widest[person])
          and is_within(@widest[person], life.birth)
      }
    }
    and every at, clash in @clashes {
      if clash is not none or @allowed[at] is not none {
        @is_checked[at] and tree.destination(tree.links[at]) is not none
      }
    }
}

// The possible birthdays of the person from whom the link is followed, or none if no line reaches
// them.
pub spec fn Dating.start_of(self, at: Int, tree: Tree) -> Span? {
  link = try tree.links.get(at)
  if link.is_parentage() {
    (try try @births.get(link.from)).days
  } else {
    (try try @lives.get(tree.applicant)).birth
  }
}

// Whether the link allows the person whom it leads to a birthday of `born`, if the person before
// them was born within `start`.
pub spec fn carries(
  at: Int,
  start: Span,
  born: Int,
  lives: [Life?],
  tree: Tree,
  limits: Limits,
) -> Bool {
  opaque

  link = tree.links.get(at) else return false
  some(some(near)) = lives.get(tree.source(link)) else return false
  person = tree.destination(link) else return false
  some(some(far)) = lives.get(person) else return false
  far.birth.has(born) and any day in start.first..=start.last {
    fits_link(
      tree,
      link,
      Days { birth: day, death: near.last_day },
      Days { birth: born, death: far.last_day },
      limits,
    )
  }
}

pub spec fn Dating.allows(self, at: Int, born: Int, tree: Tree, limits: Limits) -> Bool {
  @start_of(at, tree) is some(start) and carries(at, start, born, @lives, tree, limits)
}

// The same as `start_of`, before any weaker line narrowed it.
pub spec fn Dating.widest_start(self, at: Int, tree: Tree) -> Span? {
  link = try tree.links.get(at)
  start = try @start_of(at, tree)
  if link.is_parentage() { @widest.get(link.from) } else { start }
}

pub spec fn Dating.once_allowed(self, at: Int, born: Int, tree: Tree, limits: Limits) -> Bool {
  @widest_start(at, tree) is some(start) and carries(at, start, born, @lives, tree, limits)
}

pub spec fn Dating.ends_a_possible_line(self, at: Int, tree: Tree, limits: Limits) -> Bool {
  any born: Int { @once_allowed(at, born, tree, limits) }
}

// Whether a line reaches `person` by the link, and it isn't set aside.
pub spec fn Dating.keeps(self, at: Int, person: Int, tree: Tree) -> Bool {
  leads_to(at, person, tree, @is_checked)
    and @allowed.get(at) is some(some(_))
    and @clashes.get(at) is some(none)
}

// Whether this is all that the link can allow, and a clash that the days call for.
pub spec fn Dating.is_fair(
  self,
  at: Int,
  allowed: Span?,
  clash: Clash?,
  tree: Tree,
  limits: Limits,
) -> Bool {
  opaque

  is_confined = if allowed is some(days) {
    @ends_a_possible_line(at, tree, limits) and every born: Int {
      if @allows(at, born, tree, limits) { days.has(born) }
    }
  } else {
    true
  }

  is_confined and match clash {
    none => true
    some(:along_line(_, _)) => @start_of(at, tree) is not none
      and every born: Int { not @allows(at, born, tree, limits) }
    some(:between_lines(other)) => allowed is not none
      and tree.links.get(at) is some(link)
      and tree.destination(link) is some(person)
      and leads_to(other, person, tree, @is_checked)
      and @ends_a_possible_line(other, tree, limits)
      and every born: Int {
        not (@allows(at, born, tree, limits) and @allows(other, born, tree, limits))
      }
    some(:further_up(_)) => allowed is not none
  }
}

// Whether a kept link brought the person their birth, and only such links narrow it.
pub spec fn Dating.is_dated(self, person: Int, tree: Tree, limits: Limits) -> Bool {
  opaque

  match (@births.get(person), @lives.get(person), @widest.get(person)) {
    (some(some(birth)), some(some(life)), some(widest)) => (person == tree.applicant
        or any at in 0..tree.links.size {
          @keeps(at, person, tree)
            and every born in widest.first..=widest.last { @once_allowed(at, born, tree, limits) }
        })
      and every born in life.birth.first..=life.birth.last {
        birth.days.has(born) or any at in 0..tree.links.size {
          @keeps(at, person, tree) and not @allows(at, born, tree, limits)
        }
      }
    (some(none), some(some(_)), _) => person != tree.applicant
    else => true
  }
}

// Whether all that's been decided so far is right. It stays so, however births are narrowed.
pub spec fn Dating.is_sound(self, tree: Tree, limits: Limits) -> Bool {
  @is_whole(tree)
    and every at in 0..tree.links.size { @is_fair(at, @allowed[at], @clashes[at], tree, limits) }
    and every person in 0..tree.people.size { @is_dated(person, tree, limits) }
}

// Whether each link to the person that meets the minimum, and that a line reaches, is either set
// aside or fits all their birthdays.
pub spec fn Dating.is_settled(self, person: Int, minimum: Int, tree: Tree, limits: Limits) -> Bool {
  opaque

  every at in 0..tree.links.size {
    if leads_to(at, person, tree, @is_checked)
        and @strengths.get(at) is some(strength)
        and strength >= minimum
        and @start_of(at, tree) is not none
        and @clashes.get(at) is some(none) {
      @keeps(at, person, tree)
        and @births.get(person) is some(some(birth))
        and every born in birth.days.first..=birth.days.last { @allows(at, born, tree, limits) }
    }
  }
}

pub spec fn Dating.is_complete(self, minimum: Int, tree: Tree, limits: Limits) -> Bool {
  every person in 0..tree.people.size { @is_settled(person, minimum, tree, limits) }
}

pub spec fn Dating.is_exact(self, tree: Tree, limits: Limits) -> Bool {
  @is_sound(tree, limits) and @is_complete(0, tree, limits)
}

// The birthdays of some people.
pub spec data History { minimum: Int, births: List<Int?> }

pub spec fn History.is_in(self, days: Span, person: Int) -> Bool {
  @births.get(person) is some(some(day)) and days.has(day)
}

pub spec fn History.begins_with(self, lives: [Life?], tree: Tree) -> Bool {
  lives.get(tree.applicant) is some(some(life)) and @is_in(life.birth, tree.applicant)
}

// Whether it has the applicant, and fits each checked link that meets its minimum and leads on from
// someone whom it has.
pub spec fn History.fits(self, dating: Dating, tree: Tree, limits: Limits) -> Bool {
  @begins_with(dating.lives, tree) and every at, link in tree.links {
    if tree.destination(link) is some(person)
        and leads_to(at, person, tree, dating.is_checked)
        and dating.strengths.get(at) is some(strength)
        and strength >= @minimum
        and @births.get(tree.source(link)) is some(some(day)) {
      dates.is_day(day)
        and @births.get(person) is some(some(born))
        and carries(at, Span { first: day, last: day }, born, dating.lives, tree, limits)
    }
  }
}

pub spec data Reached { flags: List<Bool> }

// Whether the applicant is reached, and each checked link that meets the minimum and leads on from
// someone reached is kept, and reaches another.
pub spec fn Reached.is_kept_by(self, dating: Dating, minimum: Int, tree: Tree) -> Bool {
  @flags.get(tree.applicant) == true and every at, link in tree.links {
    if tree.destination(link) is some(person)
        and leads_to(at, person, tree, dating.is_checked)
        and dating.strengths.get(at) is some(strength)
        and strength >= minimum
        and @flags.get(tree.source(link)) == true {
      dating.keeps(at, person, tree) and @flags.get(person) == true
    }
  }
}

// Whether no line of checked links that meet the minimum has a clash.
pub spec fn Dating.spares(self, minimum: Int, tree: Tree) -> Bool {
  opaque

  any reached: Reached { reached.is_kept_by(self, minimum, tree) }
}
