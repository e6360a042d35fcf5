// Which line yields, where lines reach the same person. A link is *new* until a line has reached
// it, and it's judged just once, when the strongest of its lines does.
part of generations

// What the new links to a person have to agree with. In each, an origin is the link to name for
// that end. The ends may have crossed, where lines disagree.
type Rivals {
  kept: Birth,       // what the stronger lines allow
  lost: Birth,       // the same, of those that have lost their links to this person
  equal: Birth,      // what the new links themselves allow
  room: Birth?,      // what the stronger lines need further up
  strongest: Size?,  // the link by which the strongest of them reaches this person
}

// `links` lead to a person whose own dates allow `life`.
fn Dating.rivals(
  self,
  person: Size,
  links: [Size],
  arrivals: [Arrival],
  life: Life,
  room: Birth?,
  tree: Tree,
  limits: Limits,
) -> Rivals {
  proved require @is_sound(tree, limits), @are_arrivals(arrivals, person, tree, limits)
  proved require every at in links { leads_to(at, person, tree, @is_checked) }
  claim @are_rivals(result, person, tree, limits)
  claim every history: History {
    if history.agrees_with(self, tree)
        and history.fits_room(room, person)
        and history.is_in(life.birth, person)
        and every arrival in arrivals { history.is_in(arrival.birth.days, person) } {
      history.fits_rivals(result, person)
    }
  }

  var kept = Birth { days: life.birth }, lost = kept, equal = kept
  for at in links {
    days = @allowed[at] else continue
    if @clashes[at] is none {
      kept = kept.within(Birth.by(at, days))
    } else {
      lost = lost.within(Birth.by(at, days))
    }
  }

  var strongest: Arrival? = none
  for arrival in arrivals {
    if @allowed[arrival.link] is none {
      equal = equal.within(Birth.by(arrival.link, arrival.birth.days))
    } else if not (strongest is some(other) and other.rating >= arrival.rating) {
      strongest = arrival
    }
  }

  Rivals { kept, lost, equal, room, strongest: strongest?.link }
}

// Why a new link that allows `days` has to yield, if it does. A usable line is named if possible.
fn Rivals.clash_with(self, days: Span) -> Clash? {
  if @kept.obstacle_to(days) is some(other) { return :between_lines(other) }

  // No link has to lead to the applicant, so there the stronger line may be named by its next.
  if @room is some(room) and room.obstacle_to(days) is some(next) {
    return :further_up(@strongest else next)
  }

  :between_lines(try (@lost.obstacle_to(days) else @equal.obstacle_to(days)))
}

fn Birth.by(link: Size, days: Span) -> Birth {
  Birth { days, first_origin: link, last_origin: link }
}

// The origin of an end that `days` falls short of.
fn Birth.obstacle_to(self, days: Span) -> Size? {
  if days.last < @days.first {
    @first_origin
  } else if days.first > @days.last {
    @last_origin
  } else {
    none
  }
}

// Narrows the room of each person on a line to the birthdays that fit all the usable lines from
// there up, and keep those agreeing with the lines that they were judged against. A weaker line has
// to leave them one of those.
fn Dating.find_rooms(self, edit rooms: List<Birth?>, plan: Plan, tree: Tree, limits: Limits) {
  proved require @is_sound(tree, limits), plan.suits(self, tree)
  claim every history: History {
    if history.foretells(self, history.minimum, old rooms, tree, limits) {
      history.fits_rooms(rooms)
    }
  }

  for _, person in reverse plan.order {
    invariant every history: History {
      if history.foretells(self, history.minimum, old rooms, tree, limits) {
        history.fits_rooms(rooms)
      }
    }

    birth = @births[person] else continue
    room = narrow(edit rooms[person], birth)
    for at in plan.links_to[person] {
      invariant every history: History {
        if history.foretells(self, history.minimum, old rooms, tree, limits) {
          history.fits_rooms(rooms) and history.is_in(room.days, person)
        }
      }

      :parentage(role, is_adoption) = tree.links[at].bond else continue
      if not @holds(at) { continue }

      parent = Life { ..@life_of(person), birth: room.days.overlap(@agreed[at]) }
      days = chronology.limits_on_child(parent, role, is_adoption, limits)
      prove every history: History {
        if history.foretells(self, history.minimum, old rooms, tree, limits) {
          history.is_in(days, tree.links[at].from)
        }
      } by {
        prove @is_fair(at, @allowed[at], @clashes[at], tree, limits)
        prove @births[tree.links[at].from] is not none
        prove history.births.get(tree.links[at].from) is some(some(day))
          and history.births.get(person) is some(some(born))
          and parent.birth.has(born)
          and chronology.could_be_parent(born, parent.last_day, day, role, is_adoption, limits)
      }

      _ = narrow(edit rooms[tree.links[at].from], Birth.by(at, days))
    }
  }
}

// Whether a line has reached the link, and kept it.
fn Dating.holds(self, at: Size) -> Bool { @allowed[at] is not none and @clashes[at] is none }

fn narrow(edit room: Birth?, birth: Birth) -> Birth {
  narrowed = if room is some(known) { known.within(birth) } else { birth }
  room = narrowed
  narrowed
}

// Weaker lines that each had room, but that together with the stronger lines which they joined
// leave `person` no birthday. The ends of `birth` have crossed.
type Dispute { person: Size, birth: Birth }

// Narrows the rooms to what a disputed trial's lines ask of each person, carried up the stronger
// lines. Each side of a dispute then leaves the other no room, so both yield in the next trial.
fn Dating.shut_out(
  self,
  edit rooms: List<Birth?>,
  take asked: List<Birth?>,
  disputes: [Dispute],
  plan: Plan,
  tree: Tree,
  limits: Limits,
) {
  for dispute in disputes { asked[dispute.person] = dispute.birth }
  for person in plan.order {
    if @births[person] is none { continue }
    for at in plan.links_to[person] {
      :parentage(role, is_adoption) = tree.links[at].bond else continue
      if @holds(at) and asked[tree.links[at].from] is some(child) {
        days = chronology.limits_on_parent(child.days, @life_of(person), role, is_adoption, limits)
        _ = narrow(edit asked[person], Birth.by(at, days))
      }
    }

    if asked[person] is some(birth) { _ = narrow(edit rooms[person], birth) }
  }
}
