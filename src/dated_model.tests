// Compares screening with a model, on dated families whose lines meet. The model lists every line,
// writes its dates as inequalities, and shares no code with the library.
import random
import ./cautions
import ./chronology { LinkConflict }
import ./dates { Date }
import ./families { Family, random_conflicts, random_dated_family }
import ./generations { Clash }
import ./inequalities { Inequalities, today, year }
import ./screening { Screening }

// The unknown days of one life.
data Days { birth: Size, death: Size }

fn Inequalities.unknown(edit self) -> Size {
  @count += 1
  @count - 1
}

fn Family.fit_date(self, edit bounds: Inequalities, day: Size, date: Date?) {
  written = "{date else return}"
  start = (written.last_bytes(4).to_int() else panic("a drawn date is a year")) * year
  slack = if written.starts_with("about") { Int(@limits.about_years) * year } else { 0 }
  bounds.at_most(day, 0, today)
  if written.starts_with("before") {
    bounds.at_most(day, 0, start - 1)
  } else if written.starts_with("after") {
    bounds.at_most(0, day, -start - year)
  } else {
    bounds.between(day, 0, start - slack, start + year - 1 + slack)
  }
}

fn Family.add_life_with(
  self,
  edit bounds: Inequalities,
  person: Int,
  has_register_dates: Bool,
) -> Days {
  days = Days { birth: bounds.unknown(), death: bounds.unknown() }
  bounds.at_most(days.birth, 0, today)
  bounds.between(days.death, days.birth, 0, (Int(@limits.longest_life) + 1) * year - 1)
  if person == 0 { bounds.at_most(0, days.death, -today) }

  @fit_date(edit bounds, days.birth, @people[person].born)
  @fit_date(edit bounds, days.death, @people[person].died)
  if has_register_dates {
    @fit_date(edit bounds, days.birth, @approved.born)
    @fit_date(edit bounds, days.death, @approved.died)
  }

  days
}

fn Family.could_live(self, person: Int, has_register_dates: Bool) -> Bool {
  var bounds = Inequalities {}
  _ = @add_life_with(edit bounds, person, has_register_dates)
  bounds.can_all_hold()
}

pub fn could_apply(family: Family) -> Bool { family.could_live(0, false) }

fn Family.is_approved(self, person: Int) -> Bool {
  @people[person].approved_as == "A" and @could_live(person, true)
}

// Who is rightly given as the approved ancestor, if anyone is.
pub fn approved_id(family: Family) -> Text? {
  family.people.first_where(person => family.is_approved(position(person.id)))?.id
}

fn Family.add_life(self, edit bounds: Inequalities, person: Int) -> Days {
  @add_life_with(edit bounds, person, @is_approved(person))
}

// Whether the person may outlive the application. If no life fits them, a given death decides.
pub fn is_living(family: Family, id: Str) -> Bool {
  if not family.could_live(position(id), false) { return family.people[position(id)].died is none }

  var bounds = Inequalities {}
  days = family.add_life(edit bounds, position(id))
  bounds.at_most(0, days.death, -today - 1)
  bounds.can_all_hold()
}

// A link, as a line follows it. `link` counts the parentages and then the marriages.
data Hop { link: Int, from: Int, to: Int }

fn position(id: Str) -> Int { id.to_int() else panic("an id is a position") }

// Each link's hop. A marriage of the applicant's starts from the applicant.
fn Family.hops(self) -> List<Hop> {
  ends = @parentages.map(link => (position(link.child), position(link.parent)))
    + @marriages.map(link => {
      one = position(link.spouses.0)
      other = position(link.spouses.1)
      (min(one, other), max(one, other))
    })

  List.filled_by(ends.size, link => Hop { link, from: ends[link].0, to: ends[link].1 })
}

fn Family.is_marriage(self, hop: Hop) -> Bool { hop.link >= @parentages.size }

fn Family.add_link(self, edit bounds: Inequalities, hop: Hop, from: Days, to: Days) {
  if @is_marriage(hop) {
    wedding = bounds.unknown()
    bounds.at_most(wedding, 0, today)
    @fit_date(edit bounds, wedding, @marriages[hop.link - @parentages.size].date)
    for spouse in [from, to] {
      bounds.at_most(spouse.birth, wedding, -Int(@limits.youngest_spouse) * year)
      bounds.at_most(wedding, spouse.death, 0)
    }

    return
  }

  link = @parentages[hop.link]
  bounds.at_most(to.birth, from.birth, -1)
  bounds.at_most(
    from.birth,
    to.death,
    if link.role == :father and not link.adopted { 310 } else { 0 },
  )
  if not link.adopted {
    oldest = Int(if link.role == :father { @limits.oldest_father } else { @limits.oldest_mother })
    bounds.between(
      from.birth,
      to.birth,
      Int(@limits.youngest_parent) * year,
      (oldest + 1) * year - 1,
    )
  }
}

// Whether some life of the person at whom the lines all end would fit each of them.
fn Family.could_end_alike(self, lines: [List<Hop>]) -> Bool {
  var bounds = Inequalities {}
  end = @add_life(edit bounds, lines[0][lines[0].size - 1].to)
  for line in lines { @add_line(edit bounds, line, end) }
  bounds.can_all_hold()
}

fn Family.add_line(self, edit bounds: Inequalities, line: [Hop], end: Days) {
  var to = end
  for _, hop in reverse line {
    from = @add_life(edit bounds, hop.from)
    @add_link(edit bounds, hop, from, to)
    to = from
  }
}

// Whether the stretch is impossible, and its first link pushes the last child's birth toward the
// conflict.
fn Family.explains(self, stretch: [Hop], conflict: LinkConflict) -> Bool {
  child = stretch[stretch.size - 1].from
  below = stretch[..stretch.size - 1]
  not @could_end_alike([stretch])
    and @kindest_birth(child, below, conflict) != @kindest_birth(child, below[1..], conflict)
}

// Of the birthdays that the line allows the child, the one that comes nearest to avoiding the
// conflict.
fn Family.kindest_birth(self, child: Int, line: [Hop], conflict: LinkConflict) -> Int? {
  var bounds = Inequalities {}
  days = @add_life(edit bounds, child)
  @add_line(edit bounds, line, days)
  if conflict == :parent_too_young {
    bounds.most_after(days.birth, 0)
  } else {
    -(try bounds.most_after(0, days.birth))
  }
}

// Whether one life for each person would fit all the hops.
fn Family.could_all_hold(self, hops: [Hop]) -> Bool {
  var bounds = Inequalities {}, lives = Map<Int, Days>()
  for hop in hops {
    for person in [hop.from, hop.to] {
      if not lives.has(person) { lives[person] = @add_life(edit bounds, person) }
    }

    [from, to] =
      [hop.from, hop.to].filter_map(person => lives.get(person)) else panic("both were added")
    @add_link(edit bounds, hop, from, to)
    if @is_current_marriage(hop) { bounds.at_most(0, to.death, -today - 1) }
  }

  bounds.can_all_hold()
}

fn Family.is_current_marriage(self, hop: Hop) -> Bool {
  @is_marriage(hop)
    and hop.from == 0
    and not @marriages[hop.link - @parentages.size].divorced
    and is_living(self, "{hop.to}")
}

fn Family.is_possible(self, hop: Hop) -> Bool { hop.from != hop.to and @could_end_alike([[hop]]) }

// The person, and all whom they descend from by some of `hops`.
fn Family.ancestors(self, person: Int, hops: [Hop]) -> Set<Int> {
  var ancestors = Set<Int>.of([person])
  for _ in @people {
    for each in hops {
      if not @is_marriage(each) and ancestors.has(each.from) { _ = ancestors.add(each.to) }
    }
  }

  ancestors
}

// Whether the hop is a parentage whose parent descends from the child, by some of `hops`.
fn Family.closes_loop(self, hop: Hop, hops: [Hop]) -> Bool {
  not @is_marriage(hop) and @ancestors(hop.to, hops).has(hop.from)
}

// The rating of the strongest line of `hops` that ends with `last`, or -1 if there's none.
fn Family.best_rating(self, last: Hop, hops: [Hop]) -> Int {
  for rating in reverse 0..@strength(last.link) + 1 {
    strong = hops.filter(hop => @strength(hop.link) >= rating)
    if last.from == 0 { return rating }
    if @is_marriage(last) { break }
    if strong.any(first => first.from == 0 and @ancestors(first.to, strong).has(last.from)) {
      return rating
    }
  }

  -1
}

fn Family.is_dated(self, person: Int) -> Bool {
  @kindest_birth(person, [], :parent_too_young) != today
    or @kindest_birth(person, [], :parent_too_old) is not none
}

// The link that the dates blame, if the hop is the weakest of a loop that touches no other as
// strong.
fn Family.blamed_for_loop(self, weakest: Hop, possible: [Hop]) -> Hop? {
  strength = @strength(weakest.link)
  strong = possible.filter(hop => @strength(hop.link) >= strength)
  if not @closes_loop(weakest, strong) { return none }
  ring = strong.filter(
    hop => not @is_marriage(hop)
      and @ancestors(weakest.to, strong).has(hop.from)
      and @ancestors(hop.to, strong).has(weakest.from)
  )
  if Set.of(ring.map(hop => hop.from)).size < ring.size { return none }
  if ring.count(hop => @is_dated(hop.from)) < 2 { return none }

  entries = possible.filter(
    hop => not ring.has(hop)
      and ring.any(each => each.to == hop.to)
      and @best_rating(hop, possible) >= 0
  )
  entry = if ring.any(hop => hop.from == 0) {
    0
  } else {
    (try entries.min_by(hop => (-@best_rating(hop, possible), "{hop.to}"))).to
  }

  stretch = try @first_impossible_stretch(entry, ring)
  oldest = stretch[stretch.size - 1]
  if @best_rating(oldest, possible.filter(hop => hop != stretch[0])) > strength { return none }
  oldest
}

// Tries every stretch that has nobody twice, and the shortest first.
fn Family.first_impossible_stretch(self, entry: Int, ring: [Hop]) -> List<Hop>? {
  var walk = List<Hop>()
  for _ in 0..2 * ring.size {
    person = walk.last()?.to else entry
    walk += ring.filter(hop => hop.from == person)
    for size in 1..ring.size {
      stretch = copy walk.last_items(size)
      if not @could_end_alike([stretch]) { return stretch }
    }
  }

  none
}

// Every line from the applicant that ends with `last`, and uses only `kept` before that.
fn Family.lines_ending(self, last: Hop, kept: [Hop]) -> List<List<Hop>> {
  var lines = List<List<Hop>>()
  if last.from == 0 { lines.push([last]) }
  if @is_marriage(last) { return lines }

  for hop in kept {
    if hop.to != last.from { continue }
    for line in @lines_ending(hop, kept) { lines.push(line + [last]) }
  }

  lines
}

fn Family.rating(self, line: [Hop]) -> Int {
  line.map(hop => @strength(hop.link)).min() else panic("a line has a link")
}

// The lines that end with each link, given the links that were kept.
data Lines { kept: List<Hop>, ending: List<List<List<Hop>>>, ratings: List<Int> }

// A link that no line reaches is rated -1.
fn Family.lines(self, kept: [Hop]) -> Lines {
  ending = @hops().map(hop => @lines_ending(hop, kept))
  Lines {
    kept,
    ending,
    ratings: ending.map(lines => lines.map(line => @rating(line)).max() else -1),
  }
}

fn Family.at_least(self, rating: Int, lines: [List<Hop>]) -> List<List<Hop>> {
  lines.filter(line => @rating(line) >= rating)
}

// A link is judged by the strongest lines that end with it.
fn Family.strongest(self, hop: Hop, lines: Lines) -> List<List<Hop>> {
  @at_least(lines.ratings[hop.link], lines.ending[hop.link])
}

// The lines that end with `other`, and that the hop has to agree with: the stronger ones if it's
// kept, and otherwise its strongest, unless those are weaker.
fn Family.opposing(self, hop: Hop, other: Hop, lines: Lines) -> List<List<Hop>> {
  rating = lines.ratings[hop.link]
  if other == hop or other.to != hop.to or lines.ratings[other.link] < rating { return [] }
  if lines.kept.has(other) and lines.ratings[other.link] > rating {
    @at_least(rating + 1, lines.ending[other.link])
  } else {
    @strongest(other, lines)
  }
}

// The line, and every way that it can go on by some of `hops`.
fn Family.continued(self, line: List<Hop>, hops: [Hop]) -> List<List<Hop>> {
  onward = hops.filter(hop => not @is_marriage(hop) and hop.from == line[line.size - 1].to)
  [line] + onward.flat_map(hop => @continued(line + [hop], hops))
}

// Whether a line that ends with the hop, and goes on by the links of stronger lines, is impossible,
// or disagrees with a stronger line that's usable, or with one that such a link has to agree with.
fn Family.spoils_the_rest(self, hop: Hop, lines: Lines, fitting: [Hop]) -> Bool {
  rating = lines.ratings[hop.link]
  stronger = lines.kept.filter(other => lines.ratings[other.link] > rating)
  @strongest(hop, lines).flat_map(line => @continued(line, stronger)).any(line => {
    last = line[line.size - 1]
    usable = stronger
      .filter(other => other.to == last.to)
      .flat_map(other => @at_least(rating + 1, lines.ending[other.link]))
    lost = fitting
      .filter(other => last != hop and not lines.kept.has(other))
      .flat_map(other => @opposing(last, other, lines))
    @disagree([line], usable + lost)
  })
}

pub type Finding =
  | usable
  | impossible
  | ends_a_stretch
  | in_a_loop
  | along_line
  | between_lines
  | further_up

// What should become of each link, but for lines that are only to blame together. A link is judged
// by the lines that lead to it and by stronger ones, so `lines` can be taken from the library: if
// it's wrong, it's wrong first about a younger or a stronger link.
fn Family.findings(self, lines: Lines) -> List<Finding> {
  hops = @hops()
  possible = hops.filter(hop => @is_possible(hop))
  blamed = possible.filter_map(hop => @blamed_for_loop(hop, possible))
  left = possible.filter(hop => not blamed.has(hop))
  sound = left.filter(
    hop => not @closes_loop(hop, left.filter(other => @strength(other.link) >= @strength(hop.link)))
  )
  fitting = sound.filter(hop => @strongest(hop, lines).all(line => @could_end_alike([line])))
  hops.map(hop => {
    if not possible.has(hop) { return :impossible }
    if blamed.has(hop) { return :ends_a_stretch }
    if not sound.has(hop) { return :in_a_loop }
    if not fitting.has(hop) { return :along_line }

    rivals =
      fitting.filter(other => @disagree(@strongest(hop, lines), @opposing(hop, other, lines)))
    if rivals.any(other => lines.kept.has(other)) { return :between_lines }
    if @spoils_the_rest(hop, lines, fitting) { return :further_up }
    if rivals.is_empty() { :usable } else { :between_lines }
  })
}

// Whether the hop joins a stronger line, and some way on from there disagrees with a line through a
// link, this or another, that's at least as strong and has also yielded.
fn Family.shares_the_blame(self, hop: Hop, lines: Lines, findings: [Finding]) -> Bool {
  rating = lines.ratings[hop.link]
  stronger = lines.kept.filter(other => lines.ratings[other.link] > rating)
  yielded = @hops()
    .filter(other => findings[other.link] == :further_up and lines.ratings[other.link] >= rating)
  onward = lines.kept.filter(other => lines.ratings[other.link] >= rating) + yielded
  ours = @strongest(hop, lines).flat_map(line => @continued(line, stronger))
  theirs =
    yielded.flat_map(other => @strongest(other, lines)).flat_map(line => @continued(line, onward))
  (hop.to == 0 or stronger.any(other => other.to == hop.to))
    and ours.any(
      line => @disagree([line], theirs.filter(other => other.last()?.to == line.last()?.to))
    )
}

fn Family.disagree(self, lines: [List<Hop>], others: [List<Hop>]) -> Bool {
  lines.any(line => others.any(other => not @could_end_alike([line, other])))
}

fn finding_in(screening: Screening, hop: Hop) -> Finding {
  match screening.faults[hop.link] {
    none => :usable
    some(:own_ancestor) if hop.from != hop.to => :in_a_loop
    some(:clash_in_loop(_)) => :ends_a_stretch
    some(:clash(:along_line(_, _))) => :along_line
    some(:clash(:between_lines(_))) => :between_lines
    some(:clash(:further_up(_))) => :further_up
    else => :impossible
  }
}

// Checks all that the screening says, and returns what became of each link.
pub fn check_screening(family: Family, screening: Screening) -> List<Finding> {
  for person, screened in screening.people {
    expect (screened.lifetime is :possible(_)) == family.could_live(person, false)
    expect (screened.approval is :confirmed(_)) == family.is_approved(person)
  }

  hops = family.hops()
  lines = family.lines(hops.filter(hop => screening.faults[hop.link] is none))
  findings = hops.map(hop => finding_in(screening, hop))
  for at, expected in family.findings(lines) {
    if findings[at] == :further_up and expected is :usable | :between_lines {
      expect family.shares_the_blame(hops[at], lines, findings)
    } else {
      expect findings[at] == expected
    }
  }

  // Whatever their ratings, the usable lines to anyone are possible, and agree.
  for person in 0..family.people.size {
    usable = lines.kept.filter(hop => hop.to == person).flat_map(hop => lines.ending[hop.link])
    expect usable.is_empty() or family.could_end_alike(usable)
  }

  for hop in hops {
    if screening.faults[hop.link] is some(:clash(clash)) {
      expect family.names_the_right_link(hop, clash, lines)
    }
  }

  findings
}

fn Family.names_the_right_link(self, hop: Hop, clash: Clash, lines: Lines) -> Bool {
  hops = @hops()
  rating = lines.ratings[hop.link]
  stronger = lines.kept.filter(other => lines.ratings[other.link] > rating)
  match clash {
    :along_line(conflict, origin) => @strongest(hop, lines)
      .any(line => line.find(hops[origin]) is some(at) and @explains(line[at..], conflict))
    :between_lines(other) => {
      rivals =
        stronger.filter(each => @disagree(@strongest(hop, lines), @opposing(hop, each, lines)))
      @disagree(@strongest(hop, lines), @opposing(hop, hops[other], lines))
        and (rivals.is_empty() or rivals.has(hops[other]))
    }
    :further_up(other) => {
      joined = stronger.filter(each => each.to == hop.to)
      strongest = joined.max_by(each => lines.ratings[each.link])
        else return hop.to == 0 and hops[other].from == 0 and stronger.has(hops[other])

      strongest.link == other
    }
  }
}

fn check_random_family(edit rng: random.Rng) -> List<Finding> {
  family = random_conflicts(edit rng)
  check_screening(family, screening.screen(family.society([]), family.tree()))
}

test "just those links are set aside that the model can find no days for" (seed: u64) {
  var rng = random.new(seed)
  for _ in 0..20 { _ = check_random_family(edit rng) }
}

test "a clash is counted back from a link whose dates make it so" (seed: u64) {
  var rng = random.new(seed)
  for _ in 0..10 {
    family = families.random_dated_line(edit rng)
    _ = check_screening(family, screening.screen(family.society([]), family.tree()))
  }
}

test "a loop loses the link that its dates blame, or else its weakest" (seed: u64) {
  var rng = random.new(seed)
  for _ in 0..10 {
    family = families.random_tangled_loops(edit rng)
    _ = check_screening(family, screening.screen(family.society([]), family.tree()))
  }
}

test "the drawn families have every kind of finding" {
  var rng = random.new(1), findings = List<Finding>()
  for _ in 0..2000 { findings += check_random_family(edit rng) }
  for kind in Finding.all { expect findings.count(finding => finding == kind) >= 10 }
}

// Whether a line that has one link set aside, and is otherwise usable, is stronger in `mended`.
pub fn strengthens_a_lost_line(family: Family, mended: Family, is_usable: [Bool]) -> Bool {
  lines = family.lines(family.hops().filter(hop => is_usable[hop.link]))
  family.hops()
    .filter(hop => not is_usable[hop.link])
    .flat_map(hop => lines.ending[hop.link])
    .flat_map(line => family.continued(line, lines.kept))
    .any(line => mended.rating(line) > family.rating(line))
}

fn usable_links(family: Family) -> List<Bool> {
  screening.screen(family.society([]), family.tree()).faults.map(fault => fault is none)
}

fn check_better_records(edit rng: random.Rng, family: Family) {
  is_usable = usable_links(family)
  lines = family.lines(family.hops().filter(hop => is_usable[hop.link]))
  for line in lines.kept.flat_map(hop => lines.ending[hop.link]) {
    links = line.map(hop => hop.link)
    mended = family.strengthened(links, 3 + 3 * rng.below(3))
    if strengthens_a_lost_line(family, mended, is_usable) { continue }
    is_still_usable = usable_links(mended)
    expect links.all(link => is_still_usable[link])
  }
}

test "better records leave a line usable, unless they strengthen one that was set aside" (
  seed: u64,
) {
  var rng = random.new(seed)
  for _ in 0..10 {
    family = random_conflicts(edit rng)
    check_better_records(edit rng, family)
  }
}

type Contradiction = nowhere | on_the_lines | with_a_side_branch

fn check_contradictions(edit rng: random.Rng) -> Contradiction {
  family = random_dated_family(edit rng)
  screened = screening.screen(family.society([]), family.tree())
  kept = family.hops().filter(hop => screened.faults[hop.link] is none)
  on_lines = kept.filter(hop => not family.lines_ending(hop, kept).is_empty())
  for caution in cautions.find(family.society([]), family.tree(), screened) {
    :contradiction(links) = caution else continue
    named = kept.filter(hop => links.has(hop.link))
    expect named.size == links.size and not family.could_all_hold(named)
    if family.could_all_hold(on_lines) { return :with_a_side_branch }

    // A side branch never hides a contradiction in the applicant's own lines.
    expect named.all(hop => on_lines.has(hop))
    return :on_the_lines
  }

  expect family.could_all_hold(kept)
  :nowhere
}

test "a contradiction is pointed out just when no days fit all the usable links" (seed: u64) {
  var rng = random.new(seed)
  for _ in 0..10 { _ = check_contradictions(edit rng) }
}

test "the drawn families have contradictions" {
  var rng = random.new(1), found = List<Contradiction>()
  for _ in 0..1000 { found.push(check_contradictions(edit rng)) }
  for kind in Contradiction.all { expect found.count(each => each == kind) >= 10 }
}
