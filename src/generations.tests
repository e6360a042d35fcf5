// Compares screening with a model, on single lines with vague and missing dates. The model writes
// each rule as an inequality between days, and asks whether they can all hold together.
import random
import ./inequalities { Inequalities, today, year }
import ./samples { father, marriage, person, society_with, tree_of }
import ./screening
import ./tree { Marriage, Parentage, Person }

// Adds an unknown day, and returns it with a date near `near` that it has to fit, or a blank.
fn Inequalities.new_day(edit self, edit rng: random.Rng, near: Int) -> (Size, Text) {
  day = @count
  @count += 1
  start = near * year
  written: Text = match rng.below(9) {
    0 | 1 => {
      @between(day, 0, start, start + year - 1)
      "{near}"
    }
    2 => {
      @between(day, 0, start - 5 * year, start + 6 * year - 1)
      "about {near}"
    }
    3 => {
      @at_most(day, 0, start - 1)
      "before {near}"
    }
    4 => {
      @at_most(0, day, -start - year)
      "after {near}"
    }
    else => ""
  }

  if written != "" { @at_most(day, 0, today) }
  (day, written)
}

fn check_random_line(edit rng: random.Rng) {
  var bounds = Inequalities {}
  var people = List<Person>()
  var parentages = List<Parentage>()
  var marriages = List<Marriage>()
  var lives = List<(Size, Size)>(), near = 1900 + rng.below(120)
  for at in 0..2 + rng.below(4) {
    (birth, born) = bounds.new_day(edit rng, near)
    (death, died) = bounds.new_day(edit rng, near + rng.below(110))
    people.push(person("{at}", born, died))
    lives.push((birth, death))
    bounds.at_most(birth, 0, today)
    bounds.between(death, birth, 0, 121 * year - 1)

    if at == 0 {
      bounds.at_most(0, death, -today)
    } else if at == 1 and rng.below(3) == 0 {
      (wedding, date) = bounds.new_day(edit rng, near + 20 + rng.below(60))
      marriages.push(marriage("0", "1", date))
      bounds.at_most(wedding, 0, today)
      for (spouse_birth, spouse_death) in lives {
        bounds.at_most(spouse_birth, wedding, -12 * year)
        bounds.at_most(wedding, spouse_death, 0)
      }
    } else {
      is_father = rng.below(2) == 0
      adopted = rng.below(5) == 0
      parentages.push(Parentage {
        ..father("{at - 1}", "{at}"),
        role: if is_father { :father } else { :mother },
        adopted,
      })

      child = lives[at - 1].0
      bounds.at_most(birth, child, -1)
      bounds.at_most(child, death, if is_father and not adopted { 310 } else { 0 })
      if not adopted {
        bounds.between(child, birth, 12 * year, (if is_father { 101 } else { 61 }) * year - 1)
      }
    }

    near -= rng.below(if rng.below(2) == 0 { 20 } else { 100 })
  }

  faults = screening.screen(society_with([]), tree_of(people, parentages, marriages)).faults
  expect faults.all(fault => fault is none) == bounds.can_all_hold()
}

test "a line is left whole exactly when some choice of days fits all of it" (seed: u64) {
  var rng = random.new(seed)
  for _ in 0..30 { check_random_line(edit rng) }
}
