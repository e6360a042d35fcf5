// Which of the society's kinds of evidence a source is, going by its title.
import unicode
import ../society { Society, Strength }

// The phrases include the kind's own name, and are in the form that `spaced` gives.
pub type Kind { pub readonly name: Text, strength: Strength, phrases: List<Text> }

// In the society's order.
pub fn kinds_of(society: Society) -> List<Kind> {
  var kinds = List<Kind>()
  for name, strength in society.evidence {
    var phrases: List<Text> = [name]
    if society.source_words.get(name) is some(more) { phrases += more }
    kinds.push(Kind { name, strength, phrases: phrases.map(phrase => spaced(phrase)) })
  }

  kinds
}

// The position of the weakest kind that the title mentions, or of the first on a tie.
pub fn weakest_in(title: Str, kinds: [Kind]) -> Size? {
  claim if result is some(found) { found < kinds.size and kinds[found].is_in(spaced(title)) }
  claim every at, kind in kinds {
    if kind.is_in(spaced(title)) {
      result is some(found)
        and (kinds[found].strength < kind.strength
          or (kinds[found].strength == kind.strength and found <= at))
    }
  }

  words = spaced(title)
  var weakest: Size? = none
  for at, kind in kinds {
    if not kind.is_in(words) { continue }
    if weakest is some(other) and kinds[other].strength <= kind.strength { continue }
    weakest = at
  }

  weakest
}

// A kind may have a blank name, which mustn't match every title.
fn Kind.is_in(self, words: Str) -> Bool {
  @phrases.any(phrase => not phrase.is_blank() and words.contains(phrase))
}

// Folds the case, and puts one space on each side of every word and punctuation mark. One such text
// can then only contain another as whole words.
fn spaced(text: Str) -> Text {
  var words = " "
  for c in unicode.name_key(text).chars {
    if is_in_word(c) {
      words.push_char(c)
      continue
    }

    if not words.ends_with(" ") { words.push(' ') }
    if not c.is_space() { words.add("{c} ") }
  }

  if not words.ends_with(" ") { words.push(' ') }
  words
}

fn is_in_word(c: Char) -> Bool {
  unicode.is_letter(c)
    or unicode.is_digit(c)
    or unicode.category(c) is :nonspacing_mark | :spacing_mark
}
