// What the genealogist supplies: the membership rules, surnames, register and evidence strengths.
import json { Json }
import unicode
import ./chronology
import ./dates { Date }
import ./tree { Evidence }

// Higher is stronger. A link with no evidence has strength 0.
pub type Strength = u32

pub data Society {
  name: Text,
  evidence: Map<Text, Strength>,
  clan_surnames: List<Text> = [],
  associated_surnames: List<Text> = [],
  approved_ancestors: List<ApprovedAncestor> = [],
  classes: List<Class>,  // best first
  date_limits: chronology.Limits = chronology.Limits {},
  // For a kind of evidence, other phrases that show a GEDCOM source's title to be of that kind.
  source_words: Map<Text, List<Text>> = Map(),
}

pub Society is Json

pub data ApprovedAncestor { id: Text, name: Text, born: Date? = none, died: Date? = none }

// An applicant is in a class if a line by any of its routes has no link below the minimum.
pub data Class { name: Text, minimum_strength: Strength, routes: List<Route> }

// `parents` and `adoption` have no default, so that only the society ever decides them.
pub data Route {
  to: Target,
  parents: Parents,
  adoption: Bool,
  // If any are listed, the line runs through such a spouse, and generations count from there.
  through_marriage: List<Standing> = [],
  max_generations: u32? = none,
}

pub type Target = approved_ancestor | clan_surname | associated_surname
pub type Parents = either | fathers_only | mothers_only
pub type Standing = current | widowed | divorced

// Rules that can't mean what the genealogist intended.
pub type Mistake =
  | no_classes
  | repeated_class(Text)
  | no_routes(Text)
  | minimum_out_of_reach(Text)
  | repeated_ancestor(Text)
  | blank_surname
  | unknown_kind(Text)
  | blank_phrase(Text)

pub Mistake is Shown {
  fn text(self) -> Text {
    match self {
      :no_classes => "there are no membership classes"
      :repeated_class(name) => "two classes are named \"{name}\""
      :no_routes(name) => "the class \"{name}\" has no routes"
      :minimum_out_of_reach(name) => "no kind of evidence meets the minimum of the class \"{name}\""
      :repeated_ancestor(id) => "two approved ancestors have the id \"{id}\""
      :blank_surname => "an accepted surname is blank"
      :unknown_kind(kind) => "source_words has \"{kind}\", which isn't a kind of evidence"
      :blank_phrase(kind) => "source_words has a blank phrase for \"{kind}\""
    }
  }
}

// An unknown field is refused, since a misspelled rule would otherwise be ignored.
pub fn read(source: [u8]) -> Society {
  society = json.decode_strict<Society>(source)
  society.validate()
  society
}

pub fn Society.validate(self) fails Mistake {
  if @classes.is_empty() { fail Mistake.no_classes }

  var names = Set<Text>()
  for class in @classes {
    if not names.add(class.name) { fail Mistake.repeated_class(class.name) }
    if class.routes.is_empty() { fail Mistake.no_routes(class.name) }
    if class.minimum_strength > 0 and @kinds_of_at_least(class.minimum_strength).is_empty() {
      fail Mistake.minimum_out_of_reach(class.name)
    }
  }

  var ids = Set<Text>()
  for ancestor in @approved_ancestors {
    if not ids.add(ancestor.id) { fail Mistake.repeated_ancestor(ancestor.id) }
  }

  // A blank spelling would match everyone whose surname is unknown.
  if Spellings.of(@clan_surnames + @associated_surnames).has("") { fail Mistake.blank_surname }

  for kind, phrases in @source_words {
    if not @evidence.has(kind) { fail Mistake.unknown_kind(kind) }
    if phrases.any(phrase => unicode.trim(phrase).is_empty()) { fail Mistake.blank_phrase(kind) }
  }
}

// A link is as strong as its best evidence. Weak records don't add up to a strong one, and a kind
// that the society doesn't list counts for nothing.
pub fn strength_of(society: Society, evidence: [Evidence]) -> Strength {
  claim is_rated(society, evidence, result)

  var best: Strength = 0
  for item in evidence {
    if society.evidence.get(item.kind) is some(strength) { best = max(best, strength) }
  }

  best
}

// Whether `strength` is that of the best evidence, or 0 if the society lists none of it.
pub spec fn is_rated(society: Society, evidence: [Evidence], strength: Strength) -> Bool {
  every item in evidence {
    if society.evidence.get(item.kind) is some(each) { each <= strength }
  } and (strength == 0 or any item in evidence { society.evidence.get(item.kind) == strength })
}

// The kinds of evidence that would bring a link up to `minimum`, strongest first.
pub fn Society.kinds_of_at_least(self, minimum: Strength) -> List<Text> {
  var kinds = @evidence.entry_list().filter(kind => kind.value >= minimum)
  kinds.sort_by(kind => -Int(kind.value))
  kinds.map(kind => kind.key)
}

// Accepted spellings. Case and the space around a name are ignored, and nothing else is guessed.
pub type Spellings { keys: Set<Text> }

pub fn Spellings.of(surnames: [Text]) -> Spellings {
  claim every surname: Text { result.has(surname) == is_listed(surnames, surname) }

  Spellings { keys: Set.of(surnames.map(surname => unicode.name_key(surname))) }
}

pub fn Spellings.has(self, surname: Str) -> Bool { @keys.has(unicode.name_key(surname)) }

pub spec fn is_listed(spellings: [Text], surname: Text) -> Bool {
  any spelling in spellings { unicode.name_key(spelling) == unicode.name_key(surname) }
}
