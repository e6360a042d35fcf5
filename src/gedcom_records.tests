// Adds records to tangled GEDCOM files, and asks the model of those files which are to be refused.
import random
import ./gedcom_model { person_count, random_file }
import ./records
import ./samples
import ./tree { Role }

test "a record makes a birth link just for a parent who isn't marked otherwise" (seed: u64) {
  var rng = random.new(seed)
  drawn = random_file(edit rng)
  family = drawn.tree()
  for parent in 0..person_count {
    for child in 0..person_count {
      is_linked = drawn.links().any(
        link => link.from == child and link.to == parent and link.bond is :parentage(:mother, _)
      )
      record = "I{parent} as mother of I{child}: 1"
      amended = records.add(samples.society_with([]), family, [record]) catch _ {
        expect drawn.is_marked(parent, child) and not is_linked
        continue
      }

      expect amended.links.size == family.links.size + if is_linked { 0 } else { 1 }
      expect is_linked or not drawn.is_marked(parent, child)
    }
  }
}

test "a record makes a marriage just for two who share no family with a divorce" (seed: u64) {
  var rng = random.new(seed)
  drawn = random_file(edit rng)
  family = drawn.tree()
  for one in 0..person_count {
    for other in 0..person_count {
      theirs =
        drawn.links().filter(link => not link.is_parentage() and link.other_than(one) == other)
      is_refused = if theirs.is_empty() {
        drawn.are_divorced(one, other)
      } else {
        theirs.any(link => link.bond != theirs[0].bond)
      }

      record = "marriage of I{one} and I{other}: 1"
      amended = records.add(samples.society_with([]), family, [record]) catch _ {
        expect is_refused
        continue
      }

      expect not is_refused and amended.added[0].made_link == theirs.is_empty()
    }
  }
}

test "a record of an adoption is never refused, and never changes a birth link" (seed: u64) {
  var rng = random.new(seed)
  family = random_file(edit rng).tree()
  for parent in 0..person_count {
    for role in Role.all {
      record = "I{parent} as adoptive {role.name} of I0: 1"
      amended = records.add(samples.society_with([]), family, [record])
      expect amended.links[amended.added[0].link].bond == :parentage(role, true)
      expect births_in(amended) == births_in(family)
    }
  }
}

fn births_in(family: tree.Tree) -> List<tree.Link> {
  family.links.filter(link => link.bond is :parentage(_, false))
}
