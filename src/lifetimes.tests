import ./samples { person, society_with, tree_of }
import ./tree { Person }

fn approval(ancestor: Person) -> Approval {
  screen_people(society_with([]), tree_of([person("me"), ancestor], []))[1].approval
}

test "an approved ancestor has to be in the register, with dates that agree" {
  expect approval(person("x", "about 1703", approved_as: "B")) == :confirmed(1)
  expect approval(person("x", "1703", approved_as: "B")) == :dates_disagree(1)
  expect approval(person("x", "", "1747", approved_as: "B")) == :dates_disagree(1)
  expect approval(person("x", approved_as: "C")) == :not_in_register
  expect approval(person("Ann Gunn", "1700", "1746")) == :unclaimed
}
