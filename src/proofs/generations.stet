// Why carrying dates up is right. Each person is settled once, after their children, and settling
// someone changes only their birth and the clashes of the links that lead to them.
part of generations

// Whether `links` has, in order, just those of the first `count` links that lead to the person.
spec fn are_links_to(
  links: [Size],
  person: Size,
  tree: Tree,
  is_checked: [Bool],
  count: Int,
) -> Bool {
  every at in links { at < count and leads_to(at, person, tree, is_checked) }
    and every at in 0..count {
      if leads_to(at, person, tree, is_checked) { links.has(at) }
    }
    and every later in 0..links.size {
      every earlier in 0..later { links[earlier] < links[later] }
    }
}

// Whether `days` has just the birthdays that the link allows, and there are some.
spec fn Dating.is_arrival(self, at: Size, days: Span, tree: Tree, limits: Limits) -> Bool {
  not days.is_empty()
    and @allows(at, days.first, tree, limits)
    and tree.links.get(at) is some(link)
    and tree.destination(link) is some(person)
    and @lives.get(person) is some(some(life))
    and life.birth.first <= days.first
    and days.last <= life.birth.last
    and every born: Int { days.has(born) == @allows(at, born, tree, limits) }
}
