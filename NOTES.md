# Notes

## Open questions about the spec
Each is decided for now as it says.
- **What do applicants send?** A JSON tree, as README.md describes. GEDCOM isn't read.
- **Whose marriage counts?** Only the applicant's own, as the first link of a line. An ancestor's
  marriage passes nothing down, so a step-parent isn't a parent.
- **Does the applicant's own surname need a record?** No. That line has no links, so it has no
  weakest link and meets any minimum. The society is taken to check who the applicant is.
- **Who says that a person in a tree is an approved ancestor?** The tree does, by the register's id.
  The dates have to agree, and the report gives the register's name for the genealogist to compare.
- **What if a child has two birth fathers, or two birth mothers?** Both links keep their own
  strength, and the report points out the conflict. They may be one person entered twice.
- **Which of two lines is wrong, if their shared ancestor can't fit both?** Nothing tells, so both
  lines' links to that ancestor are set aside. As in a loop, evidence plays no part, so a link that's
  only suspected can block one that's well documented.
- **What if lines are each possible, but not all at once?** That happens when they need different
  birthdays for a descendant whose own is vague, whether or not they meet again. An undated child's
  mother may have died before the father was 12. Dates are only carried up, so the links keep their
  strength. The report names one set of them that can't all be true.
- **Does adoption end a child's birth line?** No. A rule on adoption only says whether the adoptive
  line counts as well.

## Rules that must always hold
1. A line is never rated stronger than its weakest link.
2. Sharing a name never merges two people.
3. Nobody is their own ancestor.
4. Adoption, marriage and descent through either parent count exactly as the society's rules state.
5. No line rests on a relationship that the dates make impossible, and a date that's only vague or
   missing never counts against anyone.
6. An applicant gets the best class that their tree supports, by its strongest line, and never a
   class that it doesn't support.
7. The records named for another class would really earn it, and no fewer would.

## Other rules
- Every link of a loop of ancestry is set aside, unless the dates show which link is wrong.
- Where several generations can't fit between two dates, the oldest link of that stretch is set
  aside. Dates are carried up only the lines of the applicant and their spouses. In a side branch,
  a link is set aside only for its own dates or a loop, and a wider contradiction is pointed out.
- An ancestor on two such lines has to fit both, with one birthday. A third line to them is kept if
  it disagrees with neither.
- An adoptive parent only has to be older than the child, and to have lived until the child's birth.
- 29 February is a date in every fourth year before 1752, as it was in Scotland.
- An applicant who is in the register isn't their own approved ancestor. A spouse who is in it counts
  on a route through marriage.
