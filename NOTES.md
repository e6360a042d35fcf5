# Notes

## Open questions about the spec
Each is decided for now as it says.
- **Should a guess be able to block a documented line?** It can, since evidence plays no part in what's
  set aside. A link with no evidence does so if it closes a loop, if it leaves a shared ancestor no
  birthday (both lines' links to that ancestor go), or if it narrows that birthday until the
  ancestor's own parent doesn't fit (only the parent's link goes). The applicant can lose every class.
  The alternative is that the weaker link yields. A new record could then set other links aside, and
  rule 7 below would have to allow for that.
- **What do applicants send?** A JSON tree, as README.md describes. GEDCOM isn't read.
- **Whose marriage counts?** Only the applicant's own, as the first link of a line. An ancestor's
  marriage passes nothing down, so a step-parent isn't a parent.
- **Does the applicant's own surname need a record?** No. That line has no links, so it has no
  weakest link and meets any minimum. The society is taken to check who the applicant is. So it
  counts even if the report calls the applicant's dates impossible, as when they died before
  applying. The alternative is to support no class then.
- **Who says that a person in a tree is an approved ancestor?** The tree does, by the register's id.
  The dates have to agree, and the report gives the register's name for the genealogist to compare.
- **What if a child has two birth fathers, or two birth mothers?** Both links keep their own
  strength, and the report points out the conflict. They may be one person entered twice. It's the
  same for a link that's entered both with and without an adoption or a divorce. The alternative is
  to count only the better documented link.
- **What if the applicant has two current marriages, or their spouse has married again?** Each marriage
  counts as it's entered, and the report says nothing. The alternative is that a later marriage ends
  an earlier one.
- **What if someone dies after the application?** The day of the application is taken as today, so a
  later date in either file is impossible, and the report says so. To judge an old application by a
  newer register, change its `applied`. The alternative is to count that person as then alive.
- **What if lines are each possible, but not all at once?** That happens when they need different
  birthdays for a descendant whose own is vague, whether or not they meet again. An undated child's
  mother may have died before the father was 12. Dates are only carried up, so the links keep their
  strength. The report names just one set of them that can't all be true, so there may be others. The
  alternative is to set them aside, which would cost some applicants a sound line.
- **Does adoption end a child's birth line?** No. A rule on adoption only says whether the adoptive
  line counts as well.

## Rules that must always hold
1. A line is never rated stronger than its weakest link.
2. Sharing a name never merges two people.
3. Nobody is their own ancestor.
4. Adoption, marriage and descent through either parent count exactly as the society's rules state.
5. No line rests on a relationship that the dates make impossible, and a date that's only vague or
   missing never counts against anyone.
6. An applicant gets the best class that their tree supports, by its strongest line, and never a
   class that it doesn't support.
7. The records named for another class would really earn it, and no fewer would.

## Other rules
- Every link of a loop of ancestry is set aside, unless the dates show which link is wrong.
- Where several generations can't fit between two dates, the oldest link of that stretch is set
  aside. Dates are carried up only the lines of the applicant and their spouses. In a side branch,
  a link is set aside only for its own dates or a loop, and a wider contradiction is pointed out.
- An ancestor on two such lines has to fit both, with one birthday. A third line to them is kept if
  it disagrees with neither.
- An adoptive parent only has to be older than the child, and to have lived until the child's birth.
- 29 February is a date in every fourth year before 1752, as it was in Scotland.
- An applicant who is in the register isn't their own approved ancestor. A spouse who is in it counts
  on a route through marriage.
- A spouse whose own dates let them be alive counts as living. If their ancestors' dates rule that
  out, it's pointed out as a contradiction.
- A tree is refused if two of its people have the same `id`, or the same `approved_as`.
