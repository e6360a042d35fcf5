# Notes

## Rules that must always hold
1. A line is never rated stronger than its weakest link.
2. Sharing a name never merges two people.
3. Nobody is their own ancestor.
4. Adoption, marriage and descent through either parent count exactly as the society's rules state.
5. No line rests on a relationship that the dates make impossible, whatever its evidence, and a date that's
   only vague or missing never counts against anyone.
6. An applicant gets the best class that their tree supports, by its strongest line. They never get a class
   that it doesn't support, or any class if their own dates are impossible.
7. The records named for another class would really earn it, and no fewer on a usable line would.
   That needn't hold where they would also strengthen a line that was set aside.
8. Adding a link never costs the applicant a line that's stronger than that link. So a line that's usable
   with every link weaker than its rating taken out stays usable with them in.
9. A GEDCOM tree is judged exactly as the same tree in JSON.
10. A record strengthens only the links that it's cited for. So one that's given for an adoption never
    strengthens or makes a birth link.
11. Nothing marked adopted, step, foster or married passes for a birth link or a birth surname.
12. Every added record is either listed in the report or refused, and is worth no more than the same record
    in the applicant's tree.

## Other rules
Of people and lines:
- The applicant's own surname needs no record. That line has no links, so it has no weakest link and
  meets any minimum. The society is taken to check who the applicant is. If their dates are impossible,
  a class that the surname would have earned says just that.
- Only the applicant's own marriage counts, as the first link of a line. An ancestor's marriage passes
  nothing down, so a step-parent isn't a parent.
- Adoption doesn't end a child's birth line. A rule on adoption only says whether the adoptive line
  counts as well.
- An approved ancestor's name needn't match the register's, which the report gives for the genealogist to
  compare. An applicant who is in the register isn't their own approved ancestor, but a spouse who is in it
  counts on a route through marriage.
- A tree is refused if two of its people have the same `id`, or the same `approved_as`.
- Each link counts as it's entered, with its own strength, even where the report points out a conflict. It
  does that for two birth fathers or two birth mothers, for a link that's entered both with and without an
  adoption or a divorce, and for more than one current marriage.
- The cautions on current marriages count only usable ones, to two or more different people. They end
  "To check", in the order of the tree's people, and list the marriages in the tree's order.

Of dates:
- The day of the application is taken as today, so a later date in either file is impossible, even a
  death. To judge an old application by a newer register, change its `applied`.
- An adoptive parent only has to be older than the child, and to have lived until the child's birth.
- 29 February is a date in every fourth year before 1752, as it was in Scotland.
- Where several generations can't fit between two dates, the oldest link of that stretch is set
  aside. Dates are carried up only the lines of the applicant and their spouses. In a side branch,
  a link is set aside only for its own dates or a loop, and a wider contradiction is pointed out.

Of lines that conflict:
- An ancestor on two lines has to fit both, with one birthday. If none does, the line that yields loses its
  link to them. Each is rated by its weakest link up to there.
- Lines are compared two at a time, so a third line to that ancestor is kept if it disagrees with no line that's
  at least as strong. That includes one that has lost its link, so a guess can't win because two records cancel out.
- A weaker line also loses that link if it would leave the ancestor no birthday that fits the rest of
  a stronger line, further up, or would make that line disagree with one that's at least as strong. It's given
  the same reason, which names the strongest line's link to that ancestor, even if a third line shares the blame.
- Where weaker lines are to blame only together, the weakest yields, or all that tie for weakest. Each
  loses the link by which it joins a stronger line.

Of loops:
- A loop that the dates don't break loses its weakest links, even if it has lost a stronger link as the
  weakest of another loop.
- Someone counts as dated if more is known of their birth than that it wasn't after the application. So the
  applicant, who has to be alive, always does.
- The link that the dates blame is counted back along the usable lines to it, if those make it impossible,
  and otherwise round the loop.

Of added records:
- The link's own words, such as "as father of", have to be exact. An id may have spaces in it, and those around
  it are ignored. An id that has a colon can't be given, nor can an id with "and" between spaces be the first
  spouse.
- Of links that differ only in their evidence, a record joins the first.
- A mark such as step or "unknown", or an adoption in the other role, bars only a new birth link, and a divorce
  only a new marriage. If another family gives those two the link, the record joins it.
- Each record sees the links that earlier ones made. So once one has added an adoption, a plain form for the same
  two joins it, unless they have a birth link.
- A link that can't be true, such as someone's marriage to themselves, isn't refused. It's added and
  listed, and then set aside like any other.
- A record that's given twice is added and listed twice. Of several that can't be used, the first is quoted.

Of GEDCOM files:
- Blank lines and indentation are ignored. Tags and ids keep their case. CONT joins with a space, and
  `@@` is `@`.
- A line is malformed if it isn't UTF-8, skips a level, is an INDI or a FAM with no id, or follows TRLR.
- `--approved` is refused if it names nobody, or gives one person two ids. Only it and `--record` can
  be given twice.
- Someone with no NAME has a blank name. A NAME needs both slashes to give a surname, and a blank TYPE
  is no TYPE.
- An event whose date is unreadable counts as undated, so a later one can give the date. Every unreadable
  date of a BIRT, CHR, BAPM, DEAT, BURI or MARR is listed, even if it wasn't needed.
- Of two baptisms or burials that narrow a date to the same day, the first gives the precision. An undated
  death stays `before` the application, even if a burial allows later.
- A year has three or four digits, and in `1699/00` the second year has to follow the first.
- A family's HUSB, or its WIFE, is the first that points to a person. A line that repeats them isn't listed.
- PEDI, _FREL and _MREL count under any CHIL or FAMC, and outrank each other only within a family. So a mother
  keeps her birth link when she and a new husband adopt the child, and the report points out that she's entered
  both ways.
- An ADOP's FAMC puts a child in that family for the parents who adopt, and its citations support only those
  parents. A birth's or a baptism's FAMC only says where its citations go, so they're dropped if the child
  isn't there.
- A pointer to the wrong sort of record points to nothing. If an event's FAMC points to nothing, its
  citations are dropped, and don't go to the child's only family.
- Only the pointers and citations that would be read are listed, so not a FAMS or the SOUR of a death.
- A word is a run of letters and digits. Spacing is ignored in a title, but a phrase's punctuation has
  to match, so "parish-register" isn't "parish register".
- A citation whose title is of no kind is listed by that title even if it has no link either. If its source
  has no TITL, the citation is listed.
