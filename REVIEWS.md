# Reviews
Bugs 1 to 3 have since been fixed. The owner has changed the rules for questions 1, 8 and 13, and README.md
has the new ones. The other questions stand as the program answers them.

## 2027-01-08, of a0c7f08
Two bugs, both with `--record`. Every case uses examples/society.json unless it says otherwise, and a
GEDCOM tree is run with `--applicant I1 --applied 2027-01-08`.

### Bug 1: a record gets round a fostering, an adoption or a divorce in a family with two HUSBs or WIFEs
A same-sex couple can be written this way. Run this tree with `--record "I3 as father of I1: court record"`:

    0 HEAD
    0 @I1@ INDI
    1 NAME Ann /Reid/
    1 FAMC @F1@
    2 PEDI foster
    0 @I2@ INDI
    1 NAME Tom /Reid/
    0 @I3@ INDI
    1 NAME Ian /MacFarlane/
    0 @F1@ FAM
    1 HUSB @I2@
    1 HUSB @I3@
    0 TRLR

- **Right:** the record is refused, with exit code 2, as it is when the two HUSB lines are swapped. README.md
  refuses one "that would make a birth link for a parent who's marked as adoptive, step, foster or the
  like", and so does rule 12 of NOTES.md.
- **Seen:** "Recommended class: Full", and exit code 0, by "Ian MacFarlane [I3] as father of Ann Reid [I1]",
  rated 90. It's marked as a new link, and lines 5 and 12 are listed as not used. Nothing is under "To check".

An adoption goes the same way. Write `PEDI adopted`, add `--approved I3=A-17`, and take A-17's dates out of
the register. Lineal is recommended, though it doesn't allow adoption. With the HUSB lines swapped, it's Full.

So does a divorce. Run this with `--record "marriage of I1 and I3: statutory register"`:

    0 HEAD
    0 @I1@ INDI
    1 NAME Ann /Reid/
    0 @I3@ INDI
    1 NAME Una /MacFarlane/
    0 @F1@ FAM
    1 WIFE @I1@
    1 WIFE @I3@
    1 MARR Y
    1 DIV Y
    0 TRLR

- **Right:** no class, as when I3 is the HUSB, or else a refusal. The file says that they divorced, and
  Associate needs a current or widowed marriage (rules 4 and 13).
- **Seen:** "Recommended class: Associate", and exit code 0, by a new marriage rated 90. Line 8 is listed as
  not used, but the divorce is nowhere in the report.

### Bug 2: a kind that has a colon is counted as a stronger kind
Add `"parish register: index only": 30` to the society's `evidence`, and run examples/isla.json with
`--record "duncan as father of john: parish register: index only"`.

- **Right:** Full, which the same record gives when it's entered in the tree (rule 13), or else a refusal,
  since NOTES.md says that such a kind can't be given.
- **Seen:** "Recommended class: Lineal", and exit code 0, with no warning. The link is rated 70, as
  "parish register (index only)".

The ticket does make what follows a second colon the source, but it also says that an added record must be
worth no more than in the tree. This only affects a society with a kind that begins with another kind and a colon.

### For the owner to decide
Each of these follows a ticket, README.md or NOTES.md, but could give someone the wrong class. Each was run.

With no warning in the report:
1. **Should a burial or a baptism count when a death or a birth is dated too?** A father with `DEAT` `AFT 1939`
   and `BURI` `1950` earns Full for a child born in 1968. A baptism of 1868 from the OPR gives strength 70 to
   the parentage of someone born in 1968. The ignored dates aren't listed.
2. **Should a source that denies a link support it?** A link with `STAT disproven`, whose citation has `QUAY 0`
   and the page "father not named", earns Full through that father at 90. The title "Not in the parish
   register" earns it at 70. The title and page are printed, but not the STAT or the QUAY.
3. **Should a name that's also marked as married give a birth surname?** `NAME Ann /MacFarlane/` with no TYPE,
   beside the same name with `TYPE married`, earns Full with no evidence.
4. **Should a remarriage in the first spouse's lifetime be pointed out?** Ann marries a MacFarlane in 1970 and
   another man in 1980, and leaves out the divorce. The first died in 2000, so she gets Associate as his widow.
5. **Should a divorce with only one spouse named be pointed out?** A FAM has a MacFarlane HUSB, MARR and DIV,
   and only Ann's FAMS ties her to it. A record of their marriage makes an undivorced one, and earns Associate.
6. **Should an approved ancestor's name have to resemble the register's?** An undated Bob Smith with
   `"approved_as": "A-17"` earns Lineal. Both names are printed, for the genealogist to notice.
7. **Do days such as 30 February matter?** A mother who died in `1961-02` earns Full for a child born
   `after 1961-02-28`.

With a caution or a listed line, though the class is recommended and the exit code is 0:

8. **Should a record be able to name an adoption?** This is NOTES.md's first open question. Add Duncan to
   examples/isla.json as John's adoptive father too. Then "duncan as father of john: court record: Adoption
   order" joins the birth link and earns Lineal, while the same order under the adoption in the file leaves
   Full. The report can ask for a record "as adoptive father of", and `--record` refuses those words.
9. **Should an ADOP with no FAMC leave a child's only parents as birth parents?** It does, so they count on a
   route that doesn't allow adoption.
10. **Should a class rest on a link that the tree contradicts?** A census father earns Full beside a different
    statutory one. Associate is earned by a marriage that's entered both with and without its divorce, and by
    a record that names a spouse's mother "as father". A spouse whose mother died in 1880 counts as living.

Against the applicant:

11. **Should a good record be able to cost a class?** A statutory record for a guess that was set aside makes
    it tie with the documented line, so both yield, and Full becomes no class. Likewise, in 11 of the drawn
    trees below, adding just the records that the report asked for didn't earn the class. All 11 come under the
    exception in rule 7, but the report says "would support it" with no such reservation.

### What else was tried, with no bug found
- 105,000 drawn trees of up to 25 people, with vague dates, loops, ties and lines that meet. None panicked or
  hung. Shuffling a tree changed no rating and nothing that was set aside, no weaker link cost a stronger
  line, and a link added by `--record` was judged as it is in the file.
- 30,000 mutated GEDCOM files, each with a record. None panicked, and every report listed its record.
- Records that are empty, repeated, 100 KB long or impossible, or have odd spaces, line breaks or invalid UTF-8.
- Both example trees cut short at every byte, and doubled. A GEDCOM file inside another's note, each line
  ending, UTF-16, a repeated JSON field, a link, a pipe, a full disk, and applications in the years 0 and 9999.
- Seven GEDCOM trees of 200,000 intermarried people, most with wrong dates or links. Each took under
  3 seconds and 420 MB.
- The library, from another project: records added together and one at a time give the same report, and a
  refusal leaves the caller's tree as it was.

## 2027-01-08, of 421970d
A second review of the same code, which looked where the first didn't. It found one more bug, and its numbers
go on from the first's. Every case uses examples/society.json unless it says otherwise.

### Bug 3: a loop costs a documented line, though the dates show that the mistake is above that line
An applicant gives an undated ancestor the wrong John as his father. Add this person and these two parentages
to examples/isla.json, and run it with `--record "duncan as father of john: parish register"`:

    {"id": "old", "name": "Old MacFarlane"}

    {"child": "walter", "parent": "old", "role": "father", "evidence": [{"kind": "parish register"}]}
    {"child": "old", "parent": "john", "role": "father", "evidence": [{"kind": "parish register"}]}

- **Right:** Lineal, rated 70, with John as father of Old set aside. John (b. 1894) can't be the grandfather of
  Walter (b. about 1822), loop or no loop, and Isla's line to Walter uses neither new link. NOTES.md has a loop
  lose its weakest links "unless the dates show which link is wrong", and where generations can't fit between
  two dates, "the oldest link of that stretch is set aside". By rule 5, a missing date never counts against
  anyone. Yet it takes only `"born": "before 1900"` on Old, which his son's birth already implies, to get
  Lineal. So does making Old's father another John with the same dates.
- **Seen:** "Recommended class: Full". All four links of the loop are set aside as "part of a loop", including
  the sound ones from John to Duncan and from Duncan to Walter. Nothing says that John is too young.

It doesn't need `--record` or a tie. With a testament (60) in the file for Duncan as father of John, that's the
only link of the loop that's set aside, and Lineal is lost again. Both new links are kept, though "To check"
then says that the dates don't allow them.

### For the owner to decide
Each of these follows a ticket, README.md, NOTES.md or a test, but could give someone the wrong class. Each was run.

For the applicant, with no warning of it in the report:

12. **Should one contradiction be able to hide another?** An undated Effie MacFarlane is the mother of Ann
    (b. 1968) by a census, and of a son (b. 1820) by a statutory register. Ann gets Full, with a caution. Add
    three strangers whose dates also contradict, and in 78 of 100 shuffles the report named only the strangers.
13. **Should a vague baptism or burial count?** A father whose only dates are `CHR` `BEF 1750` and `BURI`
    `ABT 1800` earns Full for a child born in 1968. Neither date is listed as not used.
14. **Should an applicant with a vague death be pointed out?** One who died `about 2022` or `after 1990` gets
    Full by their surname, since they might have died on the day that they applied. The death isn't in the report.
15. **Should marks in other tags be read, or listed?** `_PEDI Step` under a FAMC passes for a birth, and earns
    Full. So does `NAME Ann /MacFarlane/` with `SURN Reid` and `_MARNM MacFarlane`. A marriage earns Associate
    despite `_STAT Divorced`, an `EVEN` of `TYPE Divorce`, or `TYPE unmarried` under its MARR.
16. **Should an adoptee's NAME with no TYPE give a birth surname?** Ann /MacFarlane/, with `PEDI adopted` in a
    MacFarlane's family, "was born with the clan surname", even on a route that doesn't allow adoption.
17. **Should SEX be checked?** A HUSB with `SEX F` counts as a father on a `fathers_only` route.
18. **Should a plural hide the weaker kind in a title?** "Family traditions about an OPR entry" is a parish
    register and earns Full, while "Family tradition about an OPR entry" earns nothing.

For the applicant, with a line listed as not used:

19. **Should `PEDI foster` count wherever it's written?** A child whom a CHIL puts in the family still earns
    Full by birth if the mark is under a mistyped `FAMC @f1@`, or is for a second FAM with the same father.

Against the applicant:

20. **Should a wrong guess at an approved ancestor cost the other classes?** Ann (b. 1968) has a statutory record
    of an undated MacFarlane father, whom she marks as A-17 (d. 1889). The guess stands, the record is set aside,
    and she gets no class. The register's dates are printed as if they were the tree's. If he's born in 1940,
    only the guess is set aside, and she gets Full.
21. **Should a divorced spouse's line be able to cost the applicant's own?** An undated Effie MacFarlane is the
    mother of Ann (b. 1968), and of her former husband's father (b. 1900), all by statutory records. Both lines
    yield and Ann gets no class, though no route of the society's goes through a divorce.
22. **Should a NAME whose surname is unclear be listed?** An applicant named `Jean/Jane /MacFarlane/`, or
    `Jean MacFarlane` with `SURN MacFarlane`, gets no class. The report calls her MacFarlane, and lists nothing.

### What else was tried, with no bug found
- 240,000 drawn societies, each with a drawn tree of up to 14 people. They had every sort of route, date limits
  from 0 to 255, and strengths and generation limits from 0 to 4,294,967,295. None panicked or hung. Over the
  links that were kept, the class, ratings, number of records asked for and exit code matched a separate model.
- 80,000 of those trees were built from a true history on the real calendar, with ages at the limits and the
  dates then blurred or left out. None had anything set aside or called a contradiction.
- Nulls, wrong types, numbers out of range and malformed dates in the JSON files, and a repeated kind. Surnames
  in capitals or with a combining accent, and a name with escapes and Unicode line breaks to forge a report's line.
- Mostly undated trees of 100,000 people, up to 100 generations deep and with 200 links that point back down.
  A register of 100,000 with 30 classes, 900 source words on 100,000 citations, and a note of 37 MB. Each took
  under 2 seconds.
- The library, from another project: README.md's example, and a society and a tree that are built without JSON.
