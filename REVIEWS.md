# Reviews

## 2027-01-08, of a0c7f08
Two bugs, both with `--record`. Every case uses examples/society.json unless it says otherwise, and a
GEDCOM tree is run with `--applicant I1 --applied 2027-01-08`.

### Bug 1: a record gets round a fostering, an adoption or a divorce in a family with two HUSBs or WIFEs
A same-sex couple can be written this way. Run this tree with `--record "I3 as father of I1: court record"`:

    0 HEAD
    0 @I1@ INDI
    1 NAME Ann /Reid/
    1 FAMC @F1@
    2 PEDI foster
    0 @I2@ INDI
    1 NAME Tom /Reid/
    0 @I3@ INDI
    1 NAME Ian /MacFarlane/
    0 @F1@ FAM
    1 HUSB @I2@
    1 HUSB @I3@
    0 TRLR

- **Right:** the record is refused, with exit code 2, as it is when the two HUSB lines are swapped. README.md
  refuses one "that would make a birth link for a parent who's marked as adoptive, step, foster or the
  like", and so does rule 12 of NOTES.md.
- **Seen:** "Recommended class: Full", and exit code 0, by "Ian MacFarlane [I3] as father of Ann Reid [I1]",
  rated 90. It's marked as a new link, and lines 5 and 12 are listed as not used. Nothing is under "To check".

An adoption goes the same way. Write `PEDI adopted`, add `--approved I3=A-17`, and take A-17's dates out of
the register. Lineal is recommended, though it doesn't allow adoption. With the HUSB lines swapped, it's Full.

So does a divorce. Run this with `--record "marriage of I1 and I3: statutory register"`:

    0 HEAD
    0 @I1@ INDI
    1 NAME Ann /Reid/
    0 @I3@ INDI
    1 NAME Una /MacFarlane/
    0 @F1@ FAM
    1 WIFE @I1@
    1 WIFE @I3@
    1 MARR Y
    1 DIV Y
    0 TRLR

- **Right:** no class, as when I3 is the HUSB, or else a refusal. The file says that they divorced, and
  Associate needs a current or widowed marriage (rules 4 and 13).
- **Seen:** "Recommended class: Associate", and exit code 0, by a new marriage rated 90. Line 8 is listed as
  not used, but the divorce is nowhere in the report.

### Bug 2: a kind that has a colon is counted as a stronger kind
Add `"parish register: index only": 30` to the society's `evidence`, and run examples/isla.json with
`--record "duncan as father of john: parish register: index only"`.

- **Right:** Full, which the same record gives when it's entered in the tree (rule 13), or else a refusal,
  since NOTES.md says that such a kind can't be given.
- **Seen:** "Recommended class: Lineal", and exit code 0, with no warning. The link is rated 70, as
  "parish register (index only)".

The ticket does make what follows a second colon the source, but it also says that an added record must be
worth no more than in the tree. This only affects a society with a kind that begins with another kind and a colon.

### For the owner to decide
Each of these follows a ticket, README.md or NOTES.md, but could give someone the wrong class. Each was run.

With no warning in the report:
1. **Should a burial or a baptism count when a death or a birth is dated too?** A father with `DEAT` `AFT 1939`
   and `BURI` `1950` earns Full for a child born in 1968. A baptism of 1868 from the OPR gives strength 70 to
   the parentage of someone born in 1968. The ignored dates aren't listed.
2. **Should a source that denies a link support it?** A link with `STAT disproven`, whose citation has `QUAY 0`
   and the page "father not named", earns Full through that father at 90. The title "Not in the parish
   register" earns it at 70. The title and page are printed, but not the STAT or the QUAY.
3. **Should a name that's also marked as married give a birth surname?** `NAME Ann /MacFarlane/` with no TYPE,
   beside the same name with `TYPE married`, earns Full with no evidence.
4. **Should a remarriage in the first spouse's lifetime be pointed out?** Ann marries a MacFarlane in 1970 and
   another man in 1980, and leaves out the divorce. The first died in 2000, so she gets Associate as his widow.
5. **Should a divorce with only one spouse named be pointed out?** A FAM has a MacFarlane HUSB, MARR and DIV,
   and only Ann's FAMS ties her to it. A record of their marriage makes an undivorced one, and earns Associate.
6. **Should an approved ancestor's name have to resemble the register's?** An undated Bob Smith with
   `"approved_as": "A-17"` earns Lineal. Both names are printed, for the genealogist to notice.
7. **Do days such as 30 February matter?** A mother who died in `1961-02` earns Full for a child born
   `after 1961-02-28`.

With a caution or a listed line, though the class is recommended and the exit code is 0:

8. **Should a record be able to name an adoption?** This is NOTES.md's first open question. Add Duncan to
   examples/isla.json as John's adoptive father too. Then "duncan as father of john: court record: Adoption
   order" joins the birth link and earns Lineal, while the same order under the adoption in the file leaves
   Full. The report can ask for a record "as adoptive father of", and `--record` refuses those words.
9. **Should an ADOP with no FAMC leave a child's only parents as birth parents?** It does, so they count on a
   route that doesn't allow adoption.
10. **Should a class rest on a link that the tree contradicts?** A census father earns Full beside a different
    statutory one. Associate is earned by a marriage that's entered both with and without its divorce, and by
    a record that names a spouse's mother "as father". A spouse whose mother died in 1880 counts as living.

Against the applicant:

11. **Should a good record be able to cost a class?** A statutory record for a guess that was set aside makes
    it tie with the documented line, so both yield, and Full becomes no class. Likewise, in 11 of the drawn
    trees below, adding just the records that the report asked for didn't earn the class. All 11 come under the
    exception in rule 7, but the report says "would support it" with no such reservation.

### What else was tried, with no bug found
- 105,000 drawn trees of up to 25 people, with vague dates, loops, ties and lines that meet. None panicked or
  hung. Shuffling a tree changed no rating and nothing that was set aside, no weaker link cost a stronger
  line, and a link added by `--record` was judged as it is in the file.
- 30,000 mutated GEDCOM files, each with a record. None panicked, and every report listed its record.
- Records that are empty, repeated, 100 KB long or impossible, or have odd spaces, line breaks or invalid UTF-8.
- Both example trees cut short at every byte, and doubled. A GEDCOM file inside another's note, each line
  ending, UTF-16, a repeated JSON field, a link, a pipe, a full disk, and applications in the years 0 and 9999.
- Seven GEDCOM trees of 200,000 intermarried people, most with wrong dates or links. Each took under
  3 seconds and 420 MB.
- The library, from another project: records added together and one at a time give the same report, and a
  refusal leaves the caller's tree as it was.
