# Clan Society Membership Evidence

This program helps a clan society's genealogist to judge applications. You give it the society's rules
and an applicant's family tree. It sets aside relationships that the dates make impossible, finds the
best documented line to each membership class, and recommends the best class that's supported. For the
other classes, it names the parentage or marriage records that are lacking.

It's a small command, and also a [library](#the-library). Before you rely on a report, read
[its limits](#limits), and [what's proved](#whats-proved) and [what's only tested](#whats-only-tested).

## Your first run
In this folder, build the command, and run it on the example society and Isla Reid's application:

    stet build
    tmp/main examples/society.json examples/isla.json

It prints this report:

    Clan MacFarlane Society: application of Isla Reid [isla] on 2027-01-08
    Recommended class: Full

    Lineal (needs strength 60): not supported
      Strongest line, rated 50, to approved ancestor A-17, Walter MacFarlane in Arrochar:
         90  Jean McFarlane [jean] as mother of Isla Reid [isla]: statutory register (Births 1968, Paisley, no. 412)
         90  John McFarlane [john] as father of Jean McFarlane [jean]: statutory register (Births 1931, Luss, no. 9)
         50  Duncan MacFarlane [duncan] as father of John McFarlane [john]: census (1901, Arrochar)  <- weakest link
         70  Walter MacFarlane [walter] as father of Duncan MacFarlane [duncan]: parish register (Arrochar baptisms, 1853)
      This record would support it:
        Duncan MacFarlane [duncan, b. about 1853] as father of John McFarlane [john, b. 1894, d. 1960]
      Evidence that is strong enough: statutory register, court record, parish register, testament

    Full (needs strength 50): supported
      Strongest line, rated 90, to the clan surname McFarlane:
         90  Jean McFarlane [jean] as mother of Isla Reid [isla]: statutory register (Births 1968, Paisley, no. 412)  <- weakest link

    Associate (needs strength 40): not supported
      No line in this tree fits its rules.

    Set aside:
      Mary Spruell [mary, d. 1888] as mother of John McFarlane [john, b. 1894, d. 1960]: the parent had died before the child could be born.

Each parentage or marriage is a *link*, and the number beside it is the strength that the society gives
its best evidence. A *line* is a chain of links from the applicant, and is rated by its weakest. Isla
gets Full membership through her mother. Lineal is a better class, but it needs strength 60, and only a
census says that Duncan was John's father. Mary died before John was born, so her link is *set aside*,
and no line may use it. A report may also have a section "To check", for doubts that set nothing aside.

Suppose that you then find John's baptism. You can add it without editing Isla's tree:

    tmp/main examples/society.json examples/isla.json \
      --record "duncan as father of john: parish register: Luss baptisms, 1894"

The report now says `Recommended class: Lineal`, and lists your record under "Records added".

An applicant may send a GEDCOM file instead. That doesn't say who is applying, on what day, or who is in
the society's register of approved ancestors, so you say that:

    tmp/main examples/society.json examples/isla.ged --applicant I1 --applied 2027-01-08 --approved I6=A-17

That prints [examples/isla.ged.txt](examples/isla.ged.txt).

To judge your own applications, copy [examples/society.json](examples/society.json), and put your
society's rules in it. The exit code is 0 if a class is supported, 1 if none is, 2 if a file or an option
can't be used, and 3 if output was lost.

## What's set aside
A link is set aside if the dates make it impossible, by itself or across several generations. Where lines
conflict, the weaker yields, and equal lines both do, so a guess can't cost a documented line. You can
therefore enter a link that's only suspected, with no evidence, and the report will name it if it's the one
to look for.

A *loop* of links would make someone their own ancestor. Where the applicant's line runs into a loop, and
the generations between two dated people in it can't fit their dates, the oldest link of that *stretch* is
set aside, and the loop loses nothing more. Any other loop loses its weakest link, or all that tie for
weakest. [Limits](#limits) has the exceptions.

## The society's file
The society's file is JSON, as in [examples/society.json](examples/society.json). Here and in a JSON tree, a
`?` marks what can be left out, and a field that isn't listed is refused.

| Field | Meaning |
|-|-|
| `name` | The society's name. |
| `evidence` | A whole-number strength for each kind of evidence. A link is as strong as its best evidence, and has strength 0 with none. |
| `source_words`? | For a kind of evidence, other phrases that mark a GEDCOM source's title as that kind, as in `{"parish register": ["OPR"]}`. An unknown kind or a blank phrase is refused. |
| `clan_surnames`?, `associated_surnames`? | The accepted spellings. Case and surrounding space are ignored, and nothing else is guessed. |
| `approved_ancestors`? | The register. Each has an `id`, a `name`, `born`? and `died`?. |
| `classes` | Best first. Each has a `name`, a `minimum_strength` for every link, and `routes`, any one of which will do. |
| `date_limits`? | In years, with these defaults: `about_years` 5, `youngest_parent` 12, `oldest_mother` 60, `oldest_father` 100, `youngest_spouse` 12, `longest_life` 120. |

| A route's field | Meaning |
|-|-|
| `to` | Where the line ends: `approved_ancestor`, `clan_surname` or `associated_surname`. |
| `parents` | `either`, `fathers_only` or `mothers_only`, in every generation. |
| `adoption` | Whether an adoptive parent counts as a parent. |
| `through_marriage`? | If it lists any of `current`, `widowed` and `divorced`, the line has to begin with such a marriage of the applicant's. |
| `max_generations`? | Counted from the applicant or the spouse, who is generation 0. |

## A tree in JSON
A tree in JSON has these fields, as in [examples/isla.json](examples/isla.json).

| Field | Meaning |
|-|-|
| `applicant`, `applied` | The applicant's id, and the day of the application. |
| `people` | Each has an `id`, a `name`, a `surname`? at birth, `born`?, `died`?, and `approved_as`?, which is an id in the register. |
| `parentages`? | Each has a `child`, a `parent`, a `role` (`father` or `mother`), `adopted`? and `evidence`?. |
| `marriages`? | Each has two `spouses`, a `date`?, `divorced`? and `evidence`?. The applicant is widowed if the spouse has a `died`, here or in the register, or was born too long ago to be alive. |

Evidence is a list, and each item has a `kind` and a `source`?.

A date is `1820`, `1820-03` or `1820-03-14`, by itself or as in `about 1820`, `before 1820`,
`after 1820`, `between 1818 and 1822` and `by 1820-03`, which means then or earlier. A birth father may
have died ten months before the birth.

## A tree in GEDCOM
A tree that begins `0 HEAD` is read as GEDCOM 5.5.1, and gets the report of the same tree in JSON. Its ids
lose their @s. `--applicant` and `--applied` are needed. `--approved` sets a person's `approved_as`, and can
be repeated. A JSON tree refuses all three.

The file is UTF-8, and may have a byte order mark, any line ending, CONC and CONT. A malformed line or a
repeated id is refused by its line number. A file without TRLR is refused too. Tags that aren't below are
ignored, as are events whose value is N, and the case of values.

| What | How it's read |
|-|-|
| People | Each INDI, by its first NAME of TYPE birth or maiden, or else its first without a TYPE. The surname is between the slashes. Failing those, the first NAME gives a name but no surname. |
| Dates | From the first dated BIRT, DEAT and MARR: a plain date, BEF, AFT, BET…AND, or ABT, EST and CAL as "about". `1699/00` is 1700. Any other is dropped. |
| Baptisms and burials | With no date of death, a DEAT or a BURI means died `before` the application. A birth that's undated or vague is no later than each CHR or BAPM allows, and such a death no later than each BURI. If that narrows it, it's written with `by` or `between`, each end as precise as the date that gave it. A plain date stands. |
| Parents | A FAM's HUSB is the father, and its WIFE the mother, of each child that CHIL or FAMC puts there. Links follow the file's order of families, then of people, father first. |
| Relationships | PEDI, or _FREL and _MREL for one parent: birth, natural or nothing is a birth, adopted is an adoption, and anything else gives no link. An ADOP's FAMC marks an adoption too, by only the HUSB or WIFE if it says so. No link outranks adoption, which outranks birth. |
| Marriages | A couple with MARR, DIV or ANUL, HUSB first. The last two mean divorced. |
| Citations | A SOUR under MARR supports that marriage. One under a child's BIRT, CHR or BAPM supports birth links, and under ADOP adoptive ones, in the family that the event's FAMC names. If it names none, that's the child's only family with such links. No others count. |
| Kinds of evidence | A source is of a kind if its title (TITL, or the citation's own text) has that kind's name or one of its `source_words`, as whole words. Of several the weakest counts, and the society's first on a tie. Its `source` is the title, and then any PAGE. |

If anything was dropped, the report ends with those lines:

    Not used from the file:
      line 12 [I3]: 2 DATE Whitsun 1850

It lists unreadable dates, pointers to nothing, marks that give no link, citations with no link to
support, the title of a cited source that's of no kind, a family's second HUSB or WIFE, and the ADOP of
someone with no adoptive link. It also lists a baptism's date that's wholly before the birth's, or a
burial's wholly before the death's, which narrows nothing.

## Adding a record that you've found
`--record` shows what a record changes, for a tree in JSON or GEDCOM, and can be repeated. A record is
written as in `duncan as father of john: parish register: Luss baptisms, 1894`.

The link comes first, by ids: `A as father of B`, `A as mother of B`, `A as adoptive father of B`,
`A as adoptive mother of B`, or `marriage of A and B` in either order.
After the first colon comes one of the society's kinds of evidence: the longest that's spelt there exactly, and
ends at a colon or the record's end. Anything after that colon is the source, unless it's blank. Space around
each part is ignored.

The record joins that link's evidence, after what's there. If the tree lacks the link, it's added after the
other parentages or marriages, as a birth, an adoption, or a marriage with no date or divorce. After the classes,
the report lists the records in the order given, and marks one that made its link with `<- new link`:

    Records added:
      Duncan MacFarlane [duncan] as father of John McFarlane [john]: parish register (Luss baptisms, 1894)

The adoptive forms join only an adoptive link in that role. If there's none they add one, even for a step or
foster parent, and leave any birth link alone. The plain forms mean the birth link, or the adoptive link if
that's all the tree has, and it stays an adoption.

A record that can't be used is quoted, with exit code 2 and no report. That's one with another form, an
unknown id or an unknown kind, one that would make a birth link for a parent who's marked as adoptive, step,
foster or the like, and one for a couple whose marriages differ in date or divorce.

A GEDCOM family's further HUSB or WIFE has no link, but counts as marked just as if they had come first. A
record is also refused if it would make a new marriage between any two HUSBs or WIFEs of a family with DIV or ANUL.

## The library
In another project, run `stet add DIR clan/clan_evidence`, where DIR is this folder.
[clan_evidence.stet](clan_evidence.stet) lists what you can then use.

```stet
import clan/clan_evidence

pub fn recommended_class(society_json: [u8], tree_json: [u8]) -> Text? {
  society = clan_evidence.read_society(society_json)
  assessment = clan_evidence.assess(society, clan_evidence.read_tree(tree_json))
  society.classes[try assessment.recommended].name
}
```

An `Assessment` also has a verdict and its lines for each class, what was set aside, and cautions.
`write_report` puts it in words. Without JSON, build a `Society` and call its `validate`, and pass a
`Submission` to `Tree.of`.

If `is_gedcom(source)`, call `read_gedcom(society, source, application)`, where the `Application` has
what the three options give. Its `Reading` has the `tree`, and the `unused` lines for `write_report`.

`add_records(society, tree, records)` takes records as they're written for `--record`, and returns the
tree to assess, or fails with a `RecordRefusal`. That tree keeps them in `added`, and `write_report` lists them.

## Limits
The program takes the evidence on trust. Nothing checks that a cited record exists, or says what the
applicant says it does.

The report doesn't point out everything that's doubtful:
- A remarriage in the lifetime of a first spouse who has since died isn't pointed out, so the applicant may
  count as widowed by that spouse.
- Nor is an applicant's vague death that may fall on the day of the application, such as `after 1990`.
- Lines that are each possible keep their strength, even if they can't all be true at once. "To check" names
  only one such contradiction, and it may hide another.
- Every month counts as 31 days, so a vague date can be met by a day such as 30 February.

A mistake in one part of a tree can cost the applicant a class elsewhere:
- A wrong guess at an approved ancestor brings in the register's dates, unless the person's own dates
  refute it. Those can set aside a good link, and cost other classes.
- A divorced spouse's line can conflict with the applicant's own and cost them that line, even if no route
  goes through a divorce.
- A better record can change what's set aside. The records named for a class are the fewest on a usable
  line, and may not earn it if they also strengthen a line that was set aside.

A loop doesn't always lose the link that's wrong:
- Only one stretch is considered. It's the first to end, going round from where the strongest line enters, or
  from the first id on a tie. A line counts here if each of its links is possible by itself.
- A line may join that stretch partway, and go on by its oldest link. If the line is stronger, up to there,
  than the loop's weakest link, the loop loses its weakest links instead. Otherwise the oldest link is set
  aside, though it may be sound. That can cost a class, and "To check" may then name the links that are really
  at fault. One such tree [keeps its class](src/cases/joined_by_stronger.txt) when the applicant's line is
  the stronger, and [loses it](src/cases/joined_by_equal.txt) when they're equal.
- Of loops that share a person, only one whose weakest link is stronger than each other's is judged by its
  dates. So a loop can still cost a sound line if another, such as a link entered twice makes, is as strong.

A GEDCOM file can mean more than is read from it:
- A birth's citation supports both birth parents in the family, though the record may name only one.
- A kind goes by the title's words alone, so "Not in the parish register" is a parish register. A plural
  doesn't match its kind, so "Family traditions about an OPR entry" is a parish register too.
- A link with no mark is a birth, and a NAME with no TYPE gives a birth surname, even if the program that
  wrote the file left out an adoption or put a married name there. An ADOP with no FAMC marks no link, so
  the child's unmarked links still count as births.
- SEX and SURN are ignored. A NAME whose surname is unclear, such as `Jean MacFarlane` or
  `Jean/Jane /MacFarlane/`, gives no surname or the wrong one, and isn't listed as not used.
- Tags that are ignored aren't listed. So a note, a QUAY or a `STAT disproven` changes nothing, and a
  source that's cited for a whole person or family, or for a death, supports no link.
- A divorce in a family that names only one spouse doesn't stop a record from making their marriage anew.
- A file in ANSEL or UTF-16 has to be exported again as UTF-8. A date that names its calendar is dropped.

Only a huge or contrived tree is slow:
- A tree of 130,000 people takes under half a second, or about a second from 23 MB of GEDCOM. Each added
  record searches that tree, which takes about 2 ms.
- The search for lines grows in step with the tree, times a route's `max_generations` at worst.
- Each strength at which lines conflict takes a further pass or two. With 10 such strengths that tree takes
  1 second, and with 100 it takes 5.
- The search for contradictions can take people times links. A tree of 40,000 people that's contrived for
  that takes 3 seconds.
- The search of a loop can take its length squared. A loop of 30,000 adoptions whose dates are contrived for
  that takes 11 seconds.

## What's proved
Stet's prover has shown that these rules hold for every input, whenever the program gives an answer.
That it always gives one isn't proved. A link is *usable* if it isn't set aside, and a line is usable if all
its links are.

These rules are proved of lines and classes:
- A line's weakest link is no stronger than any of its links, and each usable link is exactly as
  strong as its best evidence.
- A supported class has an unbroken line from the applicant, of usable links that all meet its
  minimum. That line keeps the route's rules on adoption, parents, marriage and generations, and
  no other usable line that keeps the class's rules is stronger.
- If any usable line supports a class, that class or a better one is recommended. The recommended class
  is always a supported one.
- No class is recommended unless some life fits the applicant's own dates.
- Where a class's lines are too weak, the line whose records are asked for qualifies, and no other
  usable line has fewer links below the minimum.

These are proved of people and names:
- Everyone in a tree stays a separate person. Each link joins the people whose ids it gave, and keeps
  its role, adoption, divorce, date and evidence.
- A person has a clan surname, or an associated one, exactly when their own is in that list of the
  society's. A supported line ends at someone from the list that its route names.
- A person is an approved ancestor exactly when the tree gives the register's id for them, and some
  life fits the dates of both.
- Unless they divorced, the applicant's usable marriage counts as current exactly when the spouse's own
  dates, in the tree and the register, let them be alive after the day of the application.
- No chain of usable parentages makes anyone their own ancestor.

These are proved of dates, where days of birth, death and marriage *fit* if they keep to the dates that
are given and to the society's limits:
- A person's dates are called impossible exactly when no life fits them.
- A link is set aside for its own dates only if no two lives fit it.
- Some days fit the whole of each usable line of one or more links. Where two such lines lead to the
  same person, one life of that person fits both.
- A link is set aside for dates across generations in just four cases:
  - No days fit it together with the usable lines that lead up to it.
  - Another link ends a possible line to the same person, and no days fit both links with their lines.
  - The program finds that it leaves no room for a stronger line further up. That finding isn't proved
    right, beyond the rule on weaker links, below.
  - The program finds that it ends an impossible stretch of a loop. That too is proved no further than
    the rule on weaker links.

These are proved of the steps in reading GEDCOM:
- A person's surname only ever comes from a NAME of theirs that has no TYPE but birth or maiden.
- Of the marks that were found for a parent and child in a family, one that gives no link, such as step,
  outranks adoption, which outranks birth. So it's a birth only if they all say so.
- Under a CHIL or a FAMC that's read, every PEDI, _FREL and _MREL gives its mark, and only birth, natural
  or a blank marks a birth.
- The links chosen for an event's citations are exactly those of its sort, birth or adoption, among the
  ones that it was found to name. If it names none, they're those in the child's only family with such links.
- Of the kinds that are found in a title, the weakest is chosen, and the first on a tie.

These are proved of added records, once their text has been read:
- Unless one is refused, the tree keeps every record in its list of added ones, in order, with its kind and
  source. The people are unchanged. With no records, the whole tree is unchanged.
- Each record changes just one link, which has the people and the role that it names. That link gains the
  record after its other evidence and is otherwise as it was, or it's new and has no other evidence.
- A record given for an adoption changes only an adoptive link, so it never strengthens or makes a birth link.
- No other record makes a new parentage for a parent and child whom the tree, as it was read, marks as
  adoptive, step, foster or the like. Nor does one make a second marriage for a couple who have one there,
  even if they divorced, or a marriage for two whom it has in a family with a divorce.

The proofs stop here:
- They cover the tree as it was read. That it keeps the marks and the divorce of a GEDCOM family's further
  HUSB or WIFE is only tested.
- An added record should be worth no more than the same record in the tree, but that's only tested. So are
  reading its text, which records are refused, and which link it joins if its two people have several. So is
  the rest of a new link: that the tree lacked it, where it goes, the spouses' order, and that it has no
  adoption, date or divorce.
- All the rest of reading GEDCOM is only tested: its lines, pointers, dates and marriages, which NAME is
  used, gathering the marks and citations, matching a title's words, and putting the steps together.
- Reading JSON and turning a written date into a span of days are only tested.
- Two spellings are the same if Stet's `unicode.name_key` says so.
- Two lines may need different days for someone younger, a side branch may contradict a line, and a
  current spouse's ancestors may make them too old to be alive. Those are left to a caution, which is
  only tested.
- Where the applicant's lines contradict each other, it's only tested that the right ones yield, and that
  equal or weaker lines with no part in the conflict are kept.
- The report and the exit code are only tested. So is the reason that's given where a person or a link is
  impossible, with the link that it's counted back from.

## What's checked on every call
- A link is set aside as part of a loop only if it's really in one, of links that their dates allow and
  that are no weaker. A library without proofs finds the loops, and a proved check stops the program if
  it's wrong.
- The rule on weaker links says that if some days fit all of the applicant's lines that have at least some
  rating, each of those lines is usable, however wrong the weaker links and the side branches are. A
  link that's impossible by itself is left out of that. It's proved, but rests on checks that stop
  the program if a weaker line ever makes a kept link impossible, or if the dates blame a link for a loop
  without showing a contradiction among the lines that are as strong as the strongest through it.

## What's only tested
The tests draw random inputs, and compare many of the answers with a *model*, which is a slow, plain version
of a rule, written apart from the code that it checks.

These are tested on drawn trees with vague and missing dates, loops and lines that meet:
- The report's class, ratings, marked weakest links, records and set-aside links are the assessment's. The
  command prints that report, and gives the right exit code.
- A contradiction is pointed out exactly when no days fit all the tree's usable links at once, and the link
  which a reason names is to blame. These, and all that's set aside, are compared with a model that asks
  whether any choice of days fits. Of lines that are only to blame together, it checks that what's left is
  possible, and that each one which yields shares the blame.
- A loop loses the link that its dates blame and nothing more, or else its weakest. This is compared with a
  model that tries every stretch, and its reason with that in the same tree without the loop.
- Adding a link never changes which lines stronger than it are usable, and a line is usable just if it would
  be with every weaker link taken out.
- The shortest of equally strong lines is chosen. Adding the named records earns the class, unless they
  strengthen a line that was set aside. A line is shown when all are blocked by links that were set aside.
  These are compared with a model that tries every line.
- A link is pointed out if it's entered both with and without an adoption or a divorce. A person is pointed
  out just if they're the applicant or a current spouse, and have more than one current marriage.
- The report shows the register's dates, and blames the right file for impossible ones.
- The search for lines visits nobody more than twice, or twice for each generation of a limit.

These are tested on drawn GEDCOM files:
- A tree written as GEDCOM gives the same people, links, report and exit code as it does in JSON.
- Nothing marked adopted, step or foster becomes a birth link, a record strengthens only the parentages that
  it's cited for, and the right lines are listed as not used. These are compared with a model, on files whose
  marks disagree and whose pointers may lead nowhere.
- A birth or a death is narrowed to just the days that its baptisms or burials allow, and is written to match,
  and the right dates are listed as not used. These are compared with a model on the real calendar.

These are tested on drawn records:
- They give the links and the report that entering them in the file by hand would, for JSON and GEDCOM, and
  each is listed in that report or refused. These are compared with a model.
- The longest kind is taken, where kinds have colons and begin with each other.
- On tangled GEDCOM files, a record makes a birth link just for a parent who isn't marked otherwise, and a
  marriage just for two who share no family with a divorce, however many HUSBs and WIFEs it has.

The rest is tested by examples. That covers GEDCOM's syntax, names, dates and marriages, the words of a title,
the form of a record and the command's options. It also covers reading the JSON files and their dates, which
spellings are the same, the other cautions, the rest of the report's text, and calling the library from
another project.

## Changing the program
[NOTES.md](NOTES.md) has the rules that must always hold, and the finer ones that aren't given here. A change
has to pass `stet prove --thorough` and `stet test --thorough --scripts`.

Start at `assess` in [src/membership.stet](src/membership.stet). It has `screening` set links aside, `lines`
search what's left, and `cautions` find what's to check. The specs and proofs in src/proofs/ never run. A
module's tests are beside it, the command's are in src/command/, and the scripts in test/ try the built program.
