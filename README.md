# Clan Society Membership Evidence

A library, and a small command, that judges a family tree by a clan society's rules. It sets aside
relationships that the dates make impossible, finds the line to each membership class whose weakest
link is strongest, and recommends the best class that's supported. For the other classes, it names
the parentage or marriage records that are lacking.

    stet build
    tmp/main examples/society.json examples/isla.json

That prints [examples/isla.txt](examples/isla.txt), which recommends Full membership and says of
Lineal:

    This record would support it:
      Duncan MacFarlane [duncan, b. about 1853] as father of John McFarlane [john, b. 1894, d. 1960]
    Evidence that is strong enough: statutory register, court record, parish register, testament

The exit code is 0 if a class is supported, 1 if none is, 2 if a file or an option can't be used, and 3
if output was lost. The society's file is JSON, and the tree is JSON or GEDCOM. In JSON, a field that
isn't listed below is refused.

## The society's file
See [examples/society.json](examples/society.json). A `?` marks what can be left out.

| Field | Meaning |
|-|-|
| `name` | The society's name. |
| `evidence` | A whole-number strength for each kind of evidence. A link is as strong as its best evidence, and has strength 0 with none. |
| `source_words`? | For a kind of evidence, other phrases that mark a GEDCOM source's title as that kind, as in `{"parish register": ["OPR"]}`. An unknown kind or a blank phrase is refused. |
| `clan_surnames`?, `associated_surnames`? | The accepted spellings. Case and surrounding space are ignored, and nothing else is guessed. |
| `approved_ancestors`? | The register. Each has an `id`, a `name`, `born`? and `died`?. |
| `classes` | Best first. Each has a `name`, a `minimum_strength` for every link, and `routes`, any one of which will do. |
| `date_limits`? | In years, with these defaults: `about_years` 5, `youngest_parent` 12, `oldest_mother` 60, `oldest_father` 100, `youngest_spouse` 12, `longest_life` 120. |

| A route's field | Meaning |
|-|-|
| `to` | Where the line ends: `approved_ancestor`, `clan_surname` or `associated_surname`. |
| `parents` | `either`, `fathers_only` or `mothers_only`, in every generation. |
| `adoption` | Whether an adoptive parent counts as a parent. |
| `through_marriage`? | If it lists any of `current`, `widowed` and `divorced`, the line has to begin with such a marriage of the applicant's. |
| `max_generations`? | Counted from the applicant or the spouse, who is generation 0. |

## The tree
See [examples/isla.json](examples/isla.json).

| Field | Meaning |
|-|-|
| `applicant`, `applied` | The applicant's id, and the day of the application. |
| `people` | Each has an `id`, a `name`, a `surname`? at birth, `born`?, `died`?, and `approved_as`?, which is an id in the register. |
| `parentages`? | Each has a `child`, a `parent`, a `role` (`father` or `mother`), `adopted`? and `evidence`?. |
| `marriages`? | Each has two `spouses`, a `date`?, `divorced`? and `evidence`?. The applicant is widowed if the spouse has a `died`, here or in the register, or was born too long ago to be alive. |

Evidence is a list, and each item has a `kind` and a `source`?. Enter a link that's only suspected
with no evidence, and the report will name it if it's the one to look for. A guess can't cost a
documented line: where lines conflict, the weaker yields, and equal lines both do.

Where the applicant's line runs into a loop, and the generations between two dated people in it can't fit
their dates, that stretch's oldest link is set aside, and the loop loses nothing more. Any other loop loses its
weakest link, or all that tie for weakest. The limits are these:
- Only one stretch is considered: the first to end, going round from where the strongest line enters, or from
  the first id on a tie. A line counts here if each of its links is possible by itself.
- If a line that's stronger than the loop's weakest link joins that stretch partway and goes on by its oldest
  link, the loop loses its weakest links instead. If that line is no stronger, it loses the link, though the
  link may be sound. That can cost a class, and "To check" may then name the links that are really at fault.
- Of loops that share a person, only one whose weakest link is stronger than each other's is judged by its
  dates. So a loop can still cost a sound line if another, such as a link entered twice makes, is as strong.

So a better record can change what's set aside. The records named for a class are the fewest on a usable
line, and may not earn it if they also strengthen a line that was set aside.

A date is `1820`, `1820-03` or `1820-03-14`, by itself or as in `about 1820`, `before 1820`,
`after 1820`, `between 1818 and 1822` and `by 1820-03`, which means then or earlier. A birth father may
have died ten months before the birth.

## A tree in GEDCOM
A tree that begins `0 HEAD` is read as GEDCOM 5.5.1, and gets the report of the same tree in JSON.

    tmp/main examples/society.json examples/isla.ged --applicant I1 --applied 2027-01-08 --approved I6=A-17

That prints [examples/isla.ged.txt](examples/isla.ged.txt). Ids lose their @s. `--applicant` and
`--applied` are needed. `--approved` sets a person's `approved_as`, and can be repeated. A JSON tree
refuses all three.

The file is UTF-8, and may have a byte order mark, any line ending, CONC and CONT. A malformed line or a
repeated id is refused by its line number. A file without TRLR is refused too. Tags that aren't below are
ignored, as are events whose value is N, and the case of values.

| What | How it's read |
|-|-|
| People | Each INDI, by its first NAME of TYPE birth or maiden, or else its first without a TYPE. The surname is between the slashes. Failing those, the first NAME gives a name but no surname. |
| Dates | From the first dated BIRT, DEAT and MARR: a plain date, BEF, AFT, BET…AND, or ABT, EST and CAL as "about". `1699/00` is 1700. Any other is dropped. |
| Baptisms and burials | With no date of death, a DEAT or a BURI means died `before` the application. A birth that's undated or vague is no later than each CHR or BAPM allows, and such a death no later than each BURI. If that narrows it, it's written with `by` or `between`, each end as precise as the date that gave it. A plain date stands. |
| Parents | A FAM's HUSB is the father, and its WIFE the mother, of each child that CHIL or FAMC puts there. Links follow the file's order of families, then of people, father first. |
| Relationships | PEDI, or _FREL and _MREL for one parent: birth, natural or nothing is a birth, adopted is an adoption, and anything else gives no link. An ADOP's FAMC marks an adoption too, by only the HUSB or WIFE if it says so. No link outranks adoption, which outranks birth. |
| Marriages | A couple with MARR, DIV or ANUL, HUSB first. The last two mean divorced. |
| Citations | A SOUR under MARR supports that marriage. One under a child's BIRT, CHR or BAPM supports birth links, and under ADOP adoptive ones, in the family that the event's FAMC names. If it names none, that's the child's only family with such links. No others count. |
| Kinds of evidence | A source is of a kind if its title (TITL, or the citation's own text) has that kind's name or one of its `source_words`, as whole words. Of several the weakest counts, and the society's first on a tie. Its `source` is the title, and then any PAGE. |

If anything was dropped, the report ends with those lines:

    Not used from the file:
      line 12 [I3]: 2 DATE Whitsun 1850

It lists unreadable dates, pointers to nothing, marks that give no link, citations with no link to
support, the title of a cited source that's of no kind, a family's second HUSB or WIFE, and the ADOP of
someone with no adoptive link. It also lists a baptism's date that's wholly before the birth's, or a
burial's wholly before the death's, which narrows nothing.

The genealogist should know its limits:
- A birth's citation supports both birth parents in the family, though the record may name only one.
- A kind goes by the title's words alone, so "Not in the parish register" is a parish register.
- A link with no mark is a birth, and a NAME with no TYPE gives a birth surname, even if the program that
  wrote the file left out an adoption or put a married name there. An ADOP with no FAMC marks no link.
- Tags that are ignored aren't listed. So a note, a QUAY or a `STAT disproven` changes nothing, and a
  source that's cited for a whole person or family, or for a death, supports no link.
- A file in ANSEL or UTF-16 has to be exported again as UTF-8. A date that names its calendar is dropped.

## Adding a record that you've found
To see what a record changes without editing the applicant's tree, give it by `--record`. That can be
repeated, for a tree in JSON or GEDCOM.

    tmp/main examples/society.json examples/isla.json \
      --record "duncan as father of john: parish register: Luss baptisms, 1894"

The link comes first, by ids: `A as father of B`, `A as mother of B`, `A as adoptive father of B`,
`A as adoptive mother of B`, or `marriage of A and B` in either order.
After the first colon comes one of the society's kinds of evidence: the longest that's spelt there exactly, and
ends at a colon or the record's end. Anything after that colon is the source, unless it's blank. Space around
each part is ignored.

The record joins that link's evidence, after what's there. If the tree lacks the link, it's added after the
other parentages or marriages, as a birth, an adoption, or a marriage with no date or divorce. After the classes,
the report lists the records in the order given, and marks one that made its link with `<- new link`:

    Records added:
      Duncan MacFarlane [duncan] as father of John McFarlane [john]: parish register (Luss baptisms, 1894)

The adoptive forms join only an adoptive link in that role. If there's none they add one, even for a step or
foster parent, and leave any birth link alone. The plain forms mean the birth link, or the adoptive link if
that's all the tree has, and it stays an adoption.

A record that can't be used is quoted, with exit code 2 and no report. That's one with another form, an
unknown id or an unknown kind, one that would make a birth link for a parent who's marked as adoptive, step,
foster or the like, and one for a couple whose marriages differ in date or divorce.

A GEDCOM family's further HUSB or WIFE has no link, but counts as marked just as if they had come first. A
record is also refused if it would make a new marriage between any two HUSBs or WIFEs of a family with DIV or ANUL.

## The library
In another project, run `stet add DIR clan/clan_evidence`, where DIR is this folder.
[clan_evidence.stet](clan_evidence.stet) lists what you can then use.

```stet
import clan/clan_evidence

pub fn recommended_class(society_json: [u8], tree_json: [u8]) -> Text? {
  society = clan_evidence.read_society(society_json)
  assessment = clan_evidence.assess(society, clan_evidence.read_tree(tree_json))
  society.classes[try assessment.recommended].name
}
```

An `Assessment` also has a verdict and its lines for each class, what was set aside, and cautions.
`write_report` puts it in words. Without JSON, build a `Society` and call its `validate`, and pass a
`Submission` to `Tree.of`.

If `is_gedcom(source)`, call `read_gedcom(society, source, application)`, where the `Application` has
what the three options give. Its `Reading` has the `tree`, and the `unused` lines for `write_report`.

`add_records(society, tree, records)` takes records as they're written for `--record`, and returns the
tree to assess, or fails with a `RecordRefusal`. That tree keeps them in `added`, and `write_report` lists them.

A tree of 130,000 people takes under half a second, or about a second from 23 MB of GEDCOM. The search
for lines grows in step with the tree, times a route's `max_generations` at worst. Each strength at
which lines conflict takes a further pass or two: with 10 such strengths that tree takes 1 second, and
with 100 it takes 5. The search for contradictions can take people times links: a tree of 40,000 people
that's contrived for that takes 3 seconds. The search of a loop can take its length squared: a loop of 30,000
adoptions whose dates are contrived for that takes 11 seconds. Each added record searches the tree, which takes
about 2 ms with 130,000 people.

## What's proved
These hold whenever the program gives an answer. That it always gives one isn't proved. A link is *usable*
if it isn't set aside, and a line is usable if all its links are.

Of lines and classes:
- A line's weakest link is no stronger than any of its links, and each usable link is exactly as
  strong as its best evidence.
- A supported class has an unbroken line from the applicant, of usable links that all meet its
  minimum. That line keeps the route's rules on adoption, parents, marriage and generations, and
  no other usable line that keeps the class's rules is stronger.
- If any usable line supports a class, that class or a better one is recommended. The recommended class
  is always a supported one.
- No class is recommended unless some life fits the applicant's own dates.
- Where a class's lines are too weak, the line whose records are asked for qualifies, and no other
  usable line has fewer links below the minimum.

Of people and names:
- Everyone in a tree stays a separate person. Each link joins the people whose ids it gave, and keeps
  its role, adoption, divorce, date and evidence.
- A person has a clan surname, or an associated one, exactly when their own is in that list of the
  society's. A supported line ends at someone from the list that its route names.
- A person is an approved ancestor exactly when the tree gives the register's id for them, and some
  life fits the dates of both.
- Unless they divorced, the applicant's usable marriage counts as current exactly when the spouse's own
  dates, in the tree and the register, let them be alive after the day of the application.
- No chain of usable parentages makes anyone their own ancestor.

Of dates, where days of birth, death and marriage *fit* if they keep to the dates that are given and
to the society's limits:
- A person's dates are called impossible exactly when no life fits them.
- A link is set aside for its own dates only if no two lives fit it.
- Some days fit the whole of each usable line of one or more links. Where two such lines lead to the
  same person, one life of that person fits both.
- A link is set aside for dates across generations in just four cases:
  - No days fit it together with the usable lines that lead up to it.
  - Another link ends a possible line to the same person, and no days fit both links with their lines.
  - The program finds that it leaves no room for a stronger line further up. That finding isn't proved
    right, beyond the rule on weaker links, below.
  - The program finds that it ends an impossible stretch of a loop. That too is proved no further than
    the rule on weaker links.

Of the steps in reading GEDCOM:
- A person's surname only ever comes from a NAME of theirs that has no TYPE but birth or maiden.
- Of the marks that were found for a parent and child in a family, one that gives no link, such as step,
  outranks adoption, which outranks birth. So it's a birth only if they all say so.
- Under a CHIL or a FAMC that's read, every PEDI, _FREL and _MREL gives its mark, and only birth, natural
  or a blank marks a birth.
- The links chosen for an event's citations are exactly those of its sort, birth or adoption, among the
  ones that it was found to name. If it names none, they're those in the child's only family with such links.
- Of the kinds that are found in a title, the weakest is chosen, and the first on a tie.

Of added records, once their text has been read:
- Unless one is refused, the tree keeps every record in its list of added ones, in order, with its kind and
  source. The people are unchanged. With no records, the whole tree is unchanged.
- Each record changes just one link, which has the people and the role that it names. That link gains the
  record after its other evidence and is otherwise as it was, or it's new and has no other evidence.
- A record given for an adoption changes only an adoptive link, so it never strengthens or makes a birth link.
- No other record makes a new parentage for a parent and child whom the tree, as it was read, marks as
  adoptive, step, foster or the like. Nor does one make a second marriage for a couple who have one there,
  even if they divorced, or a marriage for two whom it has in a family with a divorce.

The proofs stop here:
- They cover the tree as it was read. That it keeps the marks and the divorce of a GEDCOM family's further
  HUSB or WIFE is only tested.
- An added record should be worth no more than the same record in the tree, but that's only tested. So are
  reading its text, which records are refused, and which link it joins if its two people have several. So is
  the rest of a new link: that the tree lacked it, where it goes, the spouses' order, and that it has no
  adoption, date or divorce.
- All the rest of reading GEDCOM is only tested: its lines, pointers, dates and marriages, which NAME is
  used, gathering the marks and citations, matching a title's words, and putting the steps together.
- Reading JSON and turning a written date into a span of days are only tested. Every month counts as 31
  days, so a vague date can be met by a day such as 30 February.
- Two spellings are the same if Stet's `unicode.name_key` says so.
- Two lines may need different days for someone younger, a side branch may contradict a line, and a
  current spouse's ancestors may make them too old to be alive. Those are left to a caution, which is
  only tested.
- Where the applicant's lines contradict each other, it's only tested that the right ones yield, and that
  equal or weaker lines with no part in the conflict are kept.
- The report and the exit code are only tested. So is the reason that's given where a person or a link is
  impossible, with the link that it's counted back from.

## What's checked on every call
- A link is set aside as part of a loop only if it's really in one, of links that their dates allow and
  that are no weaker. A library without proofs finds the loops, and a proved check stops the program if
  it's wrong.
- The rule on weaker links: if some days fit all of the applicant's lines that have at least some
  rating, each of those lines is usable, however wrong the weaker links and the side branches are. A
  link that's impossible by itself is left out of that. It's proved, but rests on checks that stop
  the program if a weaker line ever makes a kept link impossible, or if the dates blame a link for a loop
  without showing a contradiction among the lines that are as strong as the strongest through it.

## What's only tested
On drawn trees with vague and missing dates, loops and lines that meet:
- That the report's class, ratings, marked weakest links, records and set-aside links are the
  assessment's, and that the command prints that report and gives the right exit code.
- That a contradiction is pointed out exactly when no days fit all the tree's usable links at
  once, and that the link which a reason names is to blame. These, and all that's set aside, are
  compared with a model that asks whether any choice of days fits. Of lines that are only to blame
  together, it checks that what's left is possible, and that each one which yields shares the blame.
- That a loop loses the link that its dates blame and nothing more, or else its weakest, by a model that tries
  every stretch. Its reason is compared with that in the same tree without the loop.
- That adding a link never changes which lines stronger than it are usable, and that a line is usable
  just if it would be with every weaker link taken out.
- That the shortest of equally strong lines is chosen, that adding the named records earns the class
  unless they strengthen a line that was set aside, and that a line is shown when all are blocked by
  links that were set aside. These are compared with a model that tries every line.
- That a link is pointed out if it's entered both with and without an adoption or a divorce, and a
  person just if they're the applicant or a current spouse, and have more than one current marriage.
- That the report shows the register's dates, and blames the right file for impossible ones.
- That the search for lines visits nobody more than twice, or twice for each generation of a limit.

On drawn GEDCOM files:
- That a tree written as GEDCOM gives the same people, links, report and exit code as it does in JSON.
- That nothing marked adopted, step or foster becomes a birth link, that a record strengthens only the
  parentages that it's cited for, and which of those lines are listed as not used. These are compared with
  a model, on files whose marks disagree and whose pointers may lead nowhere.
- That a birth or a death is narrowed to just the days that its baptisms or burials allow, how it's written,
  and which dates are listed as not used. These are compared with a model on the real calendar.

On drawn records:
- That they give the links and the report that entering them in the file by hand would, for JSON and
  GEDCOM, and that each is listed in that report or refused. These are compared with a model.
- That the longest kind is taken, where kinds have colons and begin with each other.
- That on tangled GEDCOM files, a record makes a birth link just for a parent who isn't marked otherwise, and
  a marriage just for two who share no family with a divorce, however many HUSBs and WIFEs it has.

By examples:
- GEDCOM's syntax, names, dates and marriages, the words of a title, the form of a record, and the
  command's options.
- Reading the JSON files and their dates, which spellings are the same, the other cautions, the rest of
  the report's text, and calling the library from another project.

Nothing checks that a cited record exists, or says what the applicant says it does.
