# Clan Society Membership Evidence

A library, and a small command, that judges a family tree by a clan society's rules. It sets aside
relationships that the dates make impossible, finds the line to each membership class whose weakest
link is strongest, and recommends the best class that's supported. For the other classes, it names
the parentage or marriage records that are lacking.

    stet build
    tmp/main examples/society.json examples/isla.json

That prints [examples/isla.txt](examples/isla.txt), which recommends Full membership and says of
Lineal:

    This record would support it:
      Duncan MacFarlane [duncan, b. about 1853] as father of John McFarlane [john, b. 1894, d. 1960]
    Evidence that is strong enough: statutory register, court record, parish register, testament

The exit code is 0 if a class is supported, 1 if none is, 2 if a file can't be used, and 3 if output
was lost. Both files are JSON, and a field that isn't listed below is refused.

## The society's file
See [examples/society.json](examples/society.json). A `?` marks what can be left out.

| Field | Meaning |
|-|-|
| `name` | The society's name. |
| `evidence` | A whole-number strength for each kind of evidence. A link is as strong as its best evidence, and has strength 0 with none. |
| `clan_surnames`?, `associated_surnames`? | The accepted spellings. Case and surrounding space are ignored, and nothing else is guessed. |
| `approved_ancestors`? | The register. Each has an `id`, a `name`, `born`? and `died`?. |
| `classes` | Best first. Each has a `name`, a `minimum_strength` for every link, and `routes`, any one of which will do. |
| `date_limits`? | In years, with these defaults: `about_years` 5, `youngest_parent` 12, `oldest_mother` 60, `oldest_father` 100, `youngest_spouse` 12, `longest_life` 120. |

| A route's field | Meaning |
|-|-|
| `to` | Where the line ends: `approved_ancestor`, `clan_surname` or `associated_surname`. |
| `parents` | `either`, `fathers_only` or `mothers_only`, in every generation. |
| `adoption` | Whether an adoptive parent counts as a parent. |
| `through_marriage`? | If it lists any of `current`, `widowed` and `divorced`, the line has to begin with such a marriage of the applicant's. |
| `max_generations`? | Counted from the applicant or the spouse, who is generation 0. |

## The tree
See [examples/isla.json](examples/isla.json).

| Field | Meaning |
|-|-|
| `applicant`, `applied` | The applicant's id, and the day of the application. |
| `people` | Each has an `id`, a `name`, a `surname`? at birth, `born`?, `died`?, and `approved_as`?, which is an id in the register. |
| `parentages`? | Each has a `child`, a `parent`, a `role` (`father` or `mother`), `adopted`? and `evidence`?. |
| `marriages`? | Each has two `spouses`, a `date`?, `divorced`? and `evidence`?. The applicant is widowed if the spouse has a `died`. |

Evidence is a list, and each item has a `kind` and a `source`?. Enter a link that's only suspected
with no evidence, and the report will name it if it's the one to look for.

A date is `1820`, `1820-03` or `1820-03-14`, by itself or as in `about 1820`, `before 1820`,
`after 1820` and `between 1818 and 1822`. A birth father may have died ten months before the birth.

## The library
From a module in src/:

```stet
import ./membership
import ./society
import ./tree

pub fn recommended_class(society_json: [u8], tree_json: [u8]) -> Text? {
  rules = society.read(society_json)
  assessment = membership.assess(rules, tree.read(tree_json))
  rules.classes[try assessment.recommended].name
}
```

An `Assessment` also has a verdict and its lines for each class, what was set aside, and cautions.
`report.write` puts it in words. Without JSON, build a `Society` and call its `validate`, and pass a
`Submission` to `Tree.of`.

A tree of 130,000 people takes about a quarter of a second. At worst, time and memory grow with
people times generations: a tree contrived for that, 2,000 generations deep, takes 250 MB.

## What's proved
These hold for every assessment that returns. They take as given which links and approved ancestors
passed the checks of dates and loops, and whose surnames were matched.
- A line's weakest link is no stronger than any of its links, and each usable link is exactly as
  strong as its best evidence.
- A supported class has an unbroken line from the applicant, of usable links that all meet its
  minimum. That line keeps the route's rules on adoption, parents, marriage and generations, and
  no other qualifying line is stronger.
- If any line supports a class, that class or a better one is recommended. The recommended class is
  always a supported one.
- Where a class's lines are too weak, the line whose records are asked for qualifies, and no other
  has fewer links below the minimum.
- Everyone in a tree stays a separate person, and each link joins the people whose ids it gave.
  Nobody is an approved ancestor unless the tree gives the register's id for them.
- No chain of usable parentages makes anyone their own ancestor.
- Given the possible birthdays of a child and a parent, and the parent's last possible day, the
  check of that parentage passes exactly when some pair of birthdays fits.

## What's only tested
- The other date checks: of a life, of a marriage and across generations. On random single lines,
  they're compared with a model that asks whether any choice of days fits.
- That only the links of a loop are set aside as one, that the shortest of equally strong lines is
  chosen, and that adding the named records earns the class. These are compared with a model that
  tries every line.
- Reading the files and their dates, matching surnames, the cautions, the choice of a line to show
  when all are blocked by links that were set aside, and the report's text.

Nothing checks that a cited record exists, or says what the applicant says it does.
