// The library's entry: `assess` judges a tree by a society's rules.
import ./cautions { Caution }
import ./lines { Line }
import ./pedigree { Pedigree }
import ./screening { Screening }
import ./society { Class, Society }
import ./tree { Tree }

pub data Assessment {
  recommended: Size?,       // a position in the society's classes, or none if no class is supported
  verdicts: List<Verdict>,  // for each class
  screening: Screening,
  cautions: List<Caution>,
}

pub type Verdict =
  // The class is supported, and this is its strongest line.
  | supported(Line)
  // Better records for the links of `nearest` that are below the minimum would support the class.
  | too_weak(strongest: Line, nearest: Line)
  // Every line that fits the rules has a link that was set aside. This one needs the least work.
  | blocked(Line)
  | no_line

pub fn assess(society: Society, tree: Tree) -> Assessment {
  screened = screening.screen(society, tree)
  pedigree = Pedigree.of(society, tree, screened)
  unscreened = pedigree.with_set_aside(society, tree, screened)
  verdicts = society.classes.map(class => judge(pedigree, unscreened, class))
  recommended = verdicts.find_where(verdict => verdict is :supported(_))
  Assessment {
    recommended,
    verdicts,
    screening: screened,
    cautions: cautions.find(society, tree, screened),
  }
}

fn judge(pedigree: Pedigree, unscreened: Pedigree, class: Class) -> Verdict {
  minimum = class.minimum_strength
  strongest = lines.strongest(pedigree, class.routes) else {
    // A link that was set aside needs work even where the class asks for no evidence.
    line = lines.nearest(unscreened, class.routes, max(minimum, 1)) else return :no_line
    return :blocked(line)
  }

  needed = strongest.links_below(minimum).size
  if needed == 0 { return :supported(strongest) }

  // The applicant is only sent along another line if that saves them a record.
  other = lines.nearest(pedigree, class.routes, minimum) else panic("some line qualifies")
  :too_weak(strongest, if other.links_below(minimum).size < needed { other } else { strongest })
}
