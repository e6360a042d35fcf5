// Lines of a GEDCOM file that were dropped, which the report lists.
import ./syntax { Item }

// `record` is the id of the record that the line is in.
pub data UnusedLine { number: Size, record: Text, written: Text }

pub type Unused { lines: Map<Size, UnusedLine> }

pub fn Unused.new() -> Unused { Unused { lines: Map() } }

pub fn Unused.add(edit self, item: Item) {
  @lines[item.line] = UnusedLine { number: item.line, record: item.record, written: item.written }
}

// Each line once, in the file's order.
pub fn Unused.list(self) -> List<UnusedLine> { @lines.values().sorted_by(line => line.number) }
