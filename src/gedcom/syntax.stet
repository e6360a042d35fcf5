// The lines of a GEDCOM file, nested by their levels. What the tags mean is left to other modules.

// A line, with those that are under it. A record is an item of level 0.
pub data Item {
  line: Size,
  written: Str,  // the line as it's in the file
  record: Str,   // the id of the record that it's in, without the @s, or blank if that has none
  tag: Str,
  value: Text,  // with its continuations
  items: List<Item> = [],
}

pub type Mistake =
  | not_utf8(line: Size)
  | malformed(line: Size)
  | skipped_level(line: Size)
  | no_id(line: Size)
  | repeated_id(line: Size, id: Text)
  | after_trailer(line: Size)
  | no_trailer

pub Mistake is Shown {
  fn text(self) -> Text {
    match self {
      :not_utf8(line) => "line {line} isn't UTF-8"
      :malformed(line) => "line {line} isn't a GEDCOM line, with a level and then a tag"
      :skipped_level(line) => "line {line} skips a level"
      :no_id(line) => "line {line} begins a person or a family with no id"
      :repeated_id(line, id) => "line {line} repeats the id \"{id}\""
      :after_trailer(line) => "line {line} comes after TRLR"
      :no_trailer => "there's no TRLR line, so the file may have been cut short"
    }
  }
}

const byte_order_mark = "\u{feff}"
const blanks = ascii_set(" \t")
const line_ends = ascii_set("\r\n")
const tag_letters = ascii_set_where(c => c is 'A'..='Z' | 'a'..='z' | '0'..='9' | '_')

pub fn is_gedcom(source: [u8]) -> Bool { without_mark(source).trim_start().starts_with("0 HEAD") }

fn without_mark(source: [u8]) -> [u8] { source.strip_prefix(byte_order_mark) else source }

// Returns the records before TRLR.
pub fn read(source: [u8]) -> List<Item> fails Mistake {
  var records = List<Item>(), ids = Set<Str>()
  var open = List<Item>()  // the latest item of each level
  var rest = without_mark(source), line = 0
  while not rest.is_empty() {
    line += 1
    (bytes, next) = first_line(rest)
    rest = next
    written = bytes.utf8() else fail Mistake.not_utf8(line)
    if written.is_blank() { continue }
    if open.first()?.tag == "TRLR" { fail Mistake.after_trailer(line) }

    Fields { level, id, tag, value } = split_fields(written) else fail Mistake.malformed(line)
    if level > open.size { fail Mistake.skipped_level(line) }
    if level == 0 and id == "" and (tag == "INDI" or tag == "FAM") { fail Mistake.no_id(line) }
    if id != "" and not ids.add(id) { fail Mistake.repeated_id(line, id) }

    close(edit open, level, edit records)
    record = open.first()?.record else id
    open.push(Item { line, written: written.trim(), record, tag, value })
  }

  if open.first()?.tag != "TRLR" { fail Mistake.no_trailer }
  records
}

// Splits off a line, which GEDCOM ends with CR, LF, CR LF or LF CR.
fn first_line(source: [u8]) -> ([u8], [u8]) {
  end = source.find_in(line_ends) else return (source, source[source.size..])
  is_pair = source[end..].starts_with("\r\n") or source[end..].starts_with("\n\r")
  (source[..end], source[end + if is_pair { 2 } else { 1 }..])
}

type Fields { level: Size, id: Str, tag: Str, value: Str }

// Reads `LEVEL [@ID@] TAG [VALUE]`. The value keeps its spaces, since a CONC may split it at one.
fn split_fields(written: Str) -> Fields? {
  (digits, after_level) = written.trim_start().cut_in(blanks)
  level = try digits.parse_digits(10)
  if level > 99 or (digits.size > 1 and digits.starts_with("0")) { return none }

  var rest = (try after_level).trim_start(), id: Str = ""
  if rest.starts_with("@") {
    (pointer, after_id) = rest.cut_in(blanks)
    id = try id_in(pointer)
    rest = (try after_id).trim_start()
  }

  (tag, value) = rest.cut_in(blanks)
  if tag.is_empty() or not tag.bytes.all(c => tag_letters.has(c)) { return none }
  Fields { level: Size(level), id, tag, value: value else "" }
}

fn id_in(pointer: Str) -> Str? {
  id = try (try pointer.strip_prefix("@")).strip_suffix("@")
  if id.is_empty() or id.has('@') { none } else { id }
}

// Moves each open item of at least this level into the one above it.
fn close(edit open: List<Item>, level: Size, edit records: List<Item>) {
  while open.size > level {
    item = open.remove(open.size - 1)
    if open.is_empty() {
      records.push(item)
      return
    }

    edit parent = open[open.size - 1]
    match item.tag {
      "CONC" => parent.value.add(item.value)
      "CONT" => parent.value.add(" {item.value}")
      else => parent.items.push(item)
    }
  }
}

// The id that the value points to, or none if it isn't a pointer.
pub fn Item.pointer(self) -> Str? { id_in(@value.trim()) }

pub fn Item.text(self) -> Text { @value.trim().replace("@@", "@") }

// The value as it's compared, in lower case.
pub fn Item.keyword(self) -> Text { @value.trim().lower_ascii() }

pub fn Item.first(self, tag: Str) -> read Item? { @items.first_where(item => item.tag == tag) }

// An event whose value is N didn't happen.
pub fn Item.is_event(self, tags: [Str]) -> Bool {
  tags.has(@tag) and not @value.trim().equals_no_case_ascii("N")
}

pub fn Item.has_event(self, tags: [Str]) -> Bool { @items.any(item => item.is_event(tags)) }
