// Finds words across a document's tags, both in all of its text and in the text that Word shows.
import ./finder { Found }
import ./spacing { Shapes }
import ./xml_text { Document }

// These hold field codes, tracked deletions and reading aids, which may lie within a name.
const hidden_elements: List<Text> = ["w:instrText", "w:delInstrText", "w:delText", "w:rt"]

// `shown` would only repeat `all` until something is hidden. `depth` counts the open elements that
// hide their text.
pub type Scan { all: spacing.Scan, shown: spacing.Scan? = none, depth: Size = 0 }

pub fn Scan.new(shapes: Shapes) -> Scan { Scan { all: spacing.Scan(shapes) } }

pub fn Scan.push_char(edit self, char: Char, edit found: Found) {
  @each(scan => scan.push_char(char, edit found))
}

pub fn Scan.push_tag(edit self, tag: Document, edit found: Found) {
  if tag.begins("w:noBreakHyphen") { @each(scan => scan.push_hyphen(edit found)) }
  @each(scan => scan.push_tag())

  if hidden_elements.any(name => tag.begins(name)) and not tag.is_empty_element() {
    if @shown is none { @shown = @all }
    @depth += 1
  } else if @depth > 0 and hidden_elements.any(name => tag.ends(name)) {
    @depth -= 1
  }
}

inline fn Scan.each(edit self, f: fn(edit spacing.Scan)) {
  f(edit @all)
  if @depth == 0 and edit @shown is some(shown) { f(edit shown) }
}
