// Finds words across a document's tags, both in all of its text and in just the text that Microsoft
// Word shows.
import ./folding { FoldedChar }
import ./found { Found }
import ./gap_scan { GapScan, Shapes }
import ./xml_text { Document }

// These hold field codes, tracked deletions and reading aids, which may lie within a name.
const hidden_elements: List<Text> = ["w:instrText", "w:delInstrText", "w:delText", "w:rt"]

// `shown` would only repeat `all` until something is hidden. `depth` counts the open elements that
// hide their text.
pub type DocxScan { all: GapScan, shown: GapScan? = none, depth: Size = 0 }

pub fn DocxScan.new(shapes: Shapes) -> DocxScan { DocxScan { all: GapScan(shapes) } }

pub inline fn DocxScan.push_char(edit self, char: FoldedChar) {
  @each(scan => scan.push_char(char))
}

pub fn DocxScan.push_tag(edit self, tag: Document) {
  if tag.begins("w:noBreakHyphen") { @each(scan => scan.push_hyphen()) }
  @each(scan => scan.push_tag())

  if hidden_elements.any(name => tag.begins(name)) and not tag.is_empty_element() {
    if @shown is none { @shown = @all }
    @depth += 1
  } else if @depth > 0 and hidden_elements.any(name => tag.ends(name)) {
    @depth -= 1
  }
}

pub fn DocxScan.mark(self, edit found: Found) {
  @all.mark(edit found)
  if @shown is some(shown) { shown.mark(edit found) }
}

inline fn DocxScan.each(edit self, f: fn(edit GapScan)) {
  f(edit @all)
  if @depth == 0 and edit @shown is some(shown) { f(edit shown) }
}
