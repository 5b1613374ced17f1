// Finds words in XML or HTML, with its character references decoded.
import ./docx_scan { DocxScan }
import ./folding { FoldedChar }
import ./found { Found }
import ./gap_scan { Shapes }
import ./spellings { Spellings }
import ./text_scan { TextScan }
import ./xml_text { Document }

// `whole` gets each character, those of tags included. The search across tags shares its pass,
// since character references are slow to decode. So each character is folded once, into `folded`.
pub type DocumentScan {
  shapes: read Shapes,
  whole: TextScan,
  across_tags: DocxScan,
  folded: FoldedChar = FoldedChar(),
}

pub fn DocumentScan.new(spellings: Spellings, shapes: Shapes) -> DocumentScan {
  DocumentScan { shapes, whole: TextScan(spellings), across_tags: DocxScan(shapes) }
}

// This marks what's found across the tags within a comment, which gets a search of its own.
pub fn DocumentScan.push(edit self, document: Document, edit found: Found) {
  var at = 0
  while document.piece_at(at) is some((piece, end)) {
    match piece {
      :text(text) => text.each_char(char => {
        @folded.set(char)
        @whole.push_char(@folded)
        @across_tags.push_char(@folded)
      })
      :tag(tag) => {
        @push_markup(tag)
        @across_tags.push_tag(tag)
      }
      :comment(opening, inner, closing) => {
        @push_markup(opening)
        @across_tags.push_tag(opening)
        outer = replace(edit @across_tags, DocxScan(@shapes))

        // allow(may-not-terminate): a comment has no comments in it.
        @push(inner, edit found)
        replace(edit @across_tags, outer).mark(edit found)
        @push_markup(closing)
      }
    }

    at = end
  }
}

// Only `whole` gets the characters of a tag, or of a comment's brackets.
fn DocumentScan.push_markup(edit self, markup: Document) {
  markup.each_char(char => {
    @folded.set(char)
    @whole.push_char(@folded)
  })
}

pub fn DocumentScan.mark(self, edit found: Found) {
  @whole.mark(edit found)
  @across_tags.mark(edit found)
}
