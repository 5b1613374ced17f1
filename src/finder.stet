// Finds which of a source's words occur in a part of their file. It finds the same ones as
// words.stet, which also says where, but takes a pass for each word. An upload may unpack to too
// much for that.
//
// Text that has been decoded goes through scans, which take it a character at a time:
// - A TextScan finds words in plain text.
// - A GapScan finds them across tags, each of which may stand for a space.
// - A DocxScan has two GapScans, one of which skips the text that Microsoft Word hides.
// - A DocumentScan gives XML or HTML to both a TextScan and a DocxScan.
import ./automaton
import ./charsets
import ./document_scan { DocumentScan }
import ./found { Found }
import ./gap_scan { Shapes }
import ./readings
import ./spellings { Endings, Spellings }
import ./text_scan { TextScan }
import ./xml_text { Document }

pub type Finder {
  pub readonly words: [Text],
  without_accents: Spellings,
  with_latin1_accents: Spellings,
  shapes: Shapes,
}

pub fn Finder.new(words: [Text]) -> Finder {
  Finder {
    words,
    without_accents: Spellings(words, :drop_all),
    with_latin1_accents: Spellings(words, :keep_latin1),
    shapes: Shapes(words),
  }
}

pub fn Finder.find_in_bytes(self, contents: [u8]) -> Found {
  // Whatever folding and the automaton do, a word's own bytes are never missed.
  claim result.size == @words.size
  claim every index, word in @words {
    if contents.contains(word) { result[index] }
  }

  var found = @words.map(word => contents.contains(word))
  for reading in readings.of(contents) {
    var endings = Endings(match reading.accents {
      :drop_all => @without_accents
      :keep_latin1 => @with_latin1_accents
    })

    var state = automaton.start
    for byte in readings.fold(contents, reading).text { endings.step(edit state, byte) }
    endings.mark(edit found)
  }

  found
}

pub fn Finder.find_in_document(self, document: Document, edit found: Found) {
  var scan = @document_scan()
  scan.push(document, edit found)
  scan.mark(edit found)
}

// Searches a mail's text as its charset decodes it. Returns false if not all of it could be.
pub fn Finder.find_in_charset(
  self,
  contents: [u8],
  charset: Str,
  is_html: Bool,
  edit found: Found,
) -> Bool {
  if not charsets.is_known(charset) { return false }
  if charsets.is_utf8_or_ascii(charset) { return true }  // Every part is searched as that.

  var plain = @text_scan(), markup = @document_scan(), splitter = xml_text.Splitter(is_html)
  is_whole = charsets.each_text(charset, contents, text => {
    plain.push_text(text)
    splitter.push(text, document => markup.push(document, edit found))
  })

  markup.push(splitter.rest(), edit found)
  plain.mark(edit found)
  markup.mark(edit found)
  is_whole and splitter.is_whole
}

pub fn Finder.text_scan(self) -> TextScan { TextScan(@without_accents) }

fn Finder.document_scan(self) -> DocumentScan { DocumentScan(@without_accents, @shapes) }
