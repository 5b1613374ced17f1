// Finds which of a source's words occur in a part of their file. It finds the same ones as
// words.stet, which also says where, but takes a pass for each word. An upload may unpack to too
// much for that.
import ./automaton { Automaton, State }
import ./charsets
import ./folding { Accents }
import ./layout { Searches }
import ./readings
import ./spacing { Shapes }
import ./word_markup
import ./xml_text { Document }

// For each word, whether it has been found.
pub type Found = List<Bool>

// `owners` has the index of the word that each of the automaton's patterns spells.
type Spellings { automaton: Automaton, owners: List<Int> }

fn Spellings.new(words: [Text], accents: Accents) -> Spellings {
  var patterns = List<List<u8>>(), owners = List<Int>()
  for index, word in words {
    patterns.append(folding.patterns(word, accents))
    owners.grow_to(patterns.size, index)
  }

  Spellings { automaton: Automaton(patterns), owners }
}

pub type Finder {
  pub readonly words: [Text],
  without_accents: Spellings,
  with_latin1_accents: Spellings,
  shapes: Shapes,
}

pub fn Finder.new(words: [Text]) -> Finder {
  Finder {
    words,
    without_accents: Spellings(words, :drop_all),
    with_latin1_accents: Spellings(words, :keep_latin1),
    shapes: Shapes(words),
  }
}

pub fn Finder.find_in_bytes(self, contents: [u8]) -> Found {
  // Whatever folding and the automaton do, a word's own bytes are never missed.
  claim result.size == @words.size
  claim every index, word in @words {
    if contents.contains(word) { result[index] }
  }

  var found = @words.map(word => contents.contains(word))
  for reading in readings.of(contents) {
    var endings = Endings(match reading.accents {
      :drop_all => @without_accents
      :keep_latin1 => @with_latin1_accents
    })

    var state = automaton.start
    for byte in readings.fold(contents, reading).text { endings.step(edit state, byte) }
    endings.mark(edit found)
  }

  found
}

pub fn Finder.find_in_document(self, document: Document, edit found: Found) {
  var scan = DocumentScan(self)
  scan.push(document, edit found)
  scan.mark(edit found)
}

// Searches a mail's text as its charset decodes it. Returns false if not all of it could be.
pub fn Finder.find_in_charset(
  self,
  contents: [u8],
  charset: Str,
  is_html: Bool,
  edit found: Found,
) -> Bool {
  if not charsets.is_known(charset) { return false }
  if charsets.is_utf8_or_ascii(charset) { return true }  // Every part is searched as that.

  var plain = @scan(), markup = DocumentScan(self), splitter = xml_text.Splitter(is_html)
  is_whole = charsets.each_text(charset, contents, text => {
    for char in text.chars { plain.push_char(char) }
    splitter.push(text, document => markup.push(document, edit found))
  })

  markup.push(splitter.rest(), edit found)
  plain.mark(edit found)
  markup.mark(edit found)
  is_whole and splitter.is_whole
}

// `whole` gets each character, those of tags included. The search across tags shares its pass,
// since character references are slow to decode.
type DocumentScan { shapes: read Shapes, whole: Scan, across: word_markup.Scan }

fn DocumentScan.new(finder: Finder) -> DocumentScan {
  DocumentScan {
    shapes: finder.shapes,
    whole: finder.scan(),
    across: word_markup.Scan(finder.shapes),
  }
}

// This marks what's found across the tags within a comment, which gets a search of its own.
fn DocumentScan.push(edit self, document: Document, edit found: Found) {
  var at = 0
  while document.piece_at(at) is some((piece, end)) {
    match piece {
      :text(text) => text.each_char(char => {
        @whole.push_char(char)
        @across.push_char(char, @whole.folded)
      })
      :tag(tag) => {
        tag.each_char(char => @whole.push_char(char))
        @across.push_tag(tag)
      }
      :comment(opening, inner, closing) => {
        opening.each_char(char => @whole.push_char(char))
        @across.push_tag(opening)
        outer = replace(edit @across, word_markup.Scan(@shapes))

        // allow(may-not-terminate): a comment has no comments in it.
        @push(inner, edit found)
        replace(edit @across, outer).mark(edit found)
        closing.each_char(char => @whole.push_char(char))
      }
    }

    at = end
  }
}

fn DocumentScan.mark(self, edit found: Found) {
  @whole.mark(edit found)
  @across.mark(edit found)
}

// Begins a search of text that has been decoded.
pub fn Finder.scan(self) -> Scan {
  Scan { endings: Endings(@without_accents), searches: Searches(Cursor {}) }
}

// Which of the automaton's endings a pass over folded text has come to.
type Endings { spellings: read Spellings, reached: List<Bool> }

fn Endings.new(spellings: Spellings) -> Endings {
  Endings { spellings, reached: List.filled(spellings.automaton.endings.size, false) }
}

inline fn Endings.step(edit self, edit state: State, byte: u8) {
  state = @spellings.automaton.step(state, byte)
  @reached[@spellings.automaton.ending(state)] = true
}

fn Endings.mark(self, edit found: Found) {
  for at, patterns in @spellings.automaton.endings {
    if not @reached[at] { continue }
    for pattern in patterns { found[@spellings.owners[pattern]] = true }
  }
}

// How far a search has got.
type Cursor { state: State = automaton.start, follows_space: Bool = false }

// A pass over text. `folded` has the last character's folded text, which other searches reuse.
pub type Scan { endings: Endings, searches: Searches<Cursor>, folded: List<u8> = [] }

// No word is found across two texts.
pub fn Scan.push_text(edit self, text: Str) {
  @searches = Searches(Cursor {})
  for char in text.chars { @push_char(char) }
}

fn Scan.push_char(edit self, char: Char) {
  @folded.clear()
  folding.push_folded(edit @folded, char, :drop_all)
  @searches.push(char, @folded, (cursor, byte) => {
    if byte != ' ' or not cursor.follows_space { @endings.step(edit cursor.state, byte) }
    cursor.follows_space = byte == ' '
  })
}

pub fn Scan.mark(self, edit found: Found) { @endings.mark(edit found) }
