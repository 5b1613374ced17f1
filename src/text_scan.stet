// Finds words in text that comes a character at a time, both with its layout and without.
import ./automaton { State }
import ./folding
import ./found { Found }
import ./layout { Searches }
import ./spellings { Endings, Spellings }

// How far a search has got.
type TextCursor { state: State = automaton.start, follows_space: Bool = false }

// A pass over text. `folded` has the last character's folded text, which other searches reuse.
pub type TextScan { endings: Endings, searches: Searches<TextCursor>, pub folded: List<u8> = [] }

pub fn TextScan.new(spellings: Spellings) -> TextScan {
  TextScan { endings: Endings(spellings), searches: Searches(TextCursor {}) }
}

// No word is found across two texts.
pub fn TextScan.push_text(edit self, text: Str) {
  @searches = Searches(TextCursor {})
  for char in text.chars { @push_char(char) }
}

pub fn TextScan.push_char(edit self, char: Char) {
  @folded.clear()
  folding.push_folded(edit @folded, char, :drop_all)
  @searches.push(char, @folded, (cursor, byte) => {
    if byte != ' ' or not cursor.follows_space { @endings.step(edit cursor.state, byte) }
    cursor.follows_space = byte == ' '
  })
}

pub fn TextScan.mark(self, edit found: Found) { @endings.mark(edit found) }
