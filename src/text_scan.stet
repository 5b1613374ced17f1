// Finds words in text that comes a character at a time, both with its layout and without.
import ./automaton { State }
import ./folding { FoldedChar }
import ./found { Found }
import ./layout { Searches }
import ./spellings { Endings, Spellings }

// How far a search has got.
type TextCursor { state: State = automaton.start, follows_space: Bool = false }

pub type TextScan { endings: Endings, searches: Searches<TextCursor> }

pub fn TextScan.new(spellings: Spellings) -> TextScan {
  TextScan { endings: Endings(spellings), searches: Searches(TextCursor {}) }
}

// No word is found across the start of a text.
pub fn TextScan.start_text(edit self) { @searches = Searches(TextCursor {}) }

pub fn TextScan.push_text(edit self, text: Str) {
  var folded = FoldedChar()
  for char in text.chars {
    folded.set(char)
    @push_char(folded)
  }
}

pub inline fn TextScan.push_char(edit self, char: FoldedChar) {
  @searches.push(char, (cursor, byte) => {
    if byte != ' ' or not cursor.follows_space { @endings.step(edit cursor.state, byte) }
    cursor.follows_space = byte == ' '
  })
}

pub fn TextScan.mark(self, edit found: Found) { @endings.mark(edit found) }
