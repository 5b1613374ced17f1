// Finds words in text that has tags, each of which may stand for a space or for nothing. Trying
// both for each tag could take minutes. So it finds a word's other characters first, and then
// compares the gaps between them, all at once.
import ./automaton { Automaton, State }
import ./finder { Found }
import ./folding
import ./layout { Searches }

// A bit for the gap before each of the last 256 characters, with the latest in the lowest. That's
// more than a listed word has. In a longer file name, the gaps before those match anything.
type Gaps = [u64; 4]

inline fn shift_in(edit gaps: Gaps, is_set: Bool) {
  for at in reverse 1..4 { gaps[at] = (gaps[at] <<% 1) | (gaps[at - 1] >> 63) }
  gaps[0] = (gaps[0] <<% 1) | (if is_set { 1 } else { 0 })
}

// Which gaps in one spelling of a word have a space, and which have none.
type Shape { word: Int, spaced: Gaps = [0; 4], joined: Gaps = [0; 4] }

// The automaton's patterns have no spaces, and each has a shape.
pub type Shapes { automaton: Automaton, shapes: List<Shape> }

pub fn Shapes.new(words: [Text]) -> Shapes {
  var patterns = List<List<u8>>(), shapes = List<Shape>()
  for index, word in words {
    for spelling in folding.patterns(word, :utf8) {
      var shape = Shape { word: index }, pattern = List<u8>()
      for at, byte in spelling {
        if byte == ' ' { continue }
        if begins_char(byte) and not pattern.is_empty() {
          shift_in(edit shape.spaced, spelling[at - 1] == ' ')
          shift_in(edit shape.joined, spelling[at - 1] != ' ')
        }

        pattern.push(byte)
      }

      if pattern.is_empty() { continue }
      patterns.push(pattern)
      shapes.push(shape)
    }
  }

  Shapes { automaton: Automaton(patterns), shapes }
}

inline fn begins_char(byte: u8) -> Bool { byte is not 0x80..=0xbf }

// How far a search has got. `spaced` has the gaps with white space, and `joined` those with neither
// that nor a tag. `has_space` and `has_tag` are of the gap before the next character.
type Cursor {
  state: State = automaton.start,
  spaced: Gaps = [0; 4],
  joined: Gaps = [0; 4],
  has_space: Bool = false,
  has_tag: Bool = false,
}

// A pass over text.
pub type Scan { shapes: read Shapes, searches: Searches<Cursor>, folded: List<u8> = [] }

pub fn Scan.new(shapes: Shapes) -> Scan { Scan { shapes, searches: layout.searches(Cursor {}) } }

pub fn Scan.push_tag(edit self) { @searches.push_tag(cursor => cursor.has_tag = true) }

pub fn Scan.push_char(edit self, char: Char, edit found: Found) {
  @searches.push(char, (cursor, next) => @shapes.step(edit cursor, next, edit @folded, edit found))
}

// Word has a tag for a hyphen. Call this as well as `push_tag`.
pub fn Scan.push_hyphen(edit self, edit found: Found) {
  @searches.push_shown(
    '-',
    (cursor, next) => @shapes.step(edit cursor, next, edit @folded, edit found),
  )
}

fn Shapes.step(self, edit cursor: Cursor, char: Char, edit folded: List<u8>, edit found: Found) {
  folded.clear()
  folding.push_folded(edit folded, char, :utf8)
  for byte in folded {
    if byte == ' ' {
      cursor.has_space = true
      continue
    }

    if begins_char(byte) {
      shift_in(edit cursor.spaced, cursor.has_space)
      shift_in(edit cursor.joined, not (cursor.has_space or cursor.has_tag))
      cursor.has_space = false
      cursor.has_tag = false
    }

    cursor.state = @automaton.step(cursor.state, byte)
    for pattern in @automaton.endings[@automaton.ending(cursor.state)] {
      shape = @shapes[pattern]
      if shape.fits(cursor.spaced, cursor.joined) { found[shape.word] = true }
    }
  }
}

inline fn Shape.fits(self, spaced: Gaps, joined: Gaps) -> Bool {
  var clashes = u64(0)
  for at in 0..4 {
    clashes |= (@spaced[at] & joined[at]) | (@joined[at] & spaced[at])
  }

  clashes == 0
}
