// Cuts a file into windows, and reads each as folded text in every way that might show a word.
import ./encodings { Encoding }
import ./folding { Accents }
import ./layout { Layout }

// A file may hold text in several encodings at once, as a PDF or a photo's metadata does. So it's
// read in each, and as UTF-16 from both an even offset and an odd one.
const alignments: List<(Encoding, Size)> = [
  (:utf8, 0),
  (:latin1, 0),
  (:utf16_le, 0),
  (:utf16_le, 1),
  (:utf16_be, 0),
  (:utf16_be, 1),
]

// Folded text takes many times the memory of its bytes, so a file is read a window at a time. Each
// overlaps the next by more folded text than the longest file name has.
pub const window_bytes = 512 << 10
const overlap_bytes = 32 << 10

// The characters that begin between two offsets of a file, and how they're decoded and folded.
// `layout` is as it stands at `from`, and its places are sizes of the folded text. So a `%20` that
// began before the window goes back to the window's start.
pub data Reading {
  encoding: Encoding,
  accents: Accents,
  drops_layout: Bool,
  from: Int,
  to: Int = 0,
  layout: Layout<Size> = Layout(0),
}

// A reading that drops more is made besides the one that drops less, so it can hide no word.
pub fn of(contents: [u8]) -> List<Reading> {
  var result = List<Reading>()
  for (encoding, from) in alignments {
    // The é of UTF-8 reads as Ã© in Latin-1, so without its accents "année" would have an Anna.
    accents: Accents = if encoding is :latin1 { :keep_latin1 } else { :drop_all }
    as_written = Reading { encoding, accents, drops_layout: false, from }
    result.append(windows(contents, as_written))

    simplest = Reading { ..as_written, accents: :drop_all, drops_layout: true }
    if encoding is :latin1 {
      if contents.utf8() is none { result.append(windows(contents, simplest)) }
    } else if may_have_layout(contents, encoding) {
      // Only layout sets these apart, so a window with none would repeat the one as written.
      result.append(windows(contents, simplest, only_with_layout: true))
    }
  }

  result
}

fn may_have_layout(contents: [u8], encoding: Encoding) -> Bool {
  (contents.has('>') or contents.has('%')) and (encoding is :utf8 or contents.has(0))
}

// Returns a reading like `first` for each window, from its offset to the end of the file.
fn windows(contents: [u8], first: Reading, only_with_layout: Bool = false) -> List<Reading> {
  var result = List<Reading>(), reading = first
  while reading.to < contents.size {
    // A long run of white space makes a long overlap, and the next window takes all of it.
    (next, has_layout) = reading.moved(contents, max(reading.from + window_bytes, reading.to))
    reading.to = end_of_overlap(contents, next)
    if not only_with_layout or has_layout or next.moved(contents, reading.to).1 {
      result.push(reading)
    }

    reading = Reading { ..next, to: reading.to }
  }

  result
}

// Returns the reading from a later offset on, and whether it drops any layout before that.
fn Reading.moved(self, contents: [u8], to: Int) -> (Reading, Bool) {
  var at = @from, state = @layout, has_layout = false
  while @drops_layout and at < to {
    (char, size) = @decode(contents, at) else break
    if state.read(char, () => 0) is not :text { has_layout = true }
    at += size
  }

  (Reading { ..self, from: max(at, to), layout: state }, has_layout)
}

fn end_of_overlap(contents: [u8], next: Reading) -> Int {
  var text = List<u8>(), at = next.from, state = next.layout
  while text.size < overlap_bytes {
    (char, size) = next.decode(contents, at) else return contents.size
    next.push(edit text, char, edit state)
    at += size
  }

  at
}

// For each byte of `text`, `places` has the offset in the file of the character that it came from.
pub data Folded { text: List<u8>, places: List<Int> }

pub fn fold(contents: [u8], reading: Reading) -> Folded {
  claim result.places.size == result.text.size and result.places.is_sorted()

  // Latin letters in UTF-16 match in both byte orders, one byte apart. Pointing at a character's
  // low byte in each makes that one place.
  low_byte = if reading.encoding is :utf16_be { 1 } else { 0 }

  var text = List<u8>(), places = List<Int>(), at = reading.from, state = reading.layout
  places.reserve(min(contents.size, window_bytes + overlap_bytes))
  while at < reading.to {
    invariant places.is_sorted() and every place in places { place <= at + low_byte }

    (char, size) = reading.decode(contents, at) else break
    reading.push(edit text, char, edit state)
    places.truncate(text.size)
    places.grow_to(text.size, at + low_byte)
    at += size
  }

  Folded { text, places }
}

inline fn Reading.decode(self, contents: [u8], at: Int) -> (Char, Size)? {
  // Â, Ã and â begin most of the UTF-8 in Western text, and seldom end a name in Latin-1. Without
  // its accent, each would add an A to the word before it.
  if @encoding is :latin1
      and @accents is :drop_all
      and contents.get(at) is some(0xc2 | 0xc3 | 0xe2) {
    if contents.decode_char(at) is some(decoded) { return decoded }
  }

  encodings.decode(contents, at, @encoding)
}

inline fn Reading.push(self, edit text: List<u8>, char: Char, edit state: Layout<Size>) {
  if not @drops_layout { return folding.push_folded(edit text, char, @accents) }
  match state.read(char, () => text.size) {
    :text => folding.push_folded(edit text, char, @accents)
    :quote_mark => {}
    :escaped_space(began) => {
      text.truncate(began)
      folding.push_folded(edit text, ' ', @accents)
    }
  }
}
