// Turns a file and a word into text that's the same for every way of writing a name: in any case,
// with or without accents or invisible characters, and with any white space, apostrophe or hyphen.
import unicode
import ./layout { Layout }

// `latin1` includes the letters and marks that Windows-1252 has in place of control characters.
pub type Encoding = utf8 | latin1 | utf16_le | utf16_be

// Returns the kind of UTF-16 that a file's byte order mark says it's in, if it has one.
pub fn marked_utf16(contents: [u8]) -> Encoding? {
  match try contents.be16(0) {
    0xfffe => :utf16_le
    0xfeff => :utf16_be
    else => none
  }
}

pub fn without_byte_order_mark(contents: [u8]) -> [u8] {
  if marked_utf16(contents) is not none { return contents[2..] }
  contents.strip_prefix("\u{feff}") else contents
}

pub fn is_text(contents: [u8]) -> Bool {
  marked_utf16(contents) is not none
    or contents.all(byte => byte >= ' ' or byte is '\t' | '\n' | 0x0c | '\r')
}

// A file may hold text in several encodings at once, as a PDF or a photo's metadata does. So it's
// read in each, and as UTF-16 from both an even offset and an odd one.
const alignments: List<(Encoding, Size)> = [
  (:utf8, 0),
  (:latin1, 0),
  (:utf16_le, 0),
  (:utf16_le, 1),
  (:utf16_be, 0),
  (:utf16_be, 1),
]

// Folded text takes many times the memory of its bytes, so a file is read a window at a time. Each
// overlaps the next by more folded text than the longest file name has.
pub const window_bytes = 512 << 10
const overlap_bytes = 32 << 10

// The characters that begin between two offsets of a file, taken to be in one encoding. A loose
// reading drops layout, and even Latin-1's accents. It's made besides the strict one, so it can
// hide no word. `layout` is as it stands at `from`.
pub data Reading { encoding: Encoding, from: Int, to: Int, is_loose: Bool, layout: Layout }

// The encoding to pass to `patterns`.
pub fn Reading.folded_as(self) -> Encoding {
  if @is_loose { :utf8 } else { @encoding }
}

inline fn Reading.decode(self, contents: [u8], at: Int) -> (Char, Size)? {
  // Â, Ã and â begin most of the UTF-8 in Western text, and seldom end a name in Latin-1.
  if @is_loose and @encoding is :latin1 and contents.get(at) is some(0xc2 | 0xc3 | 0xe2) {
    if contents.decode_char(at) is some(decoded) { return decoded }
  }

  decode(contents, at, @encoding)
}

inline fn Reading.push(self, edit text: List<u8>, char: Char, edit state: Layout) {
  if not @is_loose { return push_folded(edit text, char, @encoding) }
  match state.read(char) {
    :text => push_folded(edit text, char, :utf8)
    :quote_mark => {}
    :escaped_space => {
      text.truncate(max(text.size - 2, 0))  // The window may have begun within it.
      push_folded(edit text, ' ', :utf8)
    }
  }
}

pub fn readings(contents: [u8]) -> List<Reading> {
  var result = List<Reading>()
  for (encoding, skip) in alignments {
    for is_loose in [false, true] {
      if is_loose and not may_need_loose(contents, encoding) { continue }
      var reading = Reading { encoding, from: skip, to: 0, is_loose, layout: Layout() }
      while reading.to < contents.size {
        // A long run of white space makes a long overlap, and the next window takes all of it.
        (next, has_layout) = reading.moved(contents, max(reading.from + window_bytes, reading.to))
        reading.to = end_of_overlap(contents, next)

        // Except in Latin-1, a loose reading with no layout would only repeat the strict one.
        may_differ = encoding is :latin1 or has_layout or next.moved(contents, reading.to).1
        if not is_loose or may_differ { result.push(reading) }
        reading = Reading { ..next, to: reading.to }
      }
    }
  }

  result
}

// The é of UTF-8 reads as Ã© in Latin-1, so a loose reading of "année" would have an Anna.
fn may_need_loose(contents: [u8], encoding: Encoding) -> Bool {
  has_marks = contents.has('>') or contents.has('%')
  match encoding {
    :latin1 => contents.utf8() is none
    :utf8 => has_marks
    :utf16_le | :utf16_be => has_marks and contents.has(0)
  }
}

// Returns the reading from a later offset on, and whether it drops any layout before that.
fn Reading.moved(self, contents: [u8], to: Int) -> (Reading, Bool) {
  var at = @from, state = @layout, has_layout = false
  while @is_loose and at < to {
    (char, size) = @decode(contents, at) else break
    if state.read(char) is not :text { has_layout = true }
    at += size
  }

  (Reading { ..self, from: max(at, to), layout: state }, has_layout)
}

fn end_of_overlap(contents: [u8], next: Reading) -> Int {
  var text = List<u8>(), at = next.from, state = next.layout
  while text.size < overlap_bytes {
    (char, size) = next.decode(contents, at) else return contents.size
    next.push(edit text, char, edit state)
    at += size
  }

  at
}

// For each byte of `text`, `places` has the offset in the file of the character that it came from.
pub data Folded { text: List<u8>, places: List<Int> }

pub fn fold(contents: [u8], reading: Reading) -> Folded {
  claim result.places.size == result.text.size and result.places.is_sorted()

  // Latin letters in UTF-16 match in both byte orders, one byte apart. Pointing at a character's
  // low byte in each makes that one place.
  low_byte = if reading.encoding is :utf16_be { 1 } else { 0 }

  var text = List<u8>(), places = List<Int>(), at = reading.from, state = reading.layout
  while at < reading.to {
    invariant places.is_sorted() and every place in places { place <= at + low_byte }

    (char, size) = reading.decode(contents, at) else break
    reading.push(edit text, char, edit state)
    places.truncate(text.size)
    places.grow_to(text.size, at + low_byte)
    at += size
  }

  Folded { text, places }
}

// Returns what a word may look like in folded text. Its normal forms can differ there, in the order
// of a letter's marks, or in Latin-1's accents.
pub fn patterns(word: Str, encoding: Encoding) -> List<List<u8>> {
  var result = List<List<u8>>()
  small = unicode.lower_simple(word)  // Latin-1 has a ÿ, but not its capital.
  composed = unicode.nfc(small)
  without_carons = composed.replace("š", "s").replace("ž", "z")  // Latin-1 itself has neither.
  for spelling in [copy small, composed, without_carons, unicode.nfd(small)] {
    var pattern = List<u8>()
    for char in spelling.chars { push_folded(edit pattern, char, encoding) }
    if not pattern.is_empty() { result.push_unique(pattern) }
  }

  result
}

// This stands for bytes that aren't a character.
const unreadable: Char = '\u{fffd}'

// The characters from 0x80 on. 0x85 stays Latin-1's line break, and isn't taken for an ellipsis.
const windows_1252 = "€\u{81}‚ƒ„\u{85}†‡ˆ‰Š‹Œ\u{8d}Ž\u{8f}\u{90}‘’“”•–—˜™š›œ\u{9d}žŸ".char_list()

// Returns the character at an offset and its size, or none at the end of the file.
pub inline fn decode(contents: [u8], at: Int, encoding: Encoding) -> (Char, Size)? {
  byte = try contents.get(at)
  match encoding {
    :utf8 => contents.decode_char(at) else (unreadable, 1)
    :latin1 => (if byte is 0x80..=0x9f { windows_1252[byte - 0x80] } else { Char(byte) }, 1)
    :utf16_le => decode_utf16(try contents.le16(at), contents.le16(at + 2))
    :utf16_be => decode_utf16(try contents.be16(at), contents.be16(at + 2))
  }
}

fn decode_utf16(unit: u16, next: u16?) -> (Char, Size) {
  if unit is 0xd800..=0xdbff and next is some(low) and low is 0xdc00..=0xdfff {
    code = 0x1_0000 + u32(unit - 0xd800) * 0x400 + u32(low - 0xdc00)
    return (Char.of(code) else panic("a surrogate pair is a character"), 4)
  }

  (Char.of(u32(unit)) else unreadable, 2)
}

pub inline fn push_folded(edit text: List<u8>, char: Char, encoding: Encoding) {
  code = Int(char)
  if ' ' < char < '\u{80}' {
    text.push(u8(code).lower_ascii())
  } else if char.is_space() {
    if text.last() != ' ' { text.push(' ') }
  } else if code < ' ' {
    text.push(u8(code))
  } else if encoding is :latin1 and code is 0xc0..=0xff {
    // These keep their accents in a strict reading, for the reason at `may_need_loose`.
    text.extend(latin1_letters[code - 0xc0])
  } else if encoding is :latin1 and char is 'Š' | 'š' | 'Ž' | 'ž' | 'Ÿ' {
    text.extend(if char is 'Š' | 'š' { "š" } else if char is 'Ž' | 'ž' { "ž" } else { "ÿ" })
  } else if code < common_chars.size {
    text.extend(common_chars[code])
  } else {
    text.extend(fold_char(char))
  }
}

// These are worked out as the program is built, since a large file has 100 million to look up.
const latin1_letters = List.filled_by(0x40, n => unicode.fold_full("{Char(u8(0xc0 + n))}"))
const common_chars = List.filled_by(0x1_0000, code => fold_char(Char.of(u32(code)) else unreadable))

// Accents are dropped, since a change of case can add or remove one, as in Turkish and Greek.
fn fold_char(char: Char) -> Text {
  var folded = ""
  for part in unicode.nfd(unicode.fold_full("{char}")).chars {
    is_accent = part is '\u{300}'..='\u{36f}'
    if is_accent or unicode.is_default_ignorable(part) { continue }
    folded.push_char(match part {
      'ı' => 'i'  // Its capital is a plain I.
      '‘' | '’' => '\''
      '\u{2010}' | '\u{2011}' | '\u{2013}' => '-'
      else => part
    })
  }

  folded
}
