// Finds where a source's identifying words occur in a file's bytes.
//
// A file may hold text in several encodings at once, as a PDF or a photo's metadata does. So it's
// searched once for each, after its letters' case has been folded in a way that moves no byte.
import json { Json }
import unicode

pub const max_offsets = 1_000

// Each offset is that of a byte of the word's first character. Only the first `max_offsets` are
// listed, and `has_more` says whether any were left out.
pub data Warning is Json { word: Text, offsets: List<Int>, has_more: Bool }

type Encoding = utf8 | latin1 | utf16_le | utf16_be

// UTF-16 text may begin at an odd offset or an even one, and folds differently for each.
const readings: List<(Encoding, Size)> = [
  (:utf8, 0),
  (:latin1, 0),
  (:utf16_le, 0),
  (:utf16_le, 1),
  (:utf16_be, 0),
  (:utf16_be, 1),
]

// Returns a warning for each word that occurs in `contents`, in the order of `words`.
pub fn warnings(contents: [u8], words: [Text]) -> List<Warning> {
  var found = List.filled(words.size, List<Int>())
  for (encoding, start) in readings {
    folded = fold_case(contents, encoding, start)

    // Latin letters in UTF-16 match in both byte orders, one byte apart. Pointing at a character's
    // low byte in each makes that one offset.
    shift = if encoding is :utf16_be { 1 } else { 0 }
    for index, word in words {
      for pattern in patterns(word, encoding) {
        for at in occurrences(folded, pattern, max_offsets + 1) { found[index].push(at + shift) }
      }
    }
  }

  var result = List<Warning>()
  for index, word in words {
    var offsets = found[index].sorted()
    offsets.dedup()
    has_more = offsets.size > max_offsets
    offsets.truncate(max_offsets)
    if not offsets.is_empty() { result.push(Warning { word, offsets, has_more }) }
  }

  result
}

// Returns the first `limit` offsets at which `pattern` occurs, including those that overlap.
fn occurrences(bytes: [u8], pattern: [u8], limit: Size) -> List<Int> {
  require pattern.size > 0
  claim every place in result { appears_at(bytes, pattern, place) }
  claim result.size == limit or every place in 0..bytes.size {
    if appears_at(bytes, pattern, place) { result.has(place) }
  }

  var offsets = List<Int>(), from = 0
  while offsets.size < limit {
    invariant every place in 0..from {
      if appears_at(bytes, pattern, place) { offsets.has(place) }
    }

    at = from + (bytes[from..].find_bytes(pattern) else break)
    offsets.push(at)
    from = at + 1
  }

  offsets
}

// Returns the ways that a word may appear in a folded file. An accent may be a character of its
// own, and another case may take other bytes than folding gives, as WEISS does for Weiß.
fn patterns(word: Str, encoding: Encoding) -> List<List<u8>> {
  var result = List<List<u8>>()
  turkish_capitals = unicode.upper(word.replace("i", "İ"))
  for cased in [copy word, unicode.upper(word), unicode.lower_simple(word), turkish_capitals] {
    for spelling in [copy cased, unicode.nfc(cased), unicode.nfd(cased)] {
      if encode(spelling, encoding) is some(bytes) {
        result.push_unique(fold_case(bytes, encoding, 0))
      }
    }
  }

  result
}

// Returns none if the encoding lacks one of the characters.
fn encode(text: Str, encoding: Encoding) -> List<u8>? {
  var bytes = List<u8>()
  match encoding {
    :utf8 => bytes.extend(text)
    :latin1 => for char in text.chars { bytes.push(try u8.of(Int(char))) }
    :utf16_le => for unit in utf16_units(text) { bytes.put_le16(unit) }
    :utf16_be => for unit in utf16_units(text) { bytes.put_be16(unit) }
  }

  bytes
}

fn utf16_units(text: Str) -> List<u16> {
  var units = List<u16>()
  for char in text.chars {
    if u16.of(Int(char)) is some(unit) {
      units.push(unit)
    } else {
      beyond = Int(char) - 0x1_0000
      units.push(u16(0xd800 + beyond / 0x400))
      units.push(u16(0xdc00 + beyond % 0x400))
    }
  }

  units
}

// Folds the case of whatever reads as a letter from `start` on. A letter is left alone if its
// folded form would take a different number of bytes.
fn fold_case(bytes: [u8], encoding: Encoding, start: Size) -> List<u8> {
  var folded = copy bytes
  match encoding {
    :utf8 => fold_utf8(edit folded)
    :latin1 => for edit byte in folded {
      byte = u8.of(Int(unicode.fold_char(Char(byte)))) else byte
    }
    :utf16_le => for at in start..bytes.size - 1 by 2 {
      (folded[at + 1], folded[at]) = fold_unit(high: bytes[at + 1], low: bytes[at])
    }
    :utf16_be => for at in start..bytes.size - 1 by 2 {
      (folded[at], folded[at + 1]) = fold_unit(high: bytes[at], low: bytes[at + 1])
    }
  }

  folded
}

fn fold_utf8(edit bytes: [u8]) {
  for at in 0..bytes.size {
    if bytes[at] < 0x80 {
      bytes[at] = bytes[at].lower_ascii()
    } else if bytes.decode_char(at) is some((char, size)) {
      folded = unicode.fold_char(char)
      if folded != char and folded.utf8_size() == size {
        for offset, byte in "{folded}".bytes { bytes[at + offset] = byte }
      }
    }
  }
}

// Returns the high and the low byte of a UTF-16 unit's folded form.
fn fold_unit(high: u8, low: u8) -> (u8, u8) {
  char = Char.of(u32(high) * 256 + low) else return (high, low)  // It's half of a surrogate pair.
  folded = Int(unicode.fold_char(char))
  (u8(folded / 256), u8(folded % 256))
}
