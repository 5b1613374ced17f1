// Finds where a source's identifying words occur in a file's bytes.
//
// A file may hold text in several encodings at once, as a PDF or a photo's metadata does. So it's
// searched once for each, after its letters' case has been folded in a way that moves no byte.
part word_places

import json { Json }
import unicode

pub const max_offsets = 1_000

// Each offset is that of a byte of the word's first character. Only the first `max_offsets` are
// listed, and `has_more` says whether any were left out.
pub data Warning is Json { word: Text, offsets: List<Int>, has_more: Bool }

type Encoding = utf8 | latin1 | utf16_le | utf16_be

// UTF-16 text may begin at an odd offset or an even one, and folds differently for each.
const readings: List<(Encoding, Size)> = [
  (:utf8, 0),
  (:latin1, 0),
  (:utf16_le, 0),
  (:utf16_le, 1),
  (:utf16_be, 0),
  (:utf16_be, 1),
]

// Latin letters in UTF-16 match in both byte orders, one byte apart. Pointing at a character's low
// byte in each makes that one offset.
fn Encoding.low_byte(self) -> Size {
  if self is :utf16_be { 1 } else { 0 }
}

// Returns a warning for each word that occurs in `contents`, in the order of `words`.
pub fn warnings(contents: [u8], words: [Text]) -> List<Warning> {
  claim every warning in result { words.has(warning.word) and is_exact(warning, contents) }
  claim every word in words {
    every place: Int {
      if is_place(contents, word, place) {
        any warning in result { warning.word == word }
      }
    }
  }

  // Whatever spellings and folding count as a place, a word's own bytes are never missed.
  claim every word in words {
    every at: Int {
      if appears_at(contents, word.bytes, at) {
        any warning in result { warning.word == word and tells_of(warning, at) }
      }
    }
  }

  found = first_places(contents, words)
  var result = List<Warning>()
  for index, word in words {
    places = found[index]
    if places.is_empty() { continue }
    first = Warning {
      word,
      offsets: places.first_items(max_offsets),
      has_more: places.size > max_offsets,
    }

    prove is_exact(first, contents)
    result.push(first)
  }

  result
}

// Returns each word's first places, with one more than a warning lists if there are that many.
fn first_places(contents: [u8], words: [Text]) -> List<List<Int>> {
  claim result.size == words.size
  claim every index, word in words {
    has_first_places(result[index], contents, word, readings.size)
  }

  claim every word in words { finds_own_bytes(contents, word) }

  var found = List.filled(words.size, List<Int>())
  for done, (encoding, start) in readings {
    invariant done == 0 or every word in words { finds_own_bytes(contents, word) }

    folded = fold_case(contents, encoding, start)
    for index, word in words {
      invariant every i in 0..index { finds_own_bytes(contents, words[i]) }
      invariant every i in 0..index { has_first_places(found[i], contents, words[i], done + 1) }
      invariant every i in index..words.size {
        has_first_places(found[i], contents, words[i], done)
      }

      spellings = patterns(word, encoding)
      prove if done == 0 { finds_own_bytes(contents, word) } by {
        own_bytes_are_a_place(contents, word)
      }

      found[index] = with_matches(found[index], folded, spellings, encoding.low_byte())
    }
  }

  found
}

// Merges in the places where any of `spellings` occurs, each moved on by `shift`.
fn with_matches(known: [Int], folded: [u8], spellings: [List<u8>], shift: Size) -> List<Int> {
  proved require is_increasing(known)
  claim is_increasing(result)
  claim every place in result {
    known.has(place) or matches(folded, spellings, place - shift)
  }

  claim every place: Int {
    if covers(known, place) or matches(folded, spellings, place - shift) { covers(result, place) }
  }

  var places = copy known
  for pattern in spellings {
    offsets = occurrences(folded, pattern, max_offsets + 1)
    places = merge(places, offsets.map(at => at + shift))
  }

  places
}

// Returns the first places of the two lists together.
fn merge(a: [Int], b: [Int]) -> List<Int> {
  proved require is_increasing(a) and is_increasing(b)
  claim is_increasing(result) and every place in result { a.has(place) or b.has(place) }
  claim every place: Int {
    if covers(a, place) or covers(b, place) { covers(result, place) }
  }

  var merged = (a + b).sorted()
  merged.dedup()
  proof superset_is_ahead(a, merged, max_offsets)
  proof superset_is_ahead(b, merged, max_offsets)
  merged.truncate(max_offsets + 1)
  merged
}

// Returns the first `limit` offsets at which `pattern` occurs, including those that overlap.
fn occurrences(bytes: [u8], pattern: [u8], limit: Size) -> List<Int> {
  require pattern.size > 0
  claim result.size <= limit and is_increasing(result)
  claim every place in result { appears_at(bytes, pattern, place) }
  claim every place in 0..bytes.size {
    if appears_at(bytes, pattern, place) {
      result.has(place) or (result.size == limit and every listed in result { listed < place })
    }
  }

  var offsets = List<Int>(), from = 0
  while offsets.size < limit {
    invariant is_increasing(offsets) and every listed in offsets { listed < from }
    invariant every place in 0..from {
      if appears_at(bytes, pattern, place) { offsets.has(place) }
    }

    at = from + (bytes[from..].find_bytes(pattern) else break)
    offsets.push(at)
    from = at + 1
  }

  offsets
}

// Returns the ways that a word may appear in a folded file. An accent may be a character of its
// own, and another case may take other bytes than folding gives, as WEISS does for Weiß.
fn patterns(word: Str, encoding: Encoding) -> List<List<u8>> {
  claim if encoding is :utf8 {
    any pattern in result { is_folded_utf8(word.bytes, pattern) }
  }

  var result = List<List<u8>>()
  turkish_capitals = unicode.upper(word.replace("i", "İ"))
  for cased in [copy word, unicode.upper(word), unicode.lower_simple(word), turkish_capitals] {
    for spelling in [copy cased, unicode.nfc(cased), unicode.nfd(cased)] {
      if encode(spelling, encoding) is some(bytes) {
        result.push_unique(fold_case(bytes, encoding, 0))
      }
    }
  }

  result
}

// Returns none if the encoding lacks one of the characters.
fn encode(text: Str, encoding: Encoding) -> List<u8>? {
  var bytes = List<u8>()
  match encoding {
    :utf8 => bytes.extend(text)
    :latin1 => for char in text.chars { bytes.push(try u8.of(Int(char))) }
    :utf16_le => for unit in utf16_units(text) { bytes.put_le16(unit) }
    :utf16_be => for unit in utf16_units(text) { bytes.put_be16(unit) }
  }

  bytes
}

fn utf16_units(text: Str) -> List<u16> {
  var units = List<u16>()
  for char in text.chars {
    if u16.of(Int(char)) is some(unit) {
      units.push(unit)
    } else {
      beyond = Int(char) - 0x1_0000
      units.push(u16(0xd800 + beyond / 0x400))
      units.push(u16(0xdc00 + beyond % 0x400))
    }
  }

  units
}

// Folds the case of whatever reads as a letter from `start` on. A letter is left alone if its
// folded form would take a different number of bytes.
fn fold_case(bytes: [u8], encoding: Encoding, start: Size) -> List<u8> {
  claim if encoding is :utf8 { is_folded_utf8(bytes, result) }

  var folded = copy bytes
  match encoding {
    :utf8 => fold_utf8(bytes, edit folded)
    :latin1 => for edit byte in folded {
      byte = u8.of(Int(unicode.fold_char(Char(byte)))) else byte
    }
    :utf16_le => for at in start..bytes.size - 1 by 2 {
      (folded[at + 1], folded[at]) = fold_unit(high: bytes[at + 1], low: bytes[at])
    }
    :utf16_be => for at in start..bytes.size - 1 by 2 {
      (folded[at], folded[at + 1]) = fold_unit(high: bytes[at], low: bytes[at + 1])
    }
  }

  folded
}

// `folded` begins as a copy of `bytes`.
fn fold_utf8(bytes: [u8], edit folded: [u8]) {
  proved require folded == bytes
  claim is_folded_utf8(bytes, folded)

  for at in 0..bytes.size {
    invariant every start in 0..at { is_folded_at(bytes, folded, start) }
    invariant every i in at..bytes.size {
      folded[i] == bytes[i] or any start in 0..at {
        utf8_whole(bytes, start) and i < start + utf8_width(bytes[start])
      }
    }

    if bytes[at] < 0x80 {
      folded[at] = bytes[at].lower_ascii()
    } else if bytes.decode_char(at) is some((char, size)) {
      small = unicode.fold_char(char)
      if small != char and small.utf8_size() == size {
        for offset, byte in "{small}".bytes { folded[at + offset] = byte }
      }
    }
  }
}

// Returns the high and the low byte of a UTF-16 unit's folded form.
fn fold_unit(high: u8, low: u8) -> (u8, u8) {
  char = Char.of(u32(high) * 256 + low) else return (high, low)  // It's half of a surrogate pair.
  folded = Int(unicode.fold_char(char))
  (u8(folded / 256), u8(folded % 256))
}
