// What it means for a word to be at a place in a file. Only proofs use this.
part of words

// Rule 6: a warning lists its word's places in order, and no others. It leaves out only those that
// come after the first `max_offsets`, and says so just when it does.
pub spec fn is_exact(warning: Warning, contents: [u8]) -> Bool {
  last = warning.offsets.last() else return false
  is_increasing(warning.offsets)
    and warning.offsets.size <= max_offsets
    and every place in warning.offsets { is_place(contents, warning.word, place) }
    and every place: Int {
      if is_place(contents, warning.word, place) { tells_of(warning, place) }
    }
    and if warning.has_more {
      warning.offsets.size == max_offsets
        and any place: Int { place > last and is_place(contents, warning.word, place) }
    }
}

// Whether a warning lists a place, or has listed all that it may before it and says so.
pub spec fn tells_of(warning: Warning, place: Int) -> Bool {
  warning.offsets.has(place)
    or (warning.has_more and every listed in warning.offsets { listed < place })
}

pub spec fn is_place(contents: [u8], word: Str, place: Int) -> Bool {
  any reading in 0..readings.size { is_place_in(contents, word, reading, place) }
}

// Whether a spelling of the word is at `place`, once the file is folded as in one of `readings`.
spec fn is_place_in(contents: [u8], word: Str, reading: Int, place: Int) -> Bool {
  (encoding, start) = readings.get(reading) else return false
  fold_case(contents, encoding, start) returns _
    and patterns(word, encoding) returns _
    and matches(
      fold_case(contents, encoding, start),
      patterns(word, encoding),
      place - encoding.low_byte(),
    )
}

spec fn matches(folded: [u8], spellings: [List<u8>], at: Int) -> Bool {
  any pattern in spellings { appears_at(folded, pattern, at) }
}

// Whether `places` has the first of the word's places in the first `done` readings.
spec fn has_first_places(places: [Int], contents: [u8], word: Str, done: Int) -> Bool {
  is_increasing(places)
    and every place in places { is_place(contents, word, place) }
    and every reading in 0..done {
      every place: Int {
        if is_place_in(contents, word, reading, place) { covers(places, place) }
      }
    }
}

// Whether a place is listed, or else comes too late to be.
spec fn covers(places: [Int], place: Int) -> Bool {
  places.has(place) or (places.size > max_offsets and places[max_offsets] < place)
}

spec fn is_increasing(places: [Int]) -> Bool {
  every later in 0..places.size {
    every earlier in 0..later { places[earlier] < places[later] }
  }
}

proof fn superset_is_ahead(few: [Int], many: [Int], at: Int) {
  require is_increasing(few), is_increasing(many), every place in few { many.has(place) }
  claim if 0 <= at < few.size { at < many.size and many[at] <= few[at] }
  decreases max(at, 0)

  if at > 0 { superset_is_ahead(few, many, at - 1) }
}

// Whether each UTF-8 character in `bytes` has been folded by itself, whatever is around it.
spec fn is_folded_utf8(bytes: [u8], folded: [u8]) -> Bool {
  folded.size == bytes.size and every at in 0..bytes.size { is_folded_at(bytes, folded, at) }
}

spec fn is_folded_at(bytes: [u8], folded: [u8], at: Int) -> Bool {
  (char, size) = bytes.decode_char(at) else return true
  appears_at(folded, folded_char(bytes[at..at + size], char), at)
}

spec fn folded_char(written: [u8], char: Char) -> [u8] {
  if written.size == 1 { return [written[0].lower_ascii()] }
  small = unicode.fold_char(char)
  if small != char and small.utf8_size() == written.size { utf8_of(Int(small)) } else { written }
}

spec fn finds_own_bytes(contents: [u8], word: Str) -> Bool {
  every at: Int {
    if appears_at(contents, word.bytes, at) { is_place(contents, word, at) }
  }
}

proof fn own_bytes_are_a_place(contents: [u8], word: Str) {
  require fold_case(contents, :utf8, 0) returns _, patterns(word, :utf8) returns _
  claim finds_own_bytes(contents, word)

  folded = fold_case(contents, :utf8, 0)
  prove every pattern in patterns(word, :utf8) {
    every at: Int {
      if is_folded_utf8(word.bytes, pattern) and appears_at(contents, word.bytes, at) {
        appears_at(folded, pattern, at)
      }
    }
  } by {
    folding_keeps_match(contents, folded, word.bytes, pattern, at, 0)
  }
}

// Folding keeps a match, from any character of the word on.
proof fn folding_keeps_match(
  contents: [u8],
  folded: [u8],
  word: [u8],
  pattern: [u8],
  at: Int,
  from: Int,
) {
  require is_folded_utf8(contents, folded),
    is_folded_utf8(word, pattern),
    appears_at(contents, word, at)
  require 0 <= from <= word.size, is_utf8(word[from..])
  claim every i in from..word.size { folded[at + i] == pattern[i] }
  decreases word.size - from

  if from < word.size {
    utf8_rest(word[from..])
    size = utf8_width(word[from])
    prove word[from..from + size] == contents[at + from..at + from + size]
    folding_keeps_match(contents, folded, word, pattern, at, from + size)
  }
}
