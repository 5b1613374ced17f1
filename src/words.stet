// Finds where a source's identifying words occur in a file: as their own bytes, or in the text that
// readings.stet makes of it.
part word_places

import json { Json }
import unicode
import ./folding
import ./layout
import ./readings { Folded }

pub const max_offsets = 1_000

// Each offset is that of a byte of the word's first character. Only the first `max_offsets` are
// listed, and `has_more` says whether any were left out.
pub data Warning is Json { word: Text, offsets: List<Int>, has_more: Bool }

// A pasted word may bring white space and invisible characters that the file doesn't have there.
pub fn trim(word: Str) -> Str {
  claim word.contains(result)

  unicode.trim_where(word, char => layout.is_blank(char))
}

// Returns a warning for each word that occurs in `contents`, in the order of `words`.
pub fn warnings(contents: [u8], words: [Text]) -> List<Warning> {
  claim every warning in result { words.has(warning.word) and is_exact(warning, contents) }
  claim every word in words {
    every place: Int {
      if is_place(contents, word, place) {
        any warning in result { warning.word == word }
      }
    }
  }

  // Whatever else folding counts as a place, a word's own bytes are never missed.
  claim every word in words {
    every at: Int {
      if appears_at(contents, word.bytes, at) {
        any warning in result { warning.word == word and tells_of(warning, at) }
      }
    }
  }

  found = first_places(contents, words)
  var result = List<Warning>()
  for index, word in words {
    invariant every i in 0..index {
      found[i].is_empty() or any warning in result { warning.word == words[i] }
    }

    places = found[index]
    if places.is_empty() { continue }
    first = Warning {
      word,
      offsets: places.first_items(max_offsets),
      has_more: places.size > max_offsets,
    }

    prove is_exact(first, contents)
    result.push(first)
  }

  result
}

// Returns each word's first places, with one more than a warning lists if there are that many.
fn first_places(contents: [u8], words: [Text]) -> List<List<Int>> {
  claim result.size == words.size
  claim every index, word in words {
    has_first_places(result[index], contents, word, readings.of(contents).size)
  }

  var found = words.map(word => occurrences(contents, word.bytes, at => at))
  for done, reading in readings.of(contents) {
    // Each word has its first places in the readings so far.
    invariant every i, word in words { has_first_places(found[i], contents, word, done) }

    folded = readings.fold(contents, reading)
    for index, word in words {
      invariant every i in 0..index { has_first_places(found[i], contents, words[i], done + 1) }
      invariant every i in index..words.size {
        has_first_places(found[i], contents, words[i], done)
      }

      found[index] = with_matches(found[index], folded, folding.patterns(word, reading.accents))
    }
  }

  found
}

// Merges in the places where any of `patterns` occurs.
fn with_matches(known: [Int], folded: Folded, patterns: [List<u8>]) -> List<Int> {
  proved require is_increasing(known)
  proved require folded.places.size == folded.text.size and folded.places.is_sorted()
  claim is_increasing(result)
  claim every place in result { known.has(place) or matches(folded, patterns, place) }
  claim every place: Int {
    if covers(known, place) or matches(folded, patterns, place) { covers(result, place) }
  }

  var places = copy known
  for pattern in patterns {
    places = merge(places, occurrences(folded.text, pattern, at => folded.places[at]))
  }

  places
}

// Returns the first places of the two lists together.
fn merge(a: [Int], b: [Int]) -> List<Int> {
  proved require is_increasing(a) and is_increasing(b)
  claim is_increasing(result) and every place in result { a.has(place) or b.has(place) }
  claim every place: Int {
    if covers(a, place) or covers(b, place) { covers(result, place) }
  }

  var merged = (a + b).sorted()
  merged.dedup()
  proof superset_is_ahead(a, merged, max_offsets)
  proof superset_is_ahead(b, merged, max_offsets)
  merged.truncate(max_offsets + 1)
  merged
}

// Returns the first places at which `pattern` occurs, including those that overlap. `place_of`
// gives the place in the file of each offset in `bytes`.
fn occurrences(bytes: [u8], pattern: [u8], place_of: pure fn(Int) -> Int) -> List<Int> {
  require pattern.size > 0
  proved require every later in 0..bytes.size {
    every earlier in 0..later { place_of(earlier) <= place_of(later) }
  }

  claim is_increasing(result)
  claim every place in result {
    any at in 0..bytes.size { appears_at(bytes, pattern, at) and place_of(at) == place }
  }

  claim every at in 0..bytes.size {
    if appears_at(bytes, pattern, at) { covers(result, place_of(at)) }
  }

  var places = List<Int>(), from = 0
  while places.size <= max_offsets {
    invariant is_increasing(places)
    invariant every place in places {
      any at in 0..from { appears_at(bytes, pattern, at) and place_of(at) == place }
    }

    invariant every at in 0..from {
      if appears_at(bytes, pattern, at) { places.has(place_of(at)) }
    }

    at = from + (bytes[from..].find_bytes(pattern) else break)
    if places.last() != place_of(at) { places.push(place_of(at)) }
    from = at + 1
  }

  places
}
