// What it means for a word to be at a place in a file. Only proofs use this.
part of words

// Rule 6: a warning lists its word's places in order, and no others. It leaves out only those that
// come after the first `max_offsets`, and says so just when it does.
pub spec fn is_exact(warning: Warning, contents: [u8]) -> Bool {
  last = warning.offsets.last() else return false
  is_increasing(warning.offsets)
    and warning.offsets.size <= max_offsets
    and every place in warning.offsets { is_place(contents, warning.word, place) }
    and every place: Int {
      if is_place(contents, warning.word, place) { tells_of(warning, place) }
    }
    and if warning.has_more {
      warning.offsets.size == max_offsets
        and any place: Int { place > last and is_place(contents, warning.word, place) }
    }
}

// Whether a warning lists a place, or has listed 1,000 before it and says so.
pub spec fn tells_of(warning: Warning, place: Int) -> Bool {
  warning.offsets.has(place)
    or (warning.has_more
      and warning.offsets.size == 1_000
      and is_increasing(warning.offsets)
      and every listed in warning.offsets { listed < place })
}

pub spec fn is_place(contents: [u8], word: Str, place: Int) -> Bool {
  appears_at(contents, word.bytes, place)
    or any reading: Int { is_place_in(contents, word, reading, place) }
}

// Whether the word is at `place` in the folded text of one of the file's readings.
spec fn is_place_in(contents: [u8], word: Str, index: Int, place: Int) -> Bool {
  readings.of(contents) returns _
    and readings.of(contents).get(index) is some(reading)
    and readings.fold(contents, reading) returns _
    and folding.patterns(word, reading.accents) returns _
    and matches(readings.fold(contents, reading), folding.patterns(word, reading.accents), place)
}

spec fn matches(folded: Folded, patterns: [List<u8>], place: Int) -> Bool {
  any pattern in patterns {
    any at in 0..folded.text.size {
      appears_at(folded.text, pattern, at) and folded.places.get(at) == place
    }
  }
}

// Whether `places` has the first of the word's places, of those that have its own bytes or are in
// the first `done` readings.
spec fn has_first_places(places: [Int], contents: [u8], word: Str, done: Int) -> Bool {
  is_increasing(places)
    and every place in places { is_place(contents, word, place) }
    and every place: Int {
      if appears_at(contents, word.bytes, place) { covers(places, place) }
    }
    and every reading in 0..done {
      every place: Int {
        if is_place_in(contents, word, reading, place) { covers(places, place) }
      }
    }
}

// Whether a place is listed, or else comes too late to be.
spec fn covers(places: [Int], place: Int) -> Bool {
  places.has(place) or (places.size > max_offsets and places[max_offsets] < place)
}

spec fn is_increasing(places: [Int]) -> Bool {
  every later in 0..places.size {
    every earlier in 0..later { places[earlier] < places[later] }
  }
}

proof fn superset_is_ahead(few: [Int], many: [Int], at: Int) {
  require is_increasing(few), is_increasing(many), every place in few { many.has(place) }
  claim if 0 <= at < few.size { at < many.size and many[at] <= few[at] }
  decreases max(at, 0)

  if at > 0 { superset_is_ahead(few, many, at - 1) }
}
