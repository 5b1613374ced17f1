import ./readings
import ./words

// Ways to write a few letters and marks, in each encoding.
const written: List<List<u8>> = [
  ['a'],
  ['A', 0],
  [0, 'a'],
  ['s'],
  [0xdf],
  [0x8a],
  [0xe9],
  [0xc3, 0xa9],
  [0xe9, 0],
  [' '],
  ['\n', 0],
  [0x92],
  [0xe2, 0x80, 0x8b],
]

const listed: List<Text> = ["a", "A", "s", "ß", "š", "e", "é", " ", "’", "\u{200b}"]

type Word = List<u8> where 1 <= it.size <= 3
type Words = List<Word> where it.size <= 12

test "it finds just the words that get a warning" (pieces: List<u8>, drawn: Words) {
  contents = pieces.map(n => copy written[n % written.size]).join([])
  searched = drawn.map(word => word.map(n => copy listed[n % listed.size]).join(""))
  warned = words.warnings(contents, searched).map(warning => copy warning.word)
  expect Finder(searched).find_in_bytes(contents) == searched.map(word => warned.has(word))
}

test "a word is found where two windows of a large part meet" {
  contents = "{".".repeat(readings.window_bytes - 2)}ZOË{".".repeat(100_000)}"
  searched: List<Text> = ["Bo", "Zoe"]
  expect Finder(searched).find_in_bytes(contents) == [false, true]
}
