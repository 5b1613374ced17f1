import unicode
import ./encodings { Encoding }
import ./readings
import ./samples

fn offsets(contents: [u8], word: Text) -> List<Int> {
  warnings(contents, [word]).flat_map(warning => copy warning.offsets)
}

test "each word that occurs gets a warning, whatever its case" {
  expect warnings("Ann, ANNEX and Bo", ["bo", "Cy", "ann"]) == [
    Warning { word: "bo", offsets: [15], has_more: false },
    Warning { word: "ann", offsets: [0, 5], has_more: false },
  ]
}

expect offsets("", "ann") == []
expect offsets("an", "ann") == []
expect offsets("ananana", "ana") == [0, 2, 4]

test "letters beyond ASCII match in any case and any normal form" {
  expect offsets("par Émile MÜLLER", "émile Müller") == [4]
  expect offsets("от ИВАНОВА", "Иванов") == [5]
  expect offsets("Rene\u{301}e", "Renée") == [0]
  expect offsets("Renée", "Rene\u{301}e") == [0]
  expect offsets("Weiß WEISS weiss", "Weiß") == [0, 6, 12]
  expect offsets("YILMAZ", "Yılmaz") == [0]
  expect offsets("İBRAHİM İbrahim ibrahim", "İbrahim") == [0, 10, 19]
}

test "a name is found where its other case has other letters, or its accents are typed another way" {
  (written, listed) = each(
    ("Yılmaz", "YILMAZ"),
    ("Işık", "ışık"),
    ("İbrahim", "ibrahim"),
    ("Jürgen Weiß", "JÜRGEN WEISS"),
    ("WEIẞ", "Weiß"),
    ("ΠΑΠΑΔΟΠΟΥΛΟΣ", "Παπαδόπουλος"),
    ("Nguy\u{ea}\u{303}n", "Nguy\u{1ec5}n"),
    ("Annabel", "\u{feff}Annabel"),
    ("Anna\u{ad}bel", "Annabel"),
  )

  expect offsets("by {written}", listed) == [3]
}

test "a word is found in Latin-1, and in UTF-16 at any offset" {
  expect offsets([0xff, 'J', 'O', 'S', 0xc9, 0x92], "josé") == [1]
  expect offsets(['B', 0, 'O', 0], "bo") == [0]
  expect offsets([9, 0, 'B', 0, 'O'], "bo") == [2]
  expect offsets([0, 'B', 0, 'O', 0, '.'], "bo") == [1]
  expect offsets([9, 0x2f, 0x04, 0x1d, 0x04], "ян") == [1]
  expect offsets([0x04, 0x2f, 0x04, 0x1d], "ян") == [1]
  expect offsets([0x42, 0xd8, 0xb7, 0xdf, 0x30, 0x75], "𠮷田") == [0]
}

test "a name is found without its accents, but an accent's own bytes don't make one" {
  expect offsets("RENEE Renée", "Renée") == [0, 6]
  expect offsets("RENEE Renée", "Renee") == [0, 6]
  expect offsets("cette année", "Anna") == []
}

test "a letter that folds to two is one place, and a word that folds to nothing is still found" {
  expect offsets("ß".repeat(1_000), "s") == List.filled_by(1_000, n => 2 * n)
  expect warnings("ß".repeat(1_001), ["s"])[0].has_more
  expect offsets("a\u{200b}b", "\u{200b}") == [1]
}

test "a word is found once where two windows of a large file meet" {
  (written, place) = file_with("ZOË", each(Encoding.all)) else panic("each has these letters")
  padding = readings.window_bytes - each(0..9)
  contents = List.filled(padding, u8(0xff)) + written + List.filled(100_000, u8(0xff))
  expect offsets(contents, "Zoë") == [padding + place]
}

test "any run of white space matches any other, but not the lack of one" {
  runs = [" ", "\t", "\r\n  ", "\u{a0}", "\u{85}", "\u{2028}\u{3000}", " \u{200b} "]
  expect is_found("Ann{each(runs)}Smith", "Ann{each(runs)}Smith", each(Encoding.all))
  expect offsets("AnnSmith", "Ann Smith") == [] and offsets("Ann Smith", "AnnSmith") == []
}

test "straight and curly apostrophes match each other" {
  marks = ["'", "‘", "’"]
  listed = "O{each(marks)}Brien"
  expect is_found("O{each(marks)}Brien", listed, each(Encoding.all))
  expect offsets(concat(["O", [each(u8(0x91), 0x92)], "Brien"]), listed) == [0]
  expect offsets("OBrien", listed) == []
}

test "Windows-1252's letters are found as Latin-1's are" {
  (byte, letter) = each(
    (u8(0x8a), "š"),
    (0x9a, "Š"),
    (0x8c, "œ"),
    (0x9c, "Œ"),
    (0x8e, "ž"),
    (0x9e, "Z\u{30c}"),
    (0x9f, "ÿ"),
    (0xff, "Ÿ"),
    (0x83, "Ƒ"),
  )

  expect offsets(['.', byte, 0xe1, 'R', 'K', 'A'], "{letter}árka") == [1]
}

expect offsets(['S', 0xe1, 'r', 'k', 'a'], "Šárka") == [0]
expect offsets("Úimon", "Simon") == []  // The second byte of Ú is Windows-1252's š.

test "a run of white space may be longer than a window" {
  gap = " \n".repeat(readings.window_bytes + 20_000)
  (written, place) = file_with("Ann{gap}Smith. Ann Smith", each(Encoding.utf8, :utf16_be))
    else panic("each has these letters")
  padding = readings.window_bytes - 10
  found = offsets(List.filled(padding, u8('.')) + written, "Ann Smith")
  expect found.size == 2 and found[0] == padding + place
}

test "a warning says when it leaves offsets out" {
  count = each(1_000, 1_001)
  expect warnings("a".repeat(count), ["a"])
    == [Warning { word: "a", offsets: List.filled_by(1_000, at => at), has_more: count == 1_001 }]
}

test "every character matches its capital and its small form" {
  for code in 1..0x2_0000 {
    char = Char.of(u32(code)) else continue
    if unicode.upper_char(char) == char and unicode.lower_char(char) == char { continue }
    for written in [unicode.upper_char(char), unicode.lower_char(char)] {
      expect offsets("{written}", "{char}").has(0)
    }
  }
}

// Returns a file that has one other byte and then `text`, with the offset at which a word in it is
// reported. It's none if the encoding lacks one of the characters.
fn file_with(text: Str, encoding: Encoding) -> (List<u8>, Int)? {
  (concat([".", try samples.bytes_of(text, encoding)]), if encoding is :utf16_be { 2 } else { 1 })
}

fn is_found(written: Str, listed: Str, encoding: Encoding) -> Bool {
  (contents, place) = file_with(written, encoding) else return true
  offsets(contents, listed).has(place)
}

test "any case or normal form of any character matches any other, in the middle of a word" {
  set_time_limit(120s)
  for code in 1..0x2_0000 {
    char = Char.of(u32(code)) else continue
    text = "{char}"
    forms = Set.of([
      copy text,
      "{unicode.upper_char(char)}",
      "{unicode.lower_char(char)}",
      "{unicode.title_char(char)}",
      unicode.upper(text),
      unicode.lower(text),
      unicode.nfd(text),
    ])

    if forms.size == 1 { continue }
    for written in forms {
      for listed in forms {
        for encoding in Encoding.all {
          expect is_found("x{written}{char}x", "x{listed}{written}x", encoding)
        }
      }
    }
  }
}

// Each row has ways to write what a reader takes for the same letter.
const alike: List<List<Text>> = [
  ["k", "K", "\u{212a}", "k\u{ad}", "K\u{200b}"],
  ["ss", "SS", "ß", "ẞ"],
  ["i", "I", "ı", "İ", "I\u{307}"],
  ["é", "É", "e\u{301}", "E\u{301}"],
  ["\u{1ec5}", "\u{1ec4}", "\u{ea}\u{303}", "e\u{302}\u{303}"],
  ["ό", "Ό", "Ο", "ο\u{301}"],
  ["σ", "ς", "Σ"],
  ["й", "Й", "и\u{306}"],
  ["\u{1e900}", "\u{1e922}"],
  ["\u{d55c}", "\u{1112}\u{1161}\u{11ab}"],
]

// One letter of a name. The numbers choose its row, and its form in the file and in the list.
data Forms { row: u8, written: u8, listed: u8 }

type Name = List<Forms> where 1 <= it.size <= 6

fn form_of(row: u8, choice: u8) -> Text {
  forms = alike[Int(row) % alike.size]
  forms[Int(choice) % forms.size]
}

test "a name is found however each letter is written in the file and in the list" (name: Name) {
  written = name.map(letter => form_of(letter.row, letter.written)).join("")
  listed = name.map(letter => form_of(letter.row, letter.listed)).join("")
  expect is_found(written, listed, each(Encoding.all))
}

test "a file may hold any UTF-16 unit" {
  var contents = List<u8>()
  for unit in 0..=0xffff { contents.put_le16(u16(unit)) }

  // The units from 0xad58 read in Latin-1 as XYZ with soft hyphens, and those from 0xad78 as xyz.
  expect offsets(contents, "xyz") == [2 * Int('X'), 2 * Int('x'), 2 * 0xad58, 2 * 0xad78]
}

type Letter = a | b | capital_a | capital_b

fn spell(letters: [Letter]) -> Text {
  letters.map(letter => "abAB"[Int(letter)..=Int(letter)]).join("")
}

test "it agrees with a comparison at every offset" (
  text: List<Letter>,
  first: Letter,
  rest: [Letter; 2],
) {
  (contents, word) = (spell(text), spell([first]) + spell(rest))
  var expected = List<Int>()
  for at in 0..contents.size - 2 {
    if contents[at..at + 3].equals_no_case_ascii(word) { expected.push(at) }
  }

  expect offsets(contents, word) == expected
}

type Noise = List<u8> where it.size <= 40

test "no bytes around a word can hide it" (before: Noise, after: Noise) {
  written: List<u8> = each(
    ['Z', 'O', 0xc3, 0x8b],
    ['Z', 'O', 0xcb],
    ['Z', 0, 'O', 0, 0xcb, 0],
    [0, 'Z', 0, 'O', 0, 0xcb],
  )

  expect offsets(before + written + after, "Zoë")
    .has(before.size + if written[0] == 0 { 1 } else { 0 })
}

// Each row has a letter in Windows-1252, with each of its accents.
const accented: List<Text> = [
  "aàáâãäåAÀÁÂÃÄÅ",
  "cçCÇ",
  "eèéêëEÈÉÊË",
  "iìíîïIÌÍÎÏ",
  "nñNÑ",
  "oòóôõöOÒÓÔÕÖ",
  "sšSŠ",
  "uùúûüUÙÚÛÜ",
  "yýÿYÝŸ",
  "zžZŽ",
  " \u{a0}",
  "'’",
]

fn accented_form(row: u8, choice: u8) -> Char {
  forms = accented[Int(row) % accented.size].char_list()
  forms[Int(choice) % forms.size]
}

fn in_windows_1252(char: Char) -> u8 {
  match char {
    'Š' => 0x8a
    'Ž' => 0x8e
    '’' => 0x92
    'š' => 0x9a
    'ž' => 0x9e
    'Ÿ' => 0x9f
    else => u8(Int(char))
  }
}

test "no mix of accents hides a name in Windows-1252, unless its bytes are UTF-8 too" (name: Name) {
  written = name.map(letter => in_windows_1252(accented_form(letter.row, letter.written)))
  listed = name.map(letter => "{accented_form(letter.row, letter.listed)}").join("")
  contents = concat([".x", written, "x"])
  has_utf8 = List
    .filled_by(contents.size, at => contents.decode_char(at))
    .any(decoded => decoded is some((_, size)) and size > 1)
  expect has_utf8 or offsets(contents, "x{listed}x") == [1]
}

test "in a file that isn't UTF-8, a name is found before punctuation, and année still has no Anna" {
  expect offsets(samples.encoded("«\u{a0}André\u{a0}»", :latin1), "Andre") == [2]
  expect offsets(samples.encoded("JOSÉ\u{a0}GARCÍA", :latin1), "Jose Garcia") == [0]
  expect offsets(concat([[0xff], "année, Ann’s, Ann\u{a0}"]), "Anna") == []
}

expect offsets("Annę\n> Annę", "Anna") == []
expect offsets(samples.encoded("> José\n> Garcia", :latin1), "Jose García") == [2]

test "layout is told from text where two windows meet" {
  (gap, is_layout) = each(("%20", true), ("\n> >", true), (" > ", false))
  (written, place) =
    file_with("Ann{gap}Smith", each(Encoding.utf8, :utf16_be)) else panic("each has these letters")
  padding = readings.window_bytes - each(-1, 2, 4, 5, 6, 7, 9, 11)
  found = offsets(List.filled(padding, u8('.')) + written, "Ann Smith")
  expect found == if is_layout { [padding + place] } else { [] }
}

test "a run of layout may be longer than a window, and other marks don't make one long" {
  count = readings.window_bytes + 20_000
  padding = ".".repeat(readings.window_bytes - 10)
  gap = each("%20".repeat(count), "\n{"> ".repeat(count)}")
  expect offsets("{padding}Ann{gap}Smith", "Ann Smith") == [padding.size]

  marks = "{padding}{">".repeat(3 * count)}"
  expect readings.of(marks).all(reading => readings.fold(marks, reading).text.size < 2 * count)
}
