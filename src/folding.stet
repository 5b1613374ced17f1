// Turns characters into text that's the same for every way of writing a name: in any case, with or
// without accents or invisible characters, and with any white space, apostrophe or hyphen.
import unicode

// Latin-1's accents can be kept, for bytes that may not be Latin-1 at all. `readings.of` says why.
pub type Accents = drop_all | keep_latin1

// Returns what a word may look like in folded text. Its normal forms can differ there, in the order
// of a letter's marks, or in Latin-1's accents.
pub fn patterns(word: Str, accents: Accents) -> List<List<u8>> {
  var result = List<List<u8>>()
  small = unicode.lower_simple(word)  // Latin-1 has a ÿ, but not its capital.
  composed = unicode.nfc(small)
  without_carons = composed.replace("š", "s").replace("ž", "z")  // Latin-1 itself has neither.
  for spelling in [copy small, composed, without_carons, unicode.nfd(small)] {
    var pattern = List<u8>()
    for char in spelling.chars { push_folded(edit pattern, char, accents) }
    if not pattern.is_empty() { result.push_unique(pattern) }
  }

  result
}

// A character and its folded text, without its accents. One is set again and again, so that its
// memory is reused.
pub type FoldedChar { pub readonly written: Char, pub readonly bytes: List<u8> }

pub fn FoldedChar.new() -> FoldedChar { FoldedChar { written: ' ', bytes: [' '] } }

pub inline fn FoldedChar.set(edit self, char: Char) {
  @written = char
  @bytes.clear()
  push_folded(edit @bytes, char, :drop_all)
}

pub inline fn push_folded(edit text: List<u8>, char: Char, accents: Accents) {
  code = Int(char)
  if ' ' < char < '\u{80}' {
    text.push(u8(code).lower_ascii())
  } else if char.is_space() {
    if text.last() != ' ' { text.push(' ') }
  } else if code < ' ' {
    text.push(u8(code))
  } else if accents is :keep_latin1 and code is 0xc0..=0xff {
    text.extend(latin1_letters[code - 0xc0])
  } else if accents is :keep_latin1 and char is 'Š' | 'š' | 'Ž' | 'ž' | 'Ÿ' {
    text.extend(if char is 'Š' | 'š' { "š" } else if char is 'Ž' | 'ž' { "ž" } else { "ÿ" })
  } else if code < common_chars.size {
    text.extend(common_chars[code])
  } else {
    text.extend(fold_char(char))
  }
}

// These are worked out as the program is built, since a large file has 100 million to look up.
const latin1_letters = List.filled_by(0x40, n => unicode.fold_full("{Char(u8(0xc0 + n))}"))

const common_chars = List.filled_by(0x1_0000, code => fold_char(Char.of(u32(code)) else '\u{fffd}'))

// Accents are dropped, since a change of case can add or remove one, as in Turkish and Greek.
fn fold_char(char: Char) -> Text {
  var folded = ""
  for part in unicode.nfd(unicode.fold_full("{char}")).chars {
    is_accent = part is '\u{300}'..='\u{36f}'
    if is_accent or unicode.is_default_ignorable(part) { continue }
    folded.push_char(match part {
      'ı' => 'i'  // Its capital is a plain I.
      '‘' | '’' => '\''
      '\u{2010}' | '\u{2011}' | '\u{2013}' => '-'
      else => part
    })
  }

  folded
}
