// Tells text from other bytes, and decodes it a character at a time.

// `latin1` includes the letters and marks that Windows-1252 has in place of control characters.
pub type Encoding = utf8 | latin1 | utf16_le | utf16_be

// Returns the kind of UTF-16 that a file's byte order mark says it's in, if it has one.
pub fn marked_utf16(contents: [u8]) -> Encoding? {
  match try contents.be16(0) {
    0xfffe => :utf16_le
    0xfeff => :utf16_be
    else => none
  }
}

pub fn without_byte_order_mark(contents: [u8]) -> [u8] {
  if marked_utf16(contents) is not none { return contents[2..] }
  contents.strip_prefix("\u{feff}") else contents
}

pub fn is_text(contents: [u8]) -> Bool {
  marked_utf16(contents) is not none
    or contents.all(byte => byte >= ' ' or byte is '\t' | '\n' | 0x0c | '\r')
}

// This stands for bytes that aren't a character.
const replacement: Char = '\u{fffd}'

// The characters from 0x80 on. 0x85 stays Latin-1's line break, and isn't taken for an ellipsis.
const windows_1252 = "€\u{81}‚ƒ„\u{85}†‡ˆ‰Š‹Œ\u{8d}Ž\u{8f}\u{90}‘’“”•–—˜™š›œ\u{9d}žŸ".char_list()

// Returns the character at an offset and its size, or none at the end of the file.
pub inline fn decode(contents: [u8], at: Int, encoding: Encoding) -> (Char, Size)? {
  byte = try contents.get(at)
  match encoding {
    :utf8 => contents.decode_char(at) else (replacement, 1)
    :latin1 => (if byte is 0x80..=0x9f { windows_1252[byte - 0x80] } else { Char(byte) }, 1)
    :utf16_le => decode_utf16(try contents.le16(at), contents.le16(at + 2))
    :utf16_be => decode_utf16(try contents.be16(at), contents.be16(at + 2))
  }
}

fn decode_utf16(unit: u16, next: u16?) -> (Char, Size) {
  if unit is 0xd800..=0xdbff and next is some(low) and low is 0xdc00..=0xdfff {
    code = 0x1_0000 + u32(unit - 0xd800) * 0x400 + u32(low - 0xdc00)
    return (Char.of(code) else panic("a surrogate pair is a character"), 4)
  }

  (Char.of(u32(unit)) else replacement, 2)
}
