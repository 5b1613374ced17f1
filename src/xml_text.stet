// Reads the characters of XML or HTML.
import html
import ./folding { Encoding }

pub type Document { bytes: [u8], encoding: Encoding }

// Returns the file in each encoding that it may be in, or nothing if it isn't XML or HTML.
pub fn documents(contents: [u8]) -> List<Document> {
  var result = List<Document>()
  if folding.marked_utf16(contents) is some(encoding) {
    result.push(Document { bytes: contents[2..], encoding })
  } else if folding.is_text(contents) {
    bytes = contents.strip_prefix("\u{feff}") else contents
    result.push(Document { bytes, encoding: :utf8 })
    if bytes.utf8() is none { result.push(Document { bytes, encoding: :latin1 }) }
  }

  result.retain(document => document.begins_with_tag())
  result
}

fn Document.begins_with_tag(self) -> Bool {
  var at = 0
  while folding.decode(@bytes, at, @encoding) is some((char, size)) {
    if not char.is_space() { return char == '<' }
    at += size
  }

  false
}

// Calls `f` with each character, those of tags included, with character references decoded.
pub fn Document.each_char(self, f: fn(Char)) {
  var at = 0
  while folding.decode(@bytes, at, @encoding) is some((char, size)) {
    at += size
    if char == '&' and @reference(at) is some((text, length)) {
      for decoded in text.chars { f(decoded) }
      at += length * size
    } else {
      f(char)
    }
  }
}

// Returns the text and the length of the reference that follows an `&`.
fn Document.reference(self, from: Int) -> (Text, Int)? {
  if @width() == 1 { return html.parse_reference(@bytes[from..], false) }
  var name = List<u8>()
  while @ascii(from + 2 * name.size) is some(byte) and byte != '&' and byte != not_ascii {
    name.push(byte)
    if byte == ';' { break }
  }

  html.parse_reference(name, false)
}

// The bytes that an ASCII character takes.
inline fn Document.width(self) -> Int {
  if @encoding is :utf16_le | :utf16_be { 2 } else { 1 }
}

const not_ascii: u8 = 0x80

// Returns the ASCII character at an offset, or `not_ascii`, or none at the end.
inline fn Document.ascii(self, at: Int) -> u8? {
  unit = match @encoding {
    :utf8 | :latin1 => u16(try @bytes.get(at))
    :utf16_le => try @bytes.le16(at)
    :utf16_be => try @bytes.be16(at)
  }

  if unit < 0x80 { u8(unit) } else { not_ascii }
}
