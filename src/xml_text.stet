// Reads the characters and the tags of XML or HTML. What isn't clearly a tag is taken for text, so
// that a stray `<` or quote can't hide the rest of a file.
import html
import unicode
import ./encodings { Encoding }

pub type Document { bytes: [u8], encoding: Encoding, is_comment: Bool = false }

// Returns the file in each encoding that it may be in, or nothing if it isn't XML or HTML.
// `is_html` says that a mail has called it that.
pub fn documents(contents: [u8], is_html: Bool = false) -> List<Document> {
  var result = List<Document>()
  bytes = encodings.without_byte_order_mark(contents)
  if encodings.marked_utf16(contents) is some(encoding) {
    result.push(Document { bytes, encoding })
  } else if is_html or encodings.is_text(contents) {
    result.push(Document { bytes, encoding: :utf8 })
    if bytes.utf8() is none { result.push(Document { bytes, encoding: :latin1 }) }
  }

  result.retain(document => is_html or document.begins_with_tag())
  result
}

fn Document.begins_with_tag(self) -> Bool {
  var at = 0
  while encodings.decode(@bytes, at, @encoding) is some((char, size)) {
    if not char.is_space() { return char == '<' }
    at += size
  }

  false
}

// Calls `f` with each character, those of tags included, with character references decoded.
pub fn Document.each_char(self, f: fn(Char)) {
  var at = 0
  while encodings.decode(@bytes, at, @encoding) is some((char, size)) {
    at += size
    if char == '&' and @reference(at) is some((text, length)) {
      for decoded in text.chars { f(decoded) }
      at += length * size
    } else {
      f(char)
    }
  }
}

// Returns the text and the length of the reference that follows an `&`.
fn Document.reference(self, from: Int) -> (Text, Int)? {
  if @width() == 1 { return html.parse_reference(@bytes[from..], false) }
  var name = List<u8>()
  while @ascii(from + 2 * name.size) is some(byte) and byte != '&' and byte != not_ascii {
    name.push(byte)
    if byte == ';' { break }
  }

  html.parse_reference(name, false)
}

pub type Piece =
  | text(Document)
  | tag(Document)
  | comment(opening: Document, inner: Document, closing: Document)

// Returns the piece that begins at an offset, and where it ends.
pub fn Document.piece_at(self, from: Int) -> (Piece, Int)? {
  if from >= @bytes.size { return none }
  if (@after(from, "<![CDATA[") else @after(from, "]]>")) is some(end) {
    return (:tag(@between(from, end)), end)
  }

  if not @is_comment and @after(from, "<!--") is some(start) {
    var end = start
    while end < @bytes.size and @after(end, "-->") is none { end += @width() }
    inner = Document { ..@between(start, end), is_comment: true }
    next = @after(end, "-->") else end
    return (:comment(@between(from, start), inner, @between(end, next)), next)
  }

  var end = from + @width()
  if @ascii(from) == '<' and @ascii(end) is some(first) and begins_name(first) {
    end = @end_of_attributes(end)
    if @after(end, ">") is some(next) { return (:tag(@between(from, next)), next) }
  }

  while @ascii(end) is some(byte) and byte is not '<' | ']' { end += @width() }
  (:text(@between(from, end)), end)
}

// Makes documents of text that comes in chunks, if it's XML or HTML, each ending between two
// pieces. `is_whole` is false once a tag or a comment was too long to wait for its end.
pub type Splitter { is_markup: Bool?, pending: List<u8> = [], pub readonly is_whole: Bool = true }

// What's this near the end of the text so far may be read otherwise once there's more.
pub const lookahead_bytes = 256 << 10

pub const max_pending_bytes = 8 << 20

pub fn Splitter.new(is_html: Bool) -> Splitter {
  Splitter { is_markup: if is_html { true } else { none } }
}

pub fn Splitter.push(edit self, text: Str, search: fn(Document)) {
  if @is_markup is none and not unicode.trim(text).is_empty() {
    @is_markup = unicode.trim(text).starts_with("<")
  }

  if @is_markup != true { return }
  @pending.extend(text)
  var size = @rest().settled_size()
  if @pending.size - size > max_pending_bytes {
    size = @pending.size
    @is_whole = false
  }

  search(@rest().between(0, size))
  @pending.remove_range(0, size)
}

pub fn Splitter.rest(self) -> Document { Document { bytes: @pending, encoding: :utf8 } }

// Returns the size of the start that's read the same way whatever follows this UTF-8 document.
fn Document.settled_size(self) -> Int {
  settled = @bytes.first_items(max(@bytes.size - lookahead_bytes, 0)).trim_partial_char()
  var at = 0
  while @piece_at(at) is some((piece, end)) {
    if end > settled.size {
      if piece is not :text(_) or @bytes[at] == '<' { break }

      // Text may be cut anywhere but in a character reference.
      near = max(at, settled.size - lookahead_bytes)
      return near + (settled[near..].find_last('&') else settled.size - near)
    }

    at = end
  }

  at
}

// These three are for a document that's one tag.
pub fn Document.begins(self, element: Str) -> Bool { @has_name("<", element) }

pub fn Document.ends(self, element: Str) -> Bool { @has_name("</", element) }

pub fn Document.is_empty_element(self) -> Bool { @ascii(@bytes.size - 2 * @width()) == '/' }

inline fn Document.has_name(self, bracket: Str, name: Str) -> Bool {
  end = @after(@after(0, bracket) else return false, name) else return false
  @ascii(end) is some(next) and (next.is_space() or next is '/' | '>')
}

fn begins_name(byte: u8) -> Bool {
  byte.is_letter() or byte is '/' | '!' | '?' | '_' | ':' or byte == not_ascii
}

// Returns where the next `<` or `>` is that isn't in a quoted value, or else the end.
fn Document.end_of_attributes(self, from: Int) -> Int {
  var at = from, follows_equals = false
  while @ascii(at) is some(byte) and byte is not '<' | '>' {
    at += @width()
    if follows_equals and byte is '"' | '\'' { at = @after_value(at, byte) else at }
    if not byte.is_space() { follows_equals = byte == '=' }
  }

  at
}

// Returns what follows the closing quote, if that ends a value.
fn Document.after_value(self, from: Int, quote: u8) -> Int? {
  var at = from
  while (try @ascii(at)) != quote { at += @width() }
  next = try @ascii(at + @width())
  if next.is_space() or next is '/' | '>' | '?' { at + @width() } else { none }
}

// Returns where `mark` ends, if it begins at an offset.
inline fn Document.after(self, from: Int, mark: Str) -> Int? {
  var at = from
  for byte in mark.bytes {
    if @ascii(at) != byte { return none }
    at += @width()
  }

  at
}

// UTF-16 that's cut short may end in half of a unit, and an offset may then be just past it.
fn Document.between(self, from: Int, to: Int) -> Document {
  Document { ..self, bytes: @bytes.first_items(to)[min(from, @bytes.size)..] }
}

// The bytes that an ASCII character takes.
inline fn Document.width(self) -> Int {
  if @encoding is :utf16_le | :utf16_be { 2 } else { 1 }
}

const not_ascii: u8 = 0x80

// Returns the ASCII character at an offset, or `not_ascii`, or none at the end.
inline fn Document.ascii(self, at: Int) -> u8? {
  unit = match @encoding {
    :utf8 | :latin1 => u16(try @bytes.get(at))
    :utf16_le => try @bytes.le16(at)
    :utf16_be => try @bytes.be16(at)
  }

  if unit < 0x80 { u8(unit) } else { not_ascii }
}
