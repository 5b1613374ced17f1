// Tells layout from text: the `>` marks that begin a quoted line, and a link's `%20`. A word may
// have those characters itself, so text is searched both strictly, as it's written, and loosely,
// without its layout.
import unicode

// Whether a character is white space or invisible.
pub fn is_blank(char: Char) -> Bool { char.is_space() or unicode.is_default_ignorable(char) }

pub fn is_line_break(char: Char) -> Bool {
  char is '\n'..='\r' | '\u{85}' | '\u{2028}' | '\u{2029}'
}

// An `escaped_space` is the last character of a `%20`, so the two before it weren't text after all.
pub type Role = text | quote_mark | escaped_space

// How much of a `%20` the text so far ends with.
type Escape = outside | percent | percent_2

pub type Layout { begins_line: Bool = true, escape: Escape = :outside }

pub fn Layout.new() -> Layout { Layout {} }

pub inline fn Layout.read(edit self, char: Char) -> Role {
  ends_escape = char == '0' and @escape is :percent_2
  @escape = match char {
    '%' => :percent
    '2' if @escape is :percent => :percent_2
    else => :outside
  }

  if @begins_line and char == '>' { return :quote_mark }
  @begins_line = is_line_break(char) or (@begins_line and is_blank(char))
  if ends_escape { :escaped_space } else { :text }
}

// The strict and the loose search of text that comes a character at a time. A T says how far one
// has got. They're the same search until there's some layout.
pub type Searches<T> { strict: T, loose: T? = none, before_escape: T, layout: Layout = Layout {} }

pub fn searches<T: Plain>(start: T) -> Searches<T> {
  Searches { strict: start, before_escape: start }
}

// Calls `step` with each byte of the character's folded text.
pub inline fn Searches.push<T: Plain>(edit self, char: Char, folded: [u8], step: fn(edit T, u8)) {
  if char == '%' { @before_escape = @loose else @strict }
  match @layout.read(char) {
    :text => if edit @loose is some(loose) {
      for byte in folded { step(edit loose, byte) }
    }
    :quote_mark => @loose = @loose else @strict
    :escaped_space => {
      var loose = @before_escape
      step(edit loose, ' ')
      @loose = loose
    }
  }

  for byte in folded { step(edit @strict, byte) }
}

// A tag may begin a line, as `<br>` does.
pub inline fn Searches.push_tag<T: Plain>(edit self, step: fn(edit T)) {
  @layout.begins_line = true
  step(edit @strict)
  if edit @loose is some(loose) { step(edit loose) }
}

// Gives just the loose search an ASCII character that a tag stands for.
pub inline fn Searches.push_shown<T: Plain>(edit self, byte: u8, step: fn(edit T, u8)) {
  _ = @layout.read(Char(byte))
  var loose = @loose else @strict
  step(edit loose, byte)
  @loose = loose
}
