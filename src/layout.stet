// Tells layout from text: the `>` marks that begin a quoted line, and a link's `%20`. A word may
// have those characters itself, so text is searched both as it's written and without its layout.
import unicode
import ./folding { FoldedChar }

// Whether a character is white space or invisible.
pub fn is_blank(char: Char) -> Bool { char.is_space() or unicode.is_default_ignorable(char) }

pub fn is_line_break(char: Char) -> Bool {
  char is '\n'..='\r' | '\u{85}' | '\u{2028}' | '\u{2029}'
}

// What a character means to a reader that drops layout. It takes `text` and skips a `quote_mark`.
// A `%20` is only known at its end, so there the reader goes back to where it `began`, and takes a
// space instead.
pub type Role<Place> = text | quote_mark | escaped_space(began: Place)

// How much of a `%20` the text so far ends with.
type Escape = outside | percent | percent_2

// A Place is whatever a reader needs in order to go back, such as the size of its output.
pub type Layout<Place> { begins_line: Bool = true, escape: Escape = :outside, last_percent: Place }

pub fn Layout.new<Place: Plain>(start: Place) -> Layout<Place> { Layout { last_percent: start } }

// `here` returns the reader's place before this character.
pub inline fn Layout.read<Place: Plain>(edit self, char: Char, here: fn() -> Place) -> Role<Place> {
  if char == '%' { @last_percent = here() }
  ends_escape = char == '0' and @escape is :percent_2
  @escape = match char {
    '%' => :percent
    '2' if @escape is :percent => :percent_2
    else => :outside
  }

  if @begins_line and char == '>' { return :quote_mark }
  @begins_line = is_line_break(char) or (@begins_line and is_blank(char))
  if ends_escape { :escaped_space(@last_percent) } else { :text }
}

// The two searches of text that comes a character at a time. Each has a Place that says how far it
// has got. `without_layout` would only repeat `as_written` until there's some layout.
pub type Searches<Place> { as_written: Place, without_layout: Place? = none, layout: Layout<Place> }

pub fn Searches.new<Place: Plain>(start: Place) -> Searches<Place> {
  Searches { as_written: start, layout: Layout(start) }
}

// Calls `step` with each byte of the character's folded text.
pub inline fn Searches.push<Place: Plain>(edit self, char: FoldedChar, step: fn(edit Place, u8)) {
  folded = char.bytes[..]
  match @layout.read(char.written, () => @without_layout else @as_written) {
    :text => if edit @without_layout is some(place) {
      for byte in folded { step(edit place, byte) }
    }
    :quote_mark => @without_layout = @without_layout else @as_written
    :escaped_space(began) => {
      var place = began
      step(edit place, ' ')
      @without_layout = place
    }
  }

  for byte in folded { step(edit @as_written, byte) }
}

// A tag may begin a line, as `<br>` does.
pub inline fn Searches.push_tag<Place: Plain>(edit self, step: fn(edit Place)) {
  @layout.begins_line = true
  step(edit @as_written)
  if edit @without_layout is some(place) { step(edit place) }
}

// Takes an ASCII character that a tag stands for, which isn't in the text as it's written.
pub inline fn Searches.push_shown<Place: Plain>(edit self, byte: u8, step: fn(edit Place, u8)) {
  var place = @without_layout else @as_written
  _ = @layout.read(Char(byte), () => place)
  step(edit place, byte)
  @without_layout = place
}
