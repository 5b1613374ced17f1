// These are white space, or invisible. Some are line breaks, which a word can't have inside it.
const blanks = " \t\n\u{a0}\u{2028}\u{3000}\u{ad}\u{200b}\u{200e}\u{202c}\u{fe0f}\u{feff}\u{e0001}"

fn blank_text(drawn: [u8]) -> Text {
  chars = blanks.char_list()
  drawn.map(n => "{chars[n % chars.size]}").join("")
}

fn searched_for(word: Str, file_name: Str) -> List<Text> {
  sent = multipart.encode([:field("word", word), :file("file", "memo", "", "memo")])
  words_to_search(multipart.read_with_files(sent.content_type, sent.body).fields, file_name)
}

test "no mix of blanks at the edges of a word or a file's name changes the search" (
  before: List<u8>,
  after: List<u8>,
) {
  (start, end) = (blank_text(before), blank_text(after))
  word = each("A", "Ann \u{200b}Smith", "a".repeat(200))
  expect searched_for("{start}{word}{end}", "{start}a.txt{end}") == [word, "a.txt"]
  expect searched_for("{start}{end}", "a.txt") fails error.Error { status: 400, .. }
}

expect searched_for("Ann", "\u{200b}") == ["Ann", "\u{200b}"]
