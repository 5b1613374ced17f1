import unicode
import ./encodings { Encoding }
import ./samples { encoded, gzipped, told }

const pieces: List<Text> = ["z", " ", "\n", "\r", "\u{ad}", ">", "\n>", "%20", "%", "2", "0"]
const letters: List<Text> = ["z", "z", " ", " z", ">", "%", "2", "0"]

type Drawn = List<u8> where it.size <= 12
type Word = List<u8> where it.size <= 4

fn spell(drawn: [u8], from: [Text]) -> Text { drawn.map(n => copy from[n % from.size]).join("") }

fn simplified(text: Str) -> Text { text.replace("\u{ad}", "").words().list().join(" ") }

fn without_layout(text: Str) -> Text {
  var lines = List<Text>()
  for line in text.replace("\r", "\n").split('\n') {
    unquoted = unicode.split_prefix_where(line, char => char is '>' | ' ' | '\u{ad}').1
    lines.push(unquoted.replace("%20", " "))
  }

  lines.join("\n")
}

test "a word is found just if the text has it as it's written, or without its layout" (
  drawn: Drawn,
  words: [Word; 8],
) {
  text = "z{spell(drawn, pieces)}z"
  listed = Set.of(words.map(word => simplified(spell(word, letters) + "z")) + ["z"]).keys()
  expected = listed.filter(word => {
    simplified(text).contains(word) or simplified(without_layout(text)).contains(word)
  })

  encoding = each(Encoding.all)
  contents = each(
    encoded(text, encoding),
    encoded("<p>.{text.char_list().map(char => "&#{Int(char)};").join("")}", encoding),
    concat(["From: =?utf-8?Q?{text.bytes.map(byte => "={Int(byte).hex(2)}").join("")}?=\n\n"]),
  )

  expect told(gzipped(contents), listed) == ["contents: {expected.join(", ")}"]
}

const hyphens: List<Text> = ["-", "\u{2010}", "\u{2011}", "\u{2013}"]

test "every hyphen matches every other" {
  written = each(hyphens + ["&ndash;", "<w:noBreakHyphen/>", "<w:noBreakHyphen></w:noBreakHyphen>"])
  listed = "Smith{each(hyphens)}Jones"
  contents = encoded("<w:p>Smith{written}Jones", each(Encoding.utf8, :utf16_le, :utf16_be))
  expect told(gzipped(contents), [listed]) == ["contents: {listed}"]
  expect told(gzipped(concat(["Smith", [0x96], "Jones"])), [listed]) == ["contents: {listed}"]
  expect told("<w:p>Smith<w:tab/>Jones", [listed]) == []
}
