import ./encodings { Encoding }
import ./samples { told }

type Token = a | b | space | tag
type Tokens = List<Token> where it.size <= 14
type Letter = a | b | spaced_a | spaced_b
type Word = List<Letter> where 1 <= it.size <= 4

// Returns the text for every way to read each tag, as a space or as nothing.
fn readings(tokens: [Token]) -> List<Text> {
  var texts: List<Text> = [""]
  for token in tokens {
    ways: List<Text> = match token {
      :a => ["я"]
      :b => ["b"]
      :space => [" "]
      :tag => ["", " "]
    }

    texts = texts.flat_map(text => ways.map(way => "{text}{way}".replace("  ", " ")))
  }

  texts
}

fn spell(word: Word) -> Text {
  word.map(n => ["я", "b", " я", " b"][Int(n)]).join("").trim()
}

test "a word is found just if some reading of the tags has it" (tokens: Tokens, drawn: [Word; 6]) {
  listed = drawn.map(word => spell(word))
  shapes = Shapes(listed)
  var scan = GapScan(shapes), found = List.filled(listed.size, false), folded = FoldedChar()
  for token in tokens {
    if token is :tag {
      scan.push_tag()
    } else {
      folded.set(['Я', 'b', '\n'][Int(token)])
      scan.push_char(folded)
    }
  }

  scan.mark(edit found)
  texts = readings(tokens)
  expect found == listed.map(word => texts.any(text => text.contains(word)))
}

test "each gap of the longest word counts" {
  for at in 1..199 {
    (before, after) = ("a".repeat(at), "a".repeat(199 - at))
    listed: List<Text> = ["{before}{after}", "{before} {after}"]
    expect told("<p>{before}<b>{after}", listed) == [": {listed.join(", ")}"]
    expect told("<p>{before}&#32;{after}", listed) == [": {listed[1]}"]
    expect told("<p>{before}&shy;{after}", listed) == [": {listed[0]}"]
  }
}

// Some of a Word file's text, and how it's marked up.
data Run { style: u8, tokens: [Token; 2] }

type Runs = List<Run> where it.size <= 4

// Each has what goes before the text and after it, and whether Word hides it.
const styles: List<(Text, Text, Bool)> = [
  ("<w:t>", "</w:t>", false),
  ("<w:rtl>", "</w:rtl>", false),
  ("<w:rt/><w:delText />", "</w:instrText>", false),
  (`<w:instrText xml:space="preserve">`, "</w:instrText>", true),
  ("<w:delInstrText>", "</w:delInstrText>", true),
  ("<w:delText>", "</w:delText >", true),
  ("<w:rt><w:delText></w:delText><w:t>", "</w:t></w:rt>", true),
]

test "a word is found just if a Word file has it with its hidden text, or without" (
  runs: Runs,
  drawn: [Word; 6],
) {
  var xml = "<w:p>", all = List<Token>(), shown = List<Token>()
  for run in runs {
    (before, after, is_hidden) = styles[run.style % styles.size]
    xml += before
      + run.tokens.map(token => ["&#1071;", "b", " ", "<a>"][Int(token)]).join("")
      + after
    all += run.tokens.list() + [:tag]
    shown += if is_hidden { List<Token>() } else { run.tokens.list() + [:tag] }
  }

  texts = readings(all) + readings(shown)
  listed = Set.of(drawn.map(word => spell(word))).keys()
  expected = listed.filter(word => texts.any(text => text.contains(word)))
  found = told(samples.gzipped(samples.encoded(xml, each(Encoding.utf8, :utf16_be))), listed)
  expect found == if expected.is_empty() { [] } else { ["contents: {expected.join(", ")}"] }
}

test "each spelling of a word has the same gaps" {
  for code in 1..0x2_0000 {
    char = Char.of(u32(code)) else continue
    spellings = folding.patterns("x {char}\u{5b0}\u{345}\u{5b1} x", :drop_all)
    expect spellings.all(spelling => gaps_of(spelling) == gaps_of(spellings[0]))
  }
}

test "each of the most words that an upload can have is told apart by its gaps" {
  listed = List.filled_by(51, n => "{"a".repeat(n + 1)} {"a".repeat(60 - n)}b")
  for word in listed {
    expect told("<p>{word.replace(" ", "<br>")}", listed) == [": {word}"]
  }
}
