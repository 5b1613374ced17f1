import ./samples { told }

type Token = a | b | space | tag
type Tokens = List<Token> where it.size <= 14
type Letter = a | b | spaced_a | spaced_b
type Word = List<Letter> where 1 <= it.size <= 4

// Returns the text for every way to read each tag, as a space or as nothing.
fn readings(tokens: [Token]) -> List<Text> {
  var texts: List<Text> = [""]
  for token in tokens {
    ways: List<Text> = match token {
      :a => ["я"]
      :b => ["b"]
      :space => [" "]
      :tag => ["", " "]
    }

    texts = texts.flat_map(text => ways.map(way => "{text}{way}".replace("  ", " ")))
  }

  texts
}

test "a word is found just if some reading of the tags has it" (tokens: Tokens, drawn: [Word; 6]) {
  listed = drawn.map(word => copy word.map(n => ["я", "b", " я", " b"][Int(n)]).join("").trim())
  shapes = Shapes(listed)
  var scan = Scan(shapes), found = List.filled(listed.size, false)
  for token in tokens {
    if token is :tag {
      scan.push_tag()
    } else {
      scan.push_char(['Я', 'b', '\n'][Int(token)], edit found)
    }
  }

  texts = readings(tokens)
  expect found == listed.map(word => texts.any(text => text.contains(word)))
}

test "each gap of the longest word counts" {
  for at in 1..199 {
    (before, after) = ("a".repeat(at), "a".repeat(199 - at))
    listed: List<Text> = ["{before}{after}", "{before} {after}"]
    expect told("<p>{before}<b>{after}", listed) == [": {listed.join(", ")}"]
    expect told("<p>{before}&#32;{after}", listed) == [": {listed[1]}"]
    expect told("<p>{before}&shy;{after}", listed) == [": {listed[0]}"]
  }
}
