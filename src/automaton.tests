type Letter = u8 where it < 3
type Pattern = List<Letter> where 1 <= it.size <= 5

test "the patterns that end at each place are those that a comparison finds" (
  drawn: List<Pattern>,
  letters: List<Letter>,
) {
  patterns = drawn.map(pattern => pattern.map(letter => u8(letter)))
  text = letters.map(letter => u8(letter)) + patterns.join([])
  automaton = Automaton(patterns)
  var state = start
  for at, byte in text {
    state = automaton.step(state, byte)
    expect automaton.endings[automaton.ending(state)].sorted()
      == List.filled_by(patterns.size, i => i).filter(i => text[..=at].ends_with(patterns[i]))
  }
}
