// Matches folded text against every spelling of every word, in one pass.
import ./automaton { Automaton, State }
import ./folding { Accents }
import ./found { Found }

// `owners` has the index of the word that each of the automaton's patterns spells.
pub type Spellings { automaton: Automaton, owners: List<Int> }

pub fn Spellings.new(words: [Text], accents: Accents) -> Spellings {
  var patterns = List<List<u8>>(), owners = List<Int>()
  for index, word in words {
    patterns.append(folding.patterns(word, accents))
    owners.grow_to(patterns.size, index)
  }

  Spellings { automaton: Automaton(patterns), owners }
}

// Which of the automaton's endings a pass over folded text has come to.
pub type Endings { spellings: read Spellings, reached: List<Bool> }

pub fn Endings.new(spellings: Spellings) -> Endings {
  Endings { spellings, reached: List.filled(spellings.automaton.endings.size, false) }
}

pub inline fn Endings.step(edit self, edit state: State, byte: u8) {
  state = @spellings.automaton.step(state, byte)
  @reached[@spellings.automaton.ending(state)] = true
}

pub fn Endings.mark(self, edit found: Found) {
  for at, patterns in @spellings.automaton.endings {
    if not @reached[at] { continue }
    for pattern in patterns { found[@spellings.owners[pattern]] = true }
  }
}
