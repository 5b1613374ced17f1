// Finds many patterns in one pass over a text, by Aho and Corasick's method. extra/multi_search
// takes up to a kilobyte for each byte of its patterns, which is too much when anyone may send
// them.

// A state stands for the longest start of a pattern with which the text so far ends.
pub type State = u32

pub const start: State = 0

// Most states have one successor, which is stored next and is reached by `next_byte`. Any others
// are in `tables[table]`. `fallback` is the state for the next longest start of a pattern.
type Node { next_byte: u8? = none, table: u32? = none, fallback: State = start, ending: u32 = 0 }

// `endings` has each set of patterns that can end at one place, beginning with the empty one.
pub type Automaton {
  nodes: List<Node> = [Node {}],
  tables: List<[State; 256]> = [],
  pub readonly endings: List<List<Int>> = [[]],
}

pub fn Automaton.new(patterns: [List<u8>]) -> Automaton {
  require patterns.all(pattern => not pattern.is_empty())

  var automaton = Automaton {}
  for index, pattern in patterns { automaton.add(index, pattern) }

  // A state's fallback is nearer the start than it is, so they're worked out a depth at a time.
  var states = List.filled(patterns.size, start)
  for depth in 0..(patterns.map(pattern => pattern.size).max() else 0) {
    for index, pattern in patterns {
      states[index] = automaton.link(states[index], pattern.get(depth) else continue)
    }
  }

  automaton
}

fn Automaton.add(edit self, index: Int, pattern: [u8]) {
  var state = start
  for byte in pattern {
    state = @successor(state, byte) else @add_successor(state, byte)
  }

  if @nodes[state].ending == 0 {
    @nodes[state].ending = u32(@endings.size)
    @endings.push([])
  }

  @endings[@nodes[state].ending].push(index)
}

fn Automaton.add_successor(edit self, state: State, byte: u8) -> State {
  added = State(@nodes.size)
  @nodes.push(Node {})
  edit node = @nodes[state]
  if added == state + 1 {
    node.next_byte = byte
  } else {
    table = node.table else u32(@tables.size)
    @tables.grow_to(Int(table) + 1, [start; 256])
    @tables[table][byte] = added
    node.table = table
  }

  added
}

// Gives the successor of `parent` its fallback and the patterns that end there too, and returns it.
fn Automaton.link(edit self, parent: State, byte: u8) -> State {
  state = @successor(parent, byte) else panic("each start of a pattern has a state")
  if parent == start { return state }

  fallback = @step(@nodes[parent].fallback, byte)
  if @nodes[state].fallback == fallback { return state }  // Another pattern shares it.
  @nodes[state].fallback = fallback
  (own, inherited) = (@nodes[state].ending, @nodes[fallback].ending)
  if own == 0 {
    @nodes[state].ending = inherited
  } else {
    shorter = @endings[inherited]
    @endings[own].extend(shorter)
  }

  state
}

inline fn Automaton.successor(self, state: State, byte: u8) -> State? {
  node = @nodes[state]
  if node.next_byte == byte { return state + 1 }
  listed = @tables[try node.table][byte]
  if listed == start { none } else { listed }
}

pub inline fn Automaton.step(self, from: State, byte: u8) -> State {
  var state = from
  loop {
    if @successor(state, byte) is some(next) { return next }
    if state == start { return start }
    state = @nodes[state].fallback
  }
}

// Returns where `endings` lists the patterns with which the text so far ends.
pub inline fn Automaton.ending(self, state: State) -> u32 { @nodes[state].ending }
