// Finds words in text that has tags, each of which may stand for a space or for nothing. Trying
// both for each tag could take minutes. So it finds a word's other characters first, and then
// compares the gaps between them, for all of the words at once.
import ./automaton { Automaton, State }
import ./folding { FoldedChar }
import ./found { Found }
import ./layout { Searches }

// A bit for each word, with the first in the lowest. An upload has 51 at most.
type Words = u64

// The gaps that are compared, which is more than a listed word has. In a longer file name, those
// before them match anything.
const max_gaps = 256

// What's before a character of the text. It's `either` if there's a tag and no white space.
type Gap = either | spaced | joined

// Four gaps, with two bits for each and the latest in the lowest.
type Group = u8

// The words that fit each Group. Without the spare entries, every table would have the same group
// in the same few lines of the processor's cache.
type Table = [Words; 264]

const all_fit: Table = [u64.max_value(); 264]

// The automaton's patterns have no spaces, and `ending_words` has the words of each of its endings.
// `fitting` has a table for the last four gaps, then for the four before, and so on. They're used
// eight at a time, since a hostile file can make every word end at every byte.
pub type Shapes { automaton: Automaton, ending_words: List<Words>, fitting: List<[Table; 8]> }

pub fn Shapes.new(words: [Text]) -> Shapes {
  require words.size <= 64

  // `refusing[n][gap]` has the words that can't have that gap, `n` before their last.
  var patterns = List<List<u8>>(), owners = List<Words>(), refusing = List<[Words; 4]>()
  for index, word in words {
    for spelling in folding.patterns(word, :drop_all) {
      pattern = spelling.filter(byte => byte != ' ')
      if pattern.is_empty() { continue }
      patterns.push(pattern)
      owners.push(u64(1) << index)

      // A word's spellings only differ in the order of a letter's marks, so they've the same gaps.
      gaps = gaps_of(spelling.trim_chars(" ")).last_items(max_gaps).reversed()
      refusing.grow_to(gaps.size.round_up(32), [0; 4])
      for n, gap in gaps {
        refusing[n][Int(if gap is :spaced { Gap.joined } else { Gap.spaced })] |= u64(1) << index
      }
    }
  }

  built = Automaton(patterns)
  ending_words = built.endings.map(ending => union(ending.map(pattern => owners[pattern])))
  var fitting = List.filled(refusing.size / 32, [all_fit; 8])
  for n, four in refusing.chunks(4).list() { fitting[n / 8][n % 8] = words_by_group(four) }
  Shapes { automaton: built, ending_words, fitting }
}

fn gaps_of(spelling: [u8]) -> List<Gap> {
  var gaps = List<Gap>()
  for at in 1..spelling.size {
    if spelling[at] == ' ' or not begins_char(spelling[at]) { continue }
    gaps.push(if spelling[at - 1] == ' ' { :spaced } else { :joined })
  }

  gaps
}

fn union(sets: [Words]) -> Words {
  var all: Words = 0
  for set in sets { all |= set }
  all
}

fn words_by_group(refusing: [[Words; 4]]) -> Table {
  var fitting = all_fit
  for group in 0..256 {
    for n, by_gap in refusing { fitting[group] &= ~by_gap[(group >> (2 * n)) & 3] }
  }

  fitting
}

inline fn begins_char(byte: u8) -> Bool { byte is not 0x80..=0xbf }

// How far a search has got. `groups` is a ring, with the group that ends at each of the last
// characters, and `latest` is the place of the last. `next` is the gap since that one.
type GapCursor {
  state: State = automaton.start,
  groups: [Group; max_gaps] = [0; max_gaps],
  latest: u8 = 0,
  next: Gap = :joined,
}

pub type GapScan { shapes: read Shapes, searches: Searches<GapCursor>, found: Words = 0 }

pub fn GapScan.new(shapes: Shapes) -> GapScan {
  GapScan { shapes, searches: Searches(GapCursor {}) }
}

pub fn GapScan.push_tag(edit self) {
  @searches.push_tag(cursor => if cursor.next is :joined { cursor.next = :either })
}

pub inline fn GapScan.push_char(edit self, char: FoldedChar) {
  @searches.push(char, (cursor, byte) => @shapes.step(edit cursor, byte, edit @found))
}

// Microsoft Word has a tag for a hyphen. Call this as well as `push_tag`.
pub fn GapScan.push_hyphen(edit self) {
  @searches.push_shown('-', (cursor, byte) => @shapes.step(edit cursor, byte, edit @found))
}

pub fn GapScan.mark(self, edit found: Found) {
  if @found == 0 { return }
  for index in 0..found.size {
    if ((@found >> index) & 1) == 1 { found[index] = true }
  }
}

inline fn Shapes.step(self, edit cursor: GapCursor, byte: u8, edit found: Words) {
  if byte == ' ' {
    cursor.next = :spaced
    return
  }

  if begins_char(byte) {
    group = (cursor.groups[cursor.latest] <<% 2) | u8(Int(cursor.next))
    cursor.latest = cursor.latest +% 1
    cursor.groups[cursor.latest] = group
    cursor.next = :joined
  }

  cursor.state = @automaton.step(cursor.state, byte)
  var words = @ending_words[@automaton.ending(cursor.state)] & ~found, at = cursor.latest
  for tables in @fitting {
    if words == 0 { return }
    for n in 0..8 { words &= tables[n][cursor.groups[at -% u8(4 * n)]] }
    at = at -% 32
  }

  found |= words
}
