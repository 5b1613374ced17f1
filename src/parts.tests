import codec
import ./samples { deflated, gzipped, jpeg, note, pdf, stream, told, word_file, zip, zlib }

test "text has a UTF-16 byte order mark, or no control byte but a tab or the end of a line" {
  byte = u8(each(0..256))
  is_text = byte >= 32 or byte is 9 | 10 | 12 | 13
  expect told(['a', byte]) == if is_text { [] } else { [": not_text"] }
  expect told([0xff, 0xfe, byte, 0]) == [] and told([0xfe, 0xff, 0, byte]) == []
}

test "a part is searched as the file is, and its words are in the order listed" {
  expect told(gzipped(note), ["this", "Bo", "ANN"]) == ["contents: this, ANN"]
  expect told(gzipped(concat([jpeg, note]))) == ["contents: Ann Smith", "contents: not_text"]
}

test "every member of a gzip is searched" {
  expect told(gzipped("memo ") + gzipped(note)) == ["contents: Ann Smith"]
}

test "a damaged gzip is unreadable, and what came before the damage is searched" {
  whole = gzipped(note)
  damaged = each(copy whole[..whole.size - 3], whole + jpeg, whole[..whole.size - 8] + [0; 8])
  expect told(damaged) == ["contents: Ann Smith", ": unreadable"]
  expect told(whole[..each(2, 10)]) == [": unreadable"]
}

test "a gzip is limited just if it has more than may be unpacked, and its start is searched" {
  expect told(gzipped(note), max_bytes: note.size) == ["contents: Ann Smith"]
  expect told(gzipped(note), max_bytes: note.size - 1) == ["contents: Ann Smith", ": limit"]
}

test "every level counts toward what may be unpacked" {
  both = gzipped(note).size + note.size
  expect told(gzipped(note, 2), max_bytes: both) == ["contents > contents: Ann Smith"]
  expect told(gzipped(note, 2), max_bytes: both - 1)
    == ["contents > contents: Ann Smith", "contents: limit"]
}

test "a container that the limit cuts short isn't called damaged" {
  expect told(gzipped(note, 2), max_bytes: 12) == [": limit", "contents: limit"]
}

test "the parts of every container count toward the 1,000" {
  first = deflated("a.zip", zip(List.filled(998, deflated("memo", ""))))
  expect told(zip([first, deflated("b", note)])) == ["b: Ann Smith"]
  expect told(zip([first, deflated("b.gz", gzipped(note))])) == ["b.gz: limit"]
  expect told(zip([first, deflated("b.gz", gzipped(note)), deflated("c", note)]))
    == [": limit", "b.gz: limit"]
}

test "a part's name is cut to 200 bytes of whole characters" {
  expect told(zip([deflated("a{"é".repeat(150)}", note)])) == ["a{"é".repeat(99)}: Ann Smith"]
}

test "the file itself is only listed for words that have no warning" {
  expect told("<p>Ann Smith of R&amp;D", ["Ann Smith", "R&D"]) == [": R&D"]
}

type Layer = zip | gzip | mail
type Layers = List<Layer> where it.size <= 5
type Core = clean | text | xml | picture | pdf

// Returns the container, and the name that `contents` has in it.
fn wrapped(contents: [u8], layer: Layer) -> (List<u8>, Text) {
  match layer {
    :zip => (zip([deflated("a", "memo"), deflated("b", contents)]), "b")
    :gzip => (gzipped(contents), "contents")
    :mail => {
      start = "From: a\nContent-Type: multipart/mixed; boundary=b\n\n--b\n\nmemo\n--b\n"
      body = "Content-Transfer-Encoding: base64\n\n{codec.base64(contents)}"
      (concat([start, body, "\n--b--\n"]), "part-2")
    }
  }
}

test "however a file is wrapped, the source is told of its word or of what stopped the search" (
  outer: Layers,
  innermost: Layer,
  core: Core,
) {
  var contents: List<u8> = match core {
    :clean => copy "memo".bytes
    :text => copy note.bytes
    :xml => copy "<p>An<b>n&#32;Smith".bytes
    :picture => jpeg
    :pdf => pdf([stream("", zlib(note))])
  }

  var names = List<Text>()
  for layer in [innermost] + outer {
    (container, name) = wrapped(contents, layer)
    contents = container
    names.insert(0, name)
  }

  part = names.first_items(4).join(" > ")
  expected: List<Text> = match core {
    _ if names.size > 4 => ["{part}: limit"]
    :clean => []
    :text | :xml => ["{part}: Ann Smith"]
    :picture => ["{part}: not_text"]
    :pdf if names.size == 4 => ["{part}: pdf"]
    :pdf => ["{part} > stream-1: Ann Smith", "{part}: pdf"]
  }

  expect told(contents) == expected
}

data Change { at: u16, byte: u8 }

test "no damage makes the search panic, or gives the file two reasons" (
  changes: List<Change>,
  lost: u8,
  sample: u8,
) {
  samples = [
    word_file(),
    gzipped(word_file()),
    wrapped(word_file(), :mail).0,
    pdf([stream("/Length1 1", zlib(note)), stream("", jpeg)]),
  ]

  var contents = copy samples[sample % samples.size]
  for change in changes { contents[change.at % contents.size] = change.byte }
  contents.truncate(max(contents.size - lost, 0))
  var unsearched = List<List<Text>>()
  inspect(contents, ["Ann Smith"], []).each_unsearched(each => unsearched.push(each.part))
  expect unsearched.count(part => part.is_empty()) <= 1
}
