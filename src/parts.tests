import ./samples { deflated, gzipped, jpeg, note, told, zip }

test "text has a UTF-16 byte order mark, or no control byte but a tab or the end of a line" {
  byte = u8(each(0..256))
  is_text = byte >= 32 or byte is 9 | 10 | 12 | 13
  expect told(['a', byte]) == if is_text { [] } else { [": not_text"] }
  expect told([0xff, 0xfe, byte, 0]) == [] and told([0xfe, 0xff, 0, byte]) == []
}

test "a part is searched as the file is, and its words are in the order listed" {
  expect told(gzipped(note), ["this", "Bo", "ANN"]) == ["contents: this, ANN"]
  expect told(gzipped(concat([jpeg, note]))) == ["contents: Ann Smith", "contents: not_text"]
}

test "every member of a gzip is searched" {
  expect told(gzipped("memo ") + gzipped(note)) == ["contents: Ann Smith"]
}

test "a damaged gzip is unreadable, and what came before the damage is searched" {
  whole = gzipped(note)
  damaged = each(copy whole[..whole.size - 3], whole + jpeg, whole[..whole.size - 8] + [0; 8])
  expect told(damaged) == ["contents: Ann Smith", ": unreadable"]
  expect told(whole[..each(2, 10)]) == [": unreadable"]
}

test "a gzip is limited just if it has more than may be unpacked, and its start is searched" {
  expect told(gzipped(note), max_bytes: note.size) == ["contents: Ann Smith"]
  expect told(gzipped(note), max_bytes: note.size - 1) == ["contents: Ann Smith", ": limit"]
}

test "every level counts toward what may be unpacked" {
  both = gzipped(note).size + note.size
  expect told(gzipped(note, 2), max_bytes: both) == ["contents > contents: Ann Smith"]
  expect told(gzipped(note, 2), max_bytes: both - 1)
    == ["contents > contents: Ann Smith", "contents: limit"]
}

test "a container that the limit cuts short isn't called damaged" {
  expect told(gzipped(note, 2), max_bytes: 12) == [": limit", "contents: limit"]
}

test "the parts of every container count toward the 1,000" {
  first = deflated("a.zip", zip(List.filled(998, deflated("memo", ""))))
  expect told(zip([first, deflated("b", note)])) == ["b: Ann Smith"]
  expect told(zip([first, deflated("b.gz", gzipped(note))])) == ["b.gz: limit"]
  expect told(zip([first, deflated("b.gz", gzipped(note)), deflated("c", note)]))
    == [": limit", "b.gz: limit"]
}

test "a part's name is cut to 200 bytes of whole characters" {
  expect told(zip([deflated("a{"é".repeat(150)}", note)])) == ["a{"é".repeat(99)}: Ann Smith"]
}

test "the file itself is only listed for words that have no warning" {
  expect told("<p>Ann Smith of R&amp;D", ["Ann Smith", "R&D"]) == [": R&D"]
}
