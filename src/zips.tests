import ./samples { Zipped, deflated, jpeg, local_entry, note, stored, told, with_directory, zip }

// Python wrote this to a pipe, so its sizes follow its data. Its comment looks like a last record.
const streamed: [u8] = embed "../test/samples/streamed.zip"

// This is from `zip -fz`.
const zip64: [u8] = embed "../test/samples/zip64.zip"

expect told(streamed) == ["a/notes.txt: Ann Smith"]
expect told(zip64) == ["a/notes.txt: Ann Smith"]
expect told(zip([])) == []
expect told(zip([stored("a", note)]) + [0; 100]) == ["a: Ann Smith"]
expect told(zip([deflated(['J', 'o', 's', 0x82], note)])) == ["José: Ann Smith"]

test "an entry with a wrong checksum or an unknown method is unreadable" {
  bad = Zipped { ..stored("bad", note), checksum: 1 }
  bzip2 = Zipped { ..deflated("bzip2", note), method: 12 }
  expect told(zip([bad, bzip2, deflated("c", note)]))
    == ["bad: Ann Smith", "c: Ann Smith", "bad: unreadable", "bzip2: unreadable"]
}

test "only the first reason that applies is given" {
  secret = Zipped { ..deflated("secret", note), method: 99, flags: 1 }
  expect told(zip([secret, Zipped { ..stored("photo", jpeg), checksum: 1 }]))
    == ["secret: encrypted", "photo: unreadable"]
}

test "an entry whose header is damaged is unreadable, and the next is searched" {
  var contents = zip([deflated("a", note), deflated("b", note), deflated("c", note)])
  contents[local_entry(deflated("a", note)).size] = 'X'
  expect told(contents) == ["a: Ann Smith", "c: Ann Smith", "b: unreadable"]
}

test "entries are in the file's order, whatever the directory's" {
  (a, b) = (deflated("a", note), deflated("b", note))
  expect told(with_directory(local_entry(a) + local_entry(b), [(b, local_entry(a).size), (a, 0)]))
    == ["a: Ann Smith", "b: Ann Smith"]
}

test "bytes that several entries share are unpacked once" {
  (a, b) = (deflated("a", note), deflated("b", note))
  expect told(with_directory(local_entry(b), [(a, 0), (b, 0)])) == ["b: Ann Smith", "a: unreadable"]
}

expect told(zip([deflated("a", note)]) + jpeg) == ["a: Ann Smith", ": unreadable"]

test "a ZIP that has lost its directory is unreadable, and its entries are still searched" {
  whole = each(copy streamed, copy zip64)
  expect told(whole[..whole.find_bytes(central_mark) else 0])
    == ["a/notes.txt: Ann Smith", ": unreadable"]
}

test "an entry that the directory leaves out is searched too" {
  (a, b) = (deflated("a", note), deflated("b", note))
  body = local_entry(a) + local_entry(b)
  contents = each(
    with_directory(body, [(a, 0)]),
    with_directory(body, [(b, local_entry(a).size)]),
    zip([a]) + zip([b]),
    zip([a]) + local_entry(b),
  )

  expect told(contents) == ["a: Ann Smith", "b: Ann Smith", ": unreadable"]
}

test "no change of a byte, and no loss of its end, makes a ZIP with the word look clean" {
  whole = each(copy streamed, copy zip64, zip([deflated("a", "memo"), deflated("b", note)]))
  for at in 0..whole.size {
    if at > 2 { expect told(whole[..at]) != [] }
    for byte in [0, 0xff, whole[at] ^ 1, whole[at] ^ 8] {
      var contents = copy whole
      contents[at] = byte
      expect told(contents) != []
    }
  }
}

test "a header with too many extra fields to look through is skipped, if it needs one of them" {
  needs_one = each(false, true)
  size: [u8; 4] = if needs_one { [0xff; 4] } else { [9, 0, 0, 0] }
  header = concat(["PK\u{3}\u{4}", [0; 14], [9, 0, 0, 0], size, [1, 0, 0, 8], "a", [0; 0x800]])
  found = told(concat([header, "Ann Smith", local_entry(deflated("b", note))]))
  expect found.has("b: Ann Smith") and found.has(": unreadable")
  expect found.any(line => line.starts_with("a: ")) == not needs_one
}
