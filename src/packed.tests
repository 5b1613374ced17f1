// What the real server tells a source about the parts of a ZIP, a gzip or a PDF.
import tasks
import server/scenarios { checkpoint, count_writes_containing, kill, start, wait }
import ./replies { expect_told, send }
import ./room
import ./samples { Zipped, deflated, gzipped, jpeg, note, pdf, stream, tar, word_file, zip, zlib }
import ./scenes {
  accept_warnings, batch_paths, confirm, new_source, pass_days, path_of, reporter, submit,
  with_server,
}

with scenarios

test "a picture counts as a warning even if no words were listed, and an empty file doesn't" {
  with_server(() => {
    ann = new_source("ann")
    expect_told(ann, send(ann, jpeg, []), unsearched: `[{"part":[],"reason":"not_text"}]`)
    expect_told(ann, send(ann, ""))
  })
}

test "opening stops at four levels" {
  with_server(() => {
    ann = new_source("ann")
    part = `"part":["contents","contents","contents","contents"]`
    expect_told(ann, send(ann, gzipped(note, 4)), inside: "[\{{part},\"words\":[\"Ann Smith\"]}]")
    expect_told(ann, send(ann, gzipped(note, 5)), unsearched: "[\{{part},\"reason\":\"limit\"}]")
  })
}

test "the file's name is searched for in its parts, after the listed words" {
  with_server(() => {
    ann = new_source("ann")
    expect_told(
      ann,
      send(ann, gzipped("Saved as upload.bin. {note}")),
      inside: `[{"part":["contents"],"words":["Ann Smith","upload.bin"]}]`,
    )
  })
}

test "a ZIP's picture, encrypted entry and damaged entry are named, and the rest is searched" {
  with_server(() => {
    ann = new_source("ann")
    var bad = deflated("bad.txt", note)
    bad.packed[0] = 0xff
    secret = Zipped { ..deflated("secret.txt", note), flags: 1 }
    expect_told(
      ann,
      send(ann, zip([deflated("photo.jpg", jpeg), secret, bad, deflated("notes.txt", note)])),
      inside: `[{"part":["notes.txt"],"words":["Ann Smith"]}]`,
      unsearched: `[{"part":["photo.jpg"],"reason":"not_text"},`
        + `{"part":["secret.txt"],"reason":"encrypted"},{"part":["bad.txt"],"reason":"unreadable"}]`,
    )
  })
}

test "a ZIP that doesn't begin the file isn't opened, and a tar file is only searched as bytes" {
  with_server(() => {
    ann = new_source("ann")
    expect_told(
      ann,
      send(ann, concat(["MZ\0\0", zip([deflated("a.txt", note)])])),
      unsearched: `[{"part":[],"reason":"not_text"}]`,
    )
    expect_told(
      ann,
      send(ann, gzipped(tar("a.txt", note))),
      inside: `[{"part":["contents"],"words":["Ann Smith"]}]`,
      unsearched: `[{"part":["contents"],"reason":"not_text"}]`,
    )
  })
}

// Returns a ZIP with no directory. Its entry's ZIP64 sizes come after some empty extra fields.
fn zip64_after(empty_fields: Int) -> List<u8> {
  entry = deflated("a", note)
  var extra = concat([[0x99, 0x99, 0, 0]]).repeat(empty_fields) + [1, 0, 16, 0]
  for size in [entry.size, entry.packed.size] { extra.put_le64(u64(size)) }

  var header = concat(["PK\u{3}\u{4}"])
  for field in [45, 0, entry.method, 0, 0] { header.put_le16(field) }
  for field in [entry.checksum, 0xffff_ffff, 0xffff_ffff] { header.put_le32(field) }
  for size in [entry.name.size, extra.size] { header.put_le16(u16(size)) }
  concat([header, entry.name, extra, entry.packed])
}

test "an entry's ZIP64 sizes have to be in its first 256 extra fields" {
  with_server(() => {
    ann = new_source("ann")
    unsearched = `[{"part":[],"reason":"unreadable"}]`
    inside = `[{"part":["a"],"words":["Ann Smith"]}]`
    expect_told(ann, send(ann, zip64_after(255)), inside: inside, unsearched: unsearched)
    expect_told(ann, send(ann, zip64_after(256)), unsearched: unsearched)
  })
}

fn zip_ending_in_note(count: Int) -> List<u8> {
  zip(
    List.filled_by(count, n => deflated("{n + 1}.txt", if n == count - 1 { note } else { "memo" }))
  )
}

test "opening stops at 1,000 parts" {
  with_server(() => {
    ann = new_source("ann")
    expect_told(
      ann,
      send(ann, zip_ending_in_note(1_000)),
      inside: `[{"part":["1000.txt"],"words":["Ann Smith"]}]`,
    )
    expect_told(
      ann,
      send(ann, zip_ending_in_note(1_001)),
      unsearched: `[{"part":[],"reason":"limit"}]`,
    )
  })
}

test "neither a part's name nor its contents are saved or logged" {
  with_server(() => {
    ann = new_source("ann")
    since = checkpoint()
    reply = send(ann, gzipped(zip([deflated("my-own-plan.txt", note)])))
    expect_told(
      ann,
      reply,
      inside: `[{"part":["contents","my-own-plan.txt"],"words":["Ann Smith"]}]`,
    )
    expect ann.get("/submissions").json_at("submissions") == "[{reply.json_at("submission")}]"
    wait(10m)
    for secret in ["my-own-plan", "Ann Smith", "wrote this"] {
      expect count_writes_containing(secret) == 0 and since.places_reached(secret) == []
    }
  })
}

test "a PDF's streams are searched, and it's still listed as unsearched" {
  with_server(() => {
    ann = new_source("ann")
    pages = ["BT (A memo) Tj ET ", "BT (Ann Smith) Tj ET "]
    expect_told(
      ann,
      send(ann, pdf(pages.map(page => stream("/Filter /FlateDecode", zlib(page.repeat(3)))))),
      inside: `[{"part":["stream-2"],"words":["Ann Smith"]}]`,
      unsearched: `[{"part":[],"reason":"pdf"}]`,
    )
  })
}

test "a Word file's author and text are found, and it goes out unchanged once that's accepted" {
  with_server(() => {
    ann = new_source("ann")
    reply = send(ann, word_file(), ["Ann Smith", "R&D"])
    expect_told(
      ann,
      reply,
      inside: `[{"part":["docProps/core.xml"],"words":["Ann Smith"]},`
        + `{"part":["word/document.xml"],"words":["Ann Smith","R&D"]}]`,
    )
    kill()
    start([])
    expect confirm(ann, path_of(reply)).status() == 409
    expect accept_warnings(ann, path_of(reply)).text_at("status") == "held"

    for name in ["bo", "cy"] { submit(new_source(name), name) }
    pass_days(1)
    expect [1, 2, 3].any(
      n => reporter().get("{batch_paths()[0]}/document-{n}").bytes() == word_file()
    )
    expect_told(ann, send(ann, word_file(), ["Bo Jones"]))
  })
}

test "more sources than there are turns may unpack large files at the same time" {
  set_time_limit(120s)
  with_server(() => {
    senders = ["ann", "bo", "cy"].map(name => new_source(name))
    contents = pdf([stream("", zlib("{" ".repeat(room.max_unpacked_without_turn)}{note}"))])
    replies = tasks.map(senders, source => send(source, contents))
    expect replies.all(
      reply => reply.json_at("inside") == `[{"part":["stream-1"],"words":["Ann Smith"]}]`
    )
  })
}
