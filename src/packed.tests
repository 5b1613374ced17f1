// What the real server tells a source about a file's parts.
import codec
import multipart
import tasks
import server/scenarios {
  Reply, TestClient, checkpoint, count_writes_containing, kill, start, wait,
}
import ./room
import ./samples {
  Zipped, deflated, encoded, gzipped, jpeg, note, pdf, stream, word_file, word_paragraph, zip, zlib,
}
import ./scenes {
  batch_paths, confirm, count_submissions, new_source, pass_days, accept_warnings, path_of,
  reporter, submit, upload, with_server,
}

with scenarios

fn send(source: TestClient, contents: [u8], listed: [Str] = ["Ann Smith"]) -> Reply {
  reply = upload(source, contents, listed, name: "upload.bin", content_type: "")
  expect reply.status() == 201
  reply
}

// Checks the reply's lists, and that the draft needs `accepts_warnings` just if one has an entry.
fn expect_told(
  source: TestClient,
  reply: Reply,
  warnings: Str = "[]",
  inside: Str = "[]",
  unsearched: Str = "[]",
) {
  expect reply.json_at("warnings") == warnings
  expect reply.json_at("inside") == inside
  expect reply.json_at("unsearched") == unsearched

  has_warnings = [warnings, inside, unsearched].any(list => list != "[]")
  expect reply.json_at("submission.has_warnings") == "{has_warnings}"
  expect confirm(source, path_of(reply)).status() == if has_warnings { 409 } else { 200 }
}

test "a picture counts as a warning even if no words were listed, and an empty file doesn't" {
  with_server(() => {
    ann = new_source("ann")
    expect_told(ann, send(ann, jpeg, []), unsearched: `[{"part":[],"reason":"not_text"}]`)
    expect_told(ann, send(ann, ""))
  })
}

test "names are matched as people write them" {
  with_server(() => {
    ann = new_source("ann")
    expect_told(
      ann,
      send(ann, "Dear Ann\r\n  Smith, O’Brien", ["Ann Smith", "O'Brien"]),
      warnings: `[{"word":"Ann Smith","offsets":[5],"has_more":false},`
        + `{"word":"O'Brien","offsets":[19],"has_more":false}]`,
    )
    expect_told(ann, send(ann, "AnnSmith"))
    expect_told(
      ann,
      send(ann, [0x8a, 'i', 'm', 'o', 'n'], ["Šimon"]),
      warnings: `[{"word":"Šimon","offsets":[0],"has_more":false}]`,
    )
  })
}

test "opening stops at four levels" {
  with_server(() => {
    ann = new_source("ann")
    part = `"part":["contents","contents","contents","contents"]`
    expect_told(ann, send(ann, gzipped(note, 4)), inside: "[\{{part},\"words\":[\"Ann Smith\"]}]")
    expect_told(ann, send(ann, gzipped(note, 5)), unsearched: "[\{{part},\"reason\":\"limit\"}]")
  })
}

test "the file's name is searched for in its parts, after the listed words" {
  with_server(() => {
    ann = new_source("ann")
    expect_told(
      ann,
      send(ann, gzipped("Saved as upload.bin. {note}")),
      inside: `[{"part":["contents"],"words":["Ann Smith","upload.bin"]}]`,
    )
  })
}

test "a ZIP's picture, encrypted entry and damaged entry are named, and the rest is searched" {
  with_server(() => {
    ann = new_source("ann")
    var bad = deflated("bad.txt", note)
    bad.packed[0] = 0xff
    secret = Zipped { ..deflated("secret.txt", note), flags: 1 }
    expect_told(
      ann,
      send(ann, zip([deflated("photo.jpg", jpeg), secret, bad, deflated("notes.txt", note)])),
      inside: `[{"part":["notes.txt"],"words":["Ann Smith"]}]`,
      unsearched: `[{"part":["photo.jpg"],"reason":"not_text"},`
        + `{"part":["secret.txt"],"reason":"encrypted"},{"part":["bad.txt"],"reason":"unreadable"}]`,
    )
  })
}

fn zip_ending_in_note(count: Int) -> List<u8> {
  zip(
    List.filled_by(count, n => deflated("{n + 1}.txt", if n == count - 1 { note } else { "memo" }))
  )
}

test "opening stops at 1,000 parts" {
  with_server(() => {
    ann = new_source("ann")
    expect_told(
      ann,
      send(ann, zip_ending_in_note(1_000)),
      inside: `[{"part":["1000.txt"],"words":["Ann Smith"]}]`,
    )
    expect_told(
      ann,
      send(ann, zip_ending_in_note(1_001)),
      unsearched: `[{"part":[],"reason":"limit"}]`,
    )
  })
}

test "neither a part's name nor its contents are saved or logged" {
  with_server(() => {
    ann = new_source("ann")
    since = checkpoint()
    reply = send(ann, gzipped(zip([deflated("my-own-plan.txt", note)])))
    expect_told(
      ann,
      reply,
      inside: `[{"part":["contents","my-own-plan.txt"],"words":["Ann Smith"]}]`,
    )
    expect ann.get("/submissions").json_at("submissions") == "[{reply.json_at("submission")}]"
    wait(10m)
    for secret in ["my-own-plan", "Ann Smith", "wrote this"] {
      expect count_writes_containing(secret) == 0 and since.places_reached(secret) == []
    }
  })
}

test "a PDF's streams are searched, and it's still listed as unsearched" {
  with_server(() => {
    ann = new_source("ann")
    pages = ["BT (A memo) Tj ET ", "BT (Ann Smith) Tj ET "]
    expect_told(
      ann,
      send(ann, pdf(pages.map(page => stream("/Filter /FlateDecode", zlib(page.repeat(3)))))),
      inside: `[{"part":["stream-2"],"words":["Ann Smith"]}]`,
      unsearched: `[{"part":[],"reason":"pdf"}]`,
    )
  })
}

test "a Word file's author and text are found, and it goes out unchanged once that's accepted" {
  with_server(() => {
    ann = new_source("ann")
    reply = send(ann, word_file(), ["Ann Smith", "R&D"])
    expect_told(
      ann,
      reply,
      inside: `[{"part":["docProps/core.xml"],"words":["Ann Smith"]},`
        + `{"part":["word/document.xml"],"words":["Ann Smith","R&D"]}]`,
    )
    kill()
    start([])
    expect confirm(ann, path_of(reply)).status() == 409
    expect accept_warnings(ann, path_of(reply)).text_at("status") == "held"

    for name in ["bo", "cy"] { submit(new_source(name), name) }
    pass_days(1)
    expect [1, 2, 3].any(
      n => reporter().get("{batch_paths()[0]}/document-{n}").bytes() == word_file()
    )
    expect_told(ann, send(ann, word_file(), ["Bo Jones"]))
  })
}

test "a mail's encoded header, body and attachment are searched" {
  with_server(() => {
    ann = new_source("ann")
    mail = """
      From: =?UTF-8?B?QW5uIFNtaXRo?= <a@example.org>
      MIME-Version: 1.0
      Content-Type: multipart/mixed; boundary="b"

      --b
      Content-Transfer-Encoding: quoted-printable

      Regards, Ann Smi=
      th
      --b
      Content-Disposition: attachment; filename="memo.docx"
      Content-Transfer-Encoding: base64

      {codec.base64(word_file())}
      --b--
      """
    expect_told(
      ann,
      send(ann, mail.replace("\n", each("\n", "\r\n"))),
      inside: `[{"part":[],"words":["Ann Smith"]},{"part":["part-1"],"words":["Ann Smith"]},`
        + `{"part":["memo.docx","docProps/core.xml"],"words":["Ann Smith"]},`
        + `{"part":["memo.docx","word/document.xml"],"words":["Ann Smith"]}]`,
    )
  })
}

test "more sources than there are turns may unpack large files at the same time" {
  set_time_limit(120s)
  with_server(() => {
    senders = ["ann", "bo", "cy"].map(name => new_source(name))
    contents = pdf([stream("", zlib("{" ".repeat(room.max_unpacked_without_turn)}{note}"))])
    replies = tasks.map(senders, source => send(source, contents))
    expect replies.all(
      reply => reply.json_at("inside") == `[{"part":["stream-1"],"words":["Ann Smith"]}]`
    )
  })
}

fn warning_at(offset: Int, word: Str = "Ann Smith") -> Text {
  "[\{\"word\":\"{word}\",\"offsets\":[{offset}],\"has_more\":false}]"
}

test "a pasted word is found despite what's at its edges, and is refused if that's all it has" {
  with_server(() => {
    ann = new_source("ann")
    for pasted in ["Ann Smith \u{200e}", "\u{200b} Ann Smith"] {
      expect_told(ann, send(ann, "Signed, Ann Smith.", [pasted]), warnings: warning_at(8))
    }

    expect upload(ann, "Signed, Ann Smith.", ["\u{200b}"]).status() == 400
    expect count_submissions(ann) == 2
  })
}

test "a source is told plainly that a word must be UTF-8" {
  with_server(() => {
    ann = new_source("ann")
    form = multipart.encode([:file("file", "upload.bin", "", "memo"), :field("word", "Jos?")])
    reply = ann.with_header("content-type", form.content_type)
      .call_with_bytes("POST", "/submissions", form.body.replace("Jos?", ['J', 'o', 's', 0xe9]))
    expect reply.status() == 400 and count_submissions(ann) == 0
    expect reply.text_at("message") == "word: must be UTF-8"
  })
}

test "a mail is unreadable if no boundary leads to an encoded part, but a signature isn't one" {
  with_server(() => {
    ann = new_source("ann")
    stray = "--b\nContent-Transfer-Encoding: base64\n\nU2lnbmVkLCBBbm4gU21pdGg=\n--b--\n"
    for rest in [
      "MIME-Version: 1.0\n\n{stray}",
      "Content-Type: multipart/mixed; boundary=a\n\n--a\n\nhi\n{stray}--a--\n",
    ] {
      reply = send(ann, "From: a@example.org\n{rest}")
      expect_told(ann, reply, unsearched: `[{"part":[],"reason":"unreadable"}]`)
    }

    expect_told(ann, send(ann, "From: a@example.org\n\nhi\n-- \nBo\n"))
  })
}

test "a name in Latin-1 is found whichever of its accents were listed" {
  with_server(() => {
    ann = new_source("ann")
    for (written, listed) in [
      ("José Garcia", "José García"),
      ("Emile Lefèvre", "Émile Lefèvre"),
      ("José Núñez", "Jose Nunez"),
    ] {
      reply = send(ann, encoded("Signed, {written}", :latin1), [listed])
      expect_told(ann, reply, warnings: warning_at(8, listed))
    }

    expect_told(
      ann,
      send(ann, gzipped(encoded("Signed, José Garcia", :latin1)), ["José García"]),
      inside: `[{"part":["contents"],"words":["José García"]}]`,
    )
    expect_told(ann, send(ann, "année", ["Anna"]))
  })
}

// Checks that each of the listed words is found in a Word file's paragraph.
fn expect_in_paragraph(source: TestClient, xml: Str, listed: [Str]) {
  expect_told(
    source,
    send(source, word_paragraph(xml), listed),
    inside: `[{"part":["word/document.xml"],"words":["` + listed.join(`","`) + `"]}]`,
  )
}

test "a name is found in a quoted reply, in a link, and with any hyphen" {
  with_server(() => {
    ann = new_source("ann")
    for (written, offset) in [
      ("> Ann\r\n> Smith", 2),
      ("> > Ann\n>> Smith", 4),
      ("C:/Users/Ann%20Smith/", 9),
    ] {
      expect_told(ann, send(ann, written), warnings: warning_at(offset))
    }

    expect_told(ann, send(ann, "Ann > Smith"))
    reply = send(ann, "Smith\u{2011}Jones", ["Smith-Jones"])
    expect_told(ann, reply, warnings: warning_at(0, "Smith-Jones"))
    hyphenated = "<w:r><w:t>Smith</w:t><w:noBreakHyphen/><w:t>Jones</w:t></w:r>"
    expect_in_paragraph(ann, hyphenated, ["Smith-Jones", "SmithJones"])
  })
}

fn run(text: Str) -> Text { "<w:r><w:t>{text}</w:t></w:r>" }

fn field_mark(kind: Str) -> Text { "<w:r><w:fldChar w:fldCharType=\"{kind}\"/></w:r>" }

fn field(code: Str, text: Str) -> Text {
  "{field_mark("begin")}<w:r><w:instrText>{code}</w:instrText></w:r>"
    + "{field_mark("separate")}{run(text)}{field_mark("end")}"
}

fn ruby(aid: Str, text: Str) -> Text {
  "<w:ruby><w:rt>{run(aid)}</w:rt><w:rubyBase>{run(text)}</w:rubyBase></w:ruby>"
}

test "a name that Word shows whole is found across fields, deletions and reading aids" {
  with_server(() => {
    ann = new_source("ann")
    merged = field("MERGEFIELD First", "Ann") + run(" ") + field("MERGEFIELD Last", "Smith")
    expect_in_paragraph(ann, merged, ["Ann Smith"])
    deleted = "<w:del><w:r><w:delText>Bo Jones </w:delText></w:r></w:del>"
    expect_in_paragraph(ann, run("Ann ") + deleted + run("Smith"), ["Ann Smith", "Bo Jones"])
    expect_in_paragraph(ann, ruby("たなか", "田中") + ruby("たろう", "太郎"), ["田中太郎"])

    others = run("Ann") + run("e Lee and Bo") + run(" ") + run("Smith")
    expect_told(ann, send(ann, word_paragraph(others)))
  })
}

test "a mail's body is searched in the charset that it states, and as HTML if it says so" {
  with_server(() => {
    ann = new_source("ann")
    start = "From: a@example.org\nContent-Type: text/"
    russian =
      "{start}plain; charset=koi8-r\nContent-Transfer-Encoding: base64\n\n4c7OwSDzzcnSzs/XwQ==\n"
    polish = "plain; charset=iso-8859-2\nContent-Transfer-Encoding: quoted-printable\n\n=A3ukasz\n"
    for (mail, word) in [
      (copy russian, "Анна Смирнова"),
      (start + polish, "Łukasz"),
      (start + "html\n\nHi,<br>Ann&nbsp;<b>Smith</b>\n", "Ann Smith"),
    ] {
      inside = `[{"part":["part-1"],"words":["` + word + `"]}]`
      expect_told(ann, send(ann, mail, [word]), inside: inside)
    }

    expect_told(ann, send(ann, russian))
    expect_told(
      ann,
      send(ann, russian.replace("koi8-r", "x-nonesuch")),
      unsearched: `[{"part":["part-1"],"reason":"unreadable"}]`,
    )
  })
}
