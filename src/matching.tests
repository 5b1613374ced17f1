// Which ways of listing and of writing a name the real server takes for the same.
import multipart
import server/scenarios { TestClient }
import ./replies { expect_told, send, warning_at }
import ./samples { encoded, gzipped, word_paragraph }
import ./scenes { count_submissions, new_source, upload, with_server }

with scenarios

test "names are matched as people write them" {
  with_server(() => {
    ann = new_source("ann")
    expect_told(
      ann,
      send(ann, "Dear Ann\r\n  Smith, O’Brien", ["Ann Smith", "O'Brien"]),
      warnings: `[{"word":"Ann Smith","offsets":[5],"has_more":false},`
        + `{"word":"O'Brien","offsets":[19],"has_more":false}]`,
    )
    expect_told(ann, send(ann, "AnnSmith"))
    expect_told(
      ann,
      send(ann, [0x8a, 'i', 'm', 'o', 'n'], ["Šimon"]),
      warnings: `[{"word":"Šimon","offsets":[0],"has_more":false}]`,
    )
  })
}

test "a pasted word is found despite what's at its edges, and is refused if that's all it has" {
  with_server(() => {
    ann = new_source("ann")
    for pasted in ["Ann Smith \u{200e}", "\u{200b} Ann Smith"] {
      expect_told(ann, send(ann, "Signed, Ann Smith.", [pasted]), warnings: warning_at(8))
    }

    expect upload(ann, "Signed, Ann Smith.", ["\u{200b}"]).status() == 400
    expect count_submissions(ann) == 2
  })
}

test "a source is told plainly that a word must be UTF-8" {
  with_server(() => {
    ann = new_source("ann")
    form = multipart.encode([:file("file", "upload.bin", "", "memo"), :field("word", "Jos?")])
    reply = ann.with_header("content-type", form.content_type)
      .call_with_bytes("POST", "/submissions", form.body.replace("Jos?", ['J', 'o', 's', 0xe9]))
    expect reply.status() == 400 and count_submissions(ann) == 0
    expect reply.text_at("message") == "word: must be UTF-8"
  })
}

test "a name in Latin-1 is found whichever of its accents were listed" {
  with_server(() => {
    ann = new_source("ann")
    for (written, listed) in [
      ("José Garcia", "José García"),
      ("Emile Lefèvre", "Émile Lefèvre"),
      ("José Núñez", "Jose Nunez"),
    ] {
      reply = send(ann, encoded("Signed, {written}", :latin1), [listed])
      expect_told(ann, reply, warnings: warning_at(8, listed))
    }

    expect_told(
      ann,
      send(ann, gzipped(encoded("Signed, José Garcia", :latin1)), ["José García"]),
      inside: `[{"part":["contents"],"words":["José García"]}]`,
    )
    expect_told(ann, send(ann, "année", ["Anna"]))
  })
}

// Checks that each of the listed words is found in a Word file's paragraph.
fn expect_in_paragraph(source: TestClient, xml: Str, listed: [Str]) {
  expect_told(
    source,
    send(source, word_paragraph(xml), listed),
    inside: `[{"part":["word/document.xml"],"words":["` + listed.join(`","`) + `"]}]`,
  )
}

test "a name is found in a quoted reply, in a link, and with any hyphen" {
  with_server(() => {
    ann = new_source("ann")
    for (written, offset) in [
      ("> Ann\r\n> Smith", 2),
      ("> > Ann\n>> Smith", 4),
      ("C:/Users/Ann%20Smith/", 9),
    ] {
      expect_told(ann, send(ann, written), warnings: warning_at(offset))
    }

    expect_told(ann, send(ann, "Ann > Smith"))
    reply = send(ann, "Smith\u{2011}Jones", ["Smith-Jones"])
    expect_told(ann, reply, warnings: warning_at(0, "Smith-Jones"))
    hyphenated = "<w:r><w:t>Smith</w:t><w:noBreakHyphen/><w:t>Jones</w:t></w:r>"
    expect_in_paragraph(ann, hyphenated, ["Smith-Jones", "SmithJones"])
  })
}

test "a hyphen doesn't match a space or a longer dash, nor a space a plus or another quote mark" {
  with_server(() => {
    ann = new_source("ann")
    for gap in [" ", "\u{2014}", "\u{2212}"] {
      expect_told(ann, send(ann, "Smith{gap}Jones", ["Smith-Jones"]))
    }

    for written in ["Ann+Smith", "Bo> Ann\nBo> Smith"] { expect_told(ann, send(ann, written)) }
  })
}

fn run(text: Str) -> Text { "<w:r><w:t>{text}</w:t></w:r>" }

fn field_mark(kind: Str) -> Text { "<w:r><w:fldChar w:fldCharType=\"{kind}\"/></w:r>" }

fn field(code: Str, text: Str) -> Text {
  "{field_mark("begin")}<w:r><w:instrText>{code}</w:instrText></w:r>"
    + "{field_mark("separate")}{run(text)}{field_mark("end")}"
}

fn ruby(aid: Str, text: Str) -> Text {
  "<w:ruby><w:rt>{run(aid)}</w:rt><w:rubyBase>{run(text)}</w:rubyBase></w:ruby>"
}

test "a name that Word shows whole is found across fields, deletions and reading aids" {
  with_server(() => {
    ann = new_source("ann")
    merged = field("MERGEFIELD First", "Ann") + run(" ") + field("MERGEFIELD Last", "Smith")
    expect_in_paragraph(ann, merged, ["Ann Smith"])
    deleted = "<w:del><w:r><w:delText>Bo Jones </w:delText></w:r></w:del>"
    expect_in_paragraph(ann, run("Ann ") + deleted + run("Smith"), ["Ann Smith", "Bo Jones"])
    expect_in_paragraph(ann, ruby("たなか", "田中") + ruby("たろう", "太郎"), ["田中太郎"])

    others = run("Ann") + run("e Lee and Bo") + run(" ") + run("Smith")
    expect_told(ann, send(ann, word_paragraph(others)))
  })
}
