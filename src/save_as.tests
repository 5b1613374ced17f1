// The names under which the real server has reporters save documents.
import server/scenarios { count_writes_containing, kill, start }
import ./replies { expect_told, send }
import ./samples { docx, jpeg, pdf, png, stream, zip_of }
import ./scenes {
  batch_paths, extensions, new_source, pass_days, accept_warnings, path_of, upload, reporter,
  with_server,
}

with scenarios

const budget = pdf([stream("", jpeg)])
const least_pdf = "%PDF-1.4\n1 0 obj\n<< >>\nendobj\n%%EOF\n"
const notes = copy "The vote is on Monday.".bytes

// `extension` is what the document's `save_as` should add to its name.
data Sent { name: Text, contents: List<u8>, extension: Text }

// Sends each file under a token of its own, and has a round release them.
fn expect_released(files: [Sent]) {
  start(["MIN_SOURCES=2"])
  for at, file in files {
    source = new_source("s{at}")
    receipt = upload(source, file.contents, name: file.name, content_type: "image/gif")
    expect accept_warnings(source, path_of(receipt)).status() == 200
  }

  pass_days(1)
  expect extensions() == Map.of(files, file => (copy file.contents, copy file.extension))
}

const budget_pdf = Sent { name: "budget.pdf", contents: budget, extension: ".pdf" }
const notes_txt = Sent { name: "notes.txt", contents: notes, extension: ".txt" }

test "a PDF and a text are saved with their extensions" {
  with_server(() => expect_released([budget_pdf, notes_txt]))
}

test "Word and Excel files are told from other ZIP files" {
  pay = zip_of(["[Content_Types].xml", "xl/workbook.xml"])
  with_server(() => expect_released([
    Sent { name: "memo.docx", contents: docx(), extension: ".docx" },
    Sent { name: "pay.xlsx", contents: pay, extension: ".xlsx" },
    Sent { name: "files.zip", contents: zip_of(["a.txt"]), extension: ".zip" },
  ]))
}

test "pictures and mail have one extension each, in lower case" {
  with_server(() => expect_released([
    Sent { name: "SCAN.JPEG", contents: jpeg, extension: ".jpg" },
    Sent { name: "screen.png", contents: png, extension: ".png" },
    Sent {
      name: "thread.eml",
      contents: concat(["From: a@example.org\n\nmemo"]),
      extension: ".eml",
    },
  ]))
}

test "a document of no known kind is saved as its name" {
  dump = Sent { name: "dump", contents: [0, 1, 2, 3], extension: "" }
  with_server(() => expect_released([dump, budget_pdf]))
}

test "a listing outlasts a restart, and a save_as isn't an address" {
  with_server(() => {
    expect_released([budget_pdf, notes_txt])
    path = batch_paths()[0]
    listing = reporter().get(path)
    kill()
    start([])
    expect reporter().get(path).body == listing.body
    for at in 0..2 {
      expect reporter().get("{path}/{listing.text_at("documents.{at}.save_as")}").status() == 404
    }
  })
}

test "no part of a file's name picks its extension, or is saved" {
  with_server(() => {
    expect_released([
      Sent { ..budget_pdf, name: "budget.txt" },
      Sent { ..notes_txt, name: "notes.annabel" },
      Sent { name: "files.docx", contents: zip_of(["a.txt"]), extension: ".zip" },
      Sent { name: "dump.pdf", contents: [0, 1, 2, 3], extension: "" },
      Sent { name: "scan", contents: jpeg, extension: ".jpg" },
    ])

    expect count_writes_containing("annabel") == 0
  })
}

test "text that only mentions a PDF's header is saved as text, though it's searched as a PDF" {
  report = "Report on budget.pdf\n PDF Header: %PDF-1.7\n obj 26\n endobj 26\n"
  files = [
    Sent { name: "a", contents: concat([report]), extension: ".txt" },
    Sent { name: "b", contents: concat([least_pdf]), extension: ".pdf" },
    Sent { name: "c", contents: concat(["Printed by a spooler\n", least_pdf]), extension: ".pdf" },
  ]

  for file in files { expect samples.told(file.contents) == [": pdf"] }
  with_server(() => expect_released(files))
}

test "a PDF's header has to be within the first 1,024 bytes" {
  within = Sent {
    name: "a",
    contents: concat([".".repeat(1_018), "\n", least_pdf]),
    extension: ".pdf",
  }

  beyond = Sent { name: "b", contents: concat([".", within.contents]), extension: ".txt" }
  with_server(() => {
    ann = new_source("ann")
    expect_told(ann, send(ann, within.contents), unsearched: `[{"part":[],"reason":"pdf"}]`)
    reply = send(ann, beyond.contents)
    expect_told(ann, reply)
    expect ann.delete(path_of(reply)).status() == 204  // That check confirmed it.
    expect_released([within, beyond])
  })
}

test "an empty file is released as an empty text" {
  with_server(() => {
    expect_released([Sent { name: "empty", contents: [], extension: ".txt" }, budget_pdf])
    listing = reporter().get(batch_paths()[0])
    expect [0, 1].map(at => listing.int_at("documents.{at}.size")).sorted() == [0, budget.size]
  })
}
