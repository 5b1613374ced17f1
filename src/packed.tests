// What the real server tells a source about a file's parts.
import multipart
import server/scenarios { Reply, TestClient }
import ./samples { gzipped, jpeg, note }
import ./scenes { confirm, new_source, post_form, with_server }

with scenarios

fn send(source: TestClient, contents: [u8], listed: [Str] = ["Ann Smith"]) -> Reply {
  var parts: List<multipart.Part> = [:file("file", "upload.bin", "", contents)]
  for word in listed { parts.push(:field("word", word)) }
  reply = post_form(source, parts)
  expect reply.status() == 201
  reply
}

fn path_of(reply: Reply) -> Text { "/submissions/{reply.text_at("submission.id")}" }

// Checks the reply's lists, and that the draft needs `accepts_warnings` just if one has an entry.
fn expect_told(
  source: TestClient,
  reply: Reply,
  warnings: Str = "[]",
  inside: Str = "[]",
  unsearched: Str = "[]",
) {
  expect reply.json_at("warnings") == warnings
  expect reply.json_at("inside") == inside
  expect reply.json_at("unsearched") == unsearched

  has_warnings = [warnings, inside, unsearched].any(list => list != "[]")
  expect reply.json_at("submission.has_warnings") == "{has_warnings}"
  expect confirm(source, path_of(reply)).status() == if has_warnings { 409 } else { 200 }
}

test "a picture counts as a warning even if no words were listed, and an empty file doesn't" {
  with_server(() => {
    ann = new_source("ann")
    expect_told(ann, send(ann, jpeg, []), unsearched: `[{"part":[],"reason":"not_text"}]`)
    expect_told(ann, send(ann, ""))
  })
}

test "names are matched as people write them" {
  with_server(() => {
    ann = new_source("ann")
    expect_told(
      ann,
      send(ann, "Dear Ann\r\n  Smith, O’Brien", ["Ann Smith", "O'Brien"]),
      warnings: `[{"word":"Ann Smith","offsets":[5],"has_more":false},`
        + `{"word":"O'Brien","offsets":[19],"has_more":false}]`,
    )
    expect_told(ann, send(ann, "AnnSmith"))
    expect_told(
      ann,
      send(ann, [0x8a, 'i', 'm', 'o', 'n'], ["Šimon"]),
      warnings: `[{"word":"Šimon","offsets":[0],"has_more":false}]`,
    )
  })
}

test "opening stops at four levels" {
  with_server(() => {
    ann = new_source("ann")
    part = `"part":["contents","contents","contents","contents"]`
    expect_told(ann, send(ann, gzipped(note, 4)), inside: "[\{{part},\"words\":[\"Ann Smith\"]}]")
    expect_told(ann, send(ann, gzipped(note, 5)), unsearched: "[\{{part},\"reason\":\"limit\"}]")
  })
}

test "the file's name is searched for in its parts, after the listed words" {
  with_server(() => {
    ann = new_source("ann")
    expect_told(
      ann,
      send(ann, gzipped("Saved as upload.bin. {note}")),
      inside: `[{"part":["contents"],"words":["Ann Smith","upload.bin"]}]`,
    )
  })
}
