// The steps with which a test sends the real server a file, and checks what its source is told.
import server/scenarios { Reply, TestClient }
import ./scenes { confirm, path_of, upload }

pub fn send(source: TestClient, contents: [u8], listed: [Str] = ["Ann Smith"]) -> Reply {
  reply = upload(source, contents, listed, name: "upload.bin", content_type: "")
  expect reply.status() == 201
  reply
}

// Checks the reply's lists, and that the draft needs `accepts_warnings` just if one has an entry.
pub fn expect_told(
  source: TestClient,
  reply: Reply,
  warnings: Str = "[]",
  inside: Str = "[]",
  unsearched: Str = "[]",
) {
  expect reply.json_at("warnings") == warnings
  expect reply.json_at("inside") == inside
  expect reply.json_at("unsearched") == unsearched

  has_warnings = [warnings, inside, unsearched].any(list => list != "[]")
  expect reply.json_at("submission.has_warnings") == "{has_warnings}"
  expect confirm(source, path_of(reply)).status() == if has_warnings { 409 } else { 200 }
}

pub fn warning_at(offset: Int, word: Str = "Ann Smith") -> Text {
  "[\{\"word\":\"{word}\",\"offsets\":[{offset}],\"has_more\":false}]"
}
