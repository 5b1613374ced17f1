// The steps that tests take on the real server, with a simulated network, disk and clock.
import multipart
import time
import server/scenarios { Reply, TestClient, anonymous, as_user, move_clock, wait }
import ./main
import ./small_box

const reporter_token = "rita-0123456789abcdef0123"

pub const reporter_setting = "REPORTER_TOKENS=rita:{reporter_token}"

// A scene begins at 09:00 on 2027-03-01, and there's a round each midnight.
pub fn with_server(scene: fn()) {
  scenarios.run(main.main, settings: [reporter_setting, "MIN_SOURCES=3", "LONG_WAIT=3d"], scene)
}

pub fn with_small_box(scene: fn()) {
  scenarios.run(small_box.main, settings: [reporter_setting], scene)
}

pub fn pass_days(count: Int) {
  for _ in 0..count {
    move_clock(24h)
    wait(5s)
  }
}

pub fn pass_midnight() {
  move_clock(Clock.now().round_up(24h) - Clock.now())
  wait(5s)
}

// Ends just after the round with which `date` begins.
pub fn pass_midnights_to(date: Str) {
  while "{time.date(Clock.now())}" < date { pass_midnight() }
}

pub fn with_token(name: Str, token: Str) -> TestClient {
  as_user(name).with_header("authorization", "Bearer {token}")
}

pub fn new_token() -> Text { anonymous().post("/tokens", "").text_at("token") }

pub fn new_source(name: Str) -> TestClient { with_token(name, new_token()) }

pub fn choose(source: TestClient, allows_small_batch: Bool) {
  expect source.put("/source", "\{\"allows_small_batch\":{allows_small_batch}}").status() == 200
}

pub fn post_form(source: TestClient, parts: [multipart.Part]) -> Reply {
  form = multipart.encode(parts) catch _ { panic("the test made a bad form") }
  source.with_header("content-type", form.content_type)
    .call_with_bytes("POST", "/submissions", form.body)
}

pub const file_name = "from-the-desk-of-ann.txt"

pub fn upload(
  source: TestClient,
  contents: [u8],
  listed: [Str] = [],
  name: Str = file_name,
  content_type: Str = "text/plain",
) -> Reply {
  var parts: List<multipart.Part> = [:file("file", name, content_type, contents)]
  for word in listed { parts.push(:field("word", word)) }
  post_form(source, parts)
}

// Returns the path of the submission that an upload made.
pub fn path_of(receipt: Reply) -> Text { "/submissions/{receipt.text_at("submission.id")}" }

// Uploads a file, and returns the submission's path.
pub fn draft(source: TestClient, contents: Str) -> Text { path_of(upload(source, contents)) }

pub fn confirm(source: TestClient, path: Str) -> Reply { source.post("{path}/confirm", `{}`) }

pub fn accept_warnings(source: TestClient, path: Str) -> Reply {
  source.post("{path}/confirm", `{"accepts_warnings":true}`)
}

pub fn count_submissions(source: TestClient) -> Int {
  source.get("/submissions").int_at("submissions.size")
}

// Returns the minimum and the long wait that a source is shown for each held submission.
pub fn terms_shown(source: TestClient) -> List<(Int, Duration)> {
  listed = source.get("/submissions")
  paths = List.filled_by(listed.int_at("submissions.size"), at => "submissions.{at}")
  paths.filter(path => listed.text_at("{path}.status") == "held").map(path => {
    (listed.int_at("{path}.min_sources"), 1s * listed.int_at("{path}.long_wait_seconds"))
  })
}

pub fn submit(source: TestClient, contents: Str) {
  expect confirm(source, draft(source, contents)).status() == 200
}

pub fn without_date(reply: Reply) -> Text {
  "{reply.status()} {reply.header_text} {reply.body}".replace(reply.header("date"), "?")
}

pub fn reporter() -> TestClient { with_token("rita", reporter_token) }

// Returns each batch's path, with the newest first.
pub fn batch_paths() -> List<Text> {
  listed = reporter().get("/batches")
  List.filled_by(
    listed.int_at("batches.size"),
    at => "/batches/{listed.text_at("batches.{at}.id")}",
  )
}

pub fn documents_in(batch_path: Str) -> List<Text> {
  batch = reporter().get(batch_path)
  List.filled_by(batch.int_at("documents.size"), at => {
    copy reporter().get("{batch_path}/{batch.text_at("documents.{at}.name")}").body
  })
}

// Returns the bytes of each document in the newest batch, with what its `save_as` adds to its name.
// It checks that the download offers that `save_as`.
pub fn extensions() -> Map<List<u8>, Text> {
  path = batch_paths()[0]
  batch = reporter().get(path)
  Map.of_pairs(List.filled_by(batch.int_at("documents.size"), at => {
    (name, save_as) =
      (batch.text_at("documents.{at}.name"), batch.text_at("documents.{at}.save_as"))
    expect name == "document-{at + 1}" and save_as.starts_with(name)

    download = reporter().get("{path}/{name}")
    expect download.header("content-type") == "application/octet-stream"
    expect download.header("content-disposition")
      == "attachment; filename=\"{save_as}\"; filename*=UTF-8''{save_as}"
    (download.bytes(), copy save_as[name.size..])
  }))
}

// Returns each batch's documents in sorted order, with the newest batch first.
pub fn released() -> List<List<Text>> { batch_paths().map(path => documents_in(path).sorted()) }
