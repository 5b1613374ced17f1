// These tests open the two older forms of data that state.stet describes. The program of the time
// wrote each on 2027-01-09.
import server/scenarios { TestClient, move_clock, power_loss, remove_file, start, wait, write_file }
import ./main
import ./scenes {
  documents_in, pass_days, batch_paths, choose, confirm, submit, reporter, extensions,
  count_submissions, draft, new_source, pass_midnight, pass_midnights_to, released,
  reporter_setting, terms_shown, with_token,
}
import ./small_box

with scenarios

// This was written under the default settings. Ann and Bo each have a held submission, Cy has a
// draft, and Di has only a token.
const without_terms = embed "../test/old_data_without_terms/"

fn ann() -> TestClient { with_token("ann", "580b8868582b238b0185fb6606bed9d1") }
fn bo() -> TestClient { with_token("bo", "0162bca6240263ebe831c6ea1a3da341") }
fn cy() -> TestClient { with_token("cy", "dd92a021f9f3dd851e29319f15acb8f6") }
fn di() -> TestClient { with_token("di", "18867ed7642c983de5ea54aa9d3f1604") }

// The scene begins on 2027-03-10, when the data is 60 days old, and has to start the server.
fn with_data(data: [(Str, [u8])], scene: fn()) { run_on(main.main, data, scene) }

fn run_on(server: concurrent fn() -> u8, data: [(Str, [u8])], scene: fn()) {
  paths = data.map(((name, _)) => "data/{name}")
  scenarios.run(
    server,
    autostart: false,
    settings: [reporter_setting],
    files: List.filled_by(paths.size, at => (paths[at][..], data[at].1[..])),
    () => {
      move_clock(24h * 9)
      scene()
    },
  )
}

test "what's held in data without terms keeps the minimum with which it was first opened" {
  with_data(without_terms, () => {
    start([])
    start(["MIN_SOURCES=2"])
    pass_midnight()
    expect released() == []
    for source in [ann(), bo()] { expect terms_shown(source) == [(5, 720h)] }
    expect count_submissions(cy()) == 1
  })
}

test "a wait in data without terms still counts from the round after the confirmation" {
  with_data(without_terms, () => {
    start(["LONG_WAIT=62d"])
    choose(ann(), true)
    start(["LONG_WAIT=1h", "RELEASE_EVERY=1h"])
    pass_midnights_to("2027-03-12")
    move_clock(23h)
    wait(5s)
    expect released() == []
    pass_midnight()
    expect released() == [["a"]]
  })
}

test "drafts and tokens in data without terms count from its first opening, and newer ones from their own round" {
  with_data(without_terms, () => {
    start([])
    start(["RELEASE_EVERY=1h", "KEEP_UNUSED=1h"])
    ed = new_source("ed")
    _ = draft(ed, "newer")
    wait(3h)
    expect ed.get("/source").status() == 401

    start(["RELEASE_EVERY=24h", "KEEP_UNUSED=30d"])
    pass_midnights_to("2027-04-09")
    expect count_submissions(cy()) == 1 and di().get("/source").status() == 200
    pass_midnight()
    for source in [cy(), di()] { expect source.get("/source").status() == 401 }
    for source in [ann(), bo()] { expect count_submissions(source) == 1 }
  })
}

// This has released a PDF and a text. Under a minimum of 4, it holds a PDF and four bytes of no
// kind, and Flo has a mail as a draft.
const without_kinds = embed "../test/old_data_without_kinds/"

const old_batch = "/batches/4a4a1f70fac0466f5422332d1e473b58"

test "a batch that was already out has no extensions, and keeps its bytes, addresses and etags" {
  with_data(without_kinds, () => {
    for _ in 0..3 {
      start([])
      expect reporter().get(old_batch).json_at("documents")
        == `[{"name":"document-1","save_as":"document-1","size":17},`
          + `{"name":"document-2","save_as":"document-2","size":14}]`
      expect extensions().values() == ["", ""]
      expect documents_in(old_batch) == ["%PDF-1.4 released", "released notes"]
      expect reporter().get("{old_batch}/document-1").header("etag") == `"a510b0559e1dc47a25480202"`
      pass_days(2)  // By then the store has rewritten itself.
    }
  })
}

// Confirms Flo's draft, and has it released with what was held and with a new upload.
fn release_old_and_new() {
  flo = with_token("flo", "b4a165f10b8217feb7165c177ca3f3f2")
  path = "/submissions/8d7aa47d8df90218ddc2c7f78751c0eb/confirm"
  expect flo.post(path, `{}`).status() == 200
  submit(new_source("gus"), "newer")
  pass_midnight()
}

const old_and_new: Map<List<u8>, Text> = Map.of_pairs([
  (concat(["%PDF-1.4 held"]), ".pdf"),
  ([0, 1, 2, 3], ""),
  (concat(["From: a@example.org\n\nA draft"]), ".eml"),
  (concat(["newer"]), ".txt"),
])

const keeps_old_drafts: List<Text> = ["MIN_SOURCES=4", "KEEP_UNUSED=90d"]

test "no extension shows which documents in a batch came before the upgrade" {
  with_data(without_kinds, () => {
    start(keeps_old_drafts)
    release_old_and_new()
    expect extensions() == old_and_new
  })
}

test "whatever fails during the upgrade, each unreleased file in data without kinds gets its extension" {
  set_time_limit(120s)
  with_data(without_kinds, () => {
    simulate(() => start(keeps_old_drafts))
    power_loss()
    start(keeps_old_drafts)
    release_old_and_new()
    expect extensions() == old_and_new
  })
}

test "a lost or damaged file in data without kinds stops neither the start nor the round" {
  held_pdf = "data/blobs/8605e0901826b4b53d1c824053f42870"
  with_data(without_kinds, () => {
    match each("lost", "cut", "changed") {
      "lost" => remove_file(held_pdf)
      "cut" => write_file(held_pdf, "%PDF-")
      else => write_file(held_pdf, "%PDF-".pad_end(33))
    }

    start(keeps_old_drafts)
    release_old_and_new()
    listing = reporter().get(batch_paths()[0])
    expect listing.int_at("documents.size") == 4
    expect listing.contains(".eml") and not listing.contains(".pdf")
  })
}

// The small box saves two kinds in a change, and this data has three submissions.
test "every submission in data without terms gets its kind, however many changes that takes" {
  run_on(small_box.main, without_terms, () => {
    start([])
    path = "/submissions/{cy().get("/submissions").text_at("submissions.0.id")}"
    expect confirm(cy(), path).status() == 200
    pass_midnight()
    expect extensions().values() == [".txt", ".txt", ".txt"]
  })
}
