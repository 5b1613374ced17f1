// These tests run the real server on a simulated network, disk and clock.
import multipart
import tasks
import server/access_test { Customer }
import server/request_search
import server/scenarios {
  Reply, TestClient, anonymous, as_user, becomes_true, checkpoint, count_files_containing,
  count_writes_containing, kill, move_clock, power_loss, set_disk_fault, start, stored_rows, wait,
}
import ./scenes {
  batch_paths, choose, confirm, count_submissions, documents_in, draft, file_name, new_source,
  new_token, pass_days, post_form, released, reporter, reporter_setting, with_small_box,
  accept_warnings, path_of, submit, terms_shown, upload, with_server, with_token,
}

with scenarios

test "a source allows no small batch until they say so, and the choice outlasts a crash" {
  with_server(() => {
    (ann, bo) = (new_source("ann"), new_source("bo"))
    choose(ann, true)
    expect bo.put("/source", "\{}").status() == 400
    kill()
    start([])
    expect ann.get("/source").json_at("allows_small_batch") == "true"
    expect bo.get("/source").json_at("allows_small_batch") == "false"
  })
}

test "a token that was never issued is refused" {
  with_server(() => {
    expect anonymous().get("/source").status() == 401
    expect with_token("eve", "0123456789abcdef0123456789abcdef").get("/source").status() == 401
  })
}

test "a token is never saved, and a source's requests are never logged" {
  with_server(() => {
    wait(1m)
    since = checkpoint()
    token = new_token()
    choose(with_token("ann", token), true)
    expect with_token("ann", token).put("/source", "?").status() == 400
    expect with_token("ann", "{token}x").get("/source").status() == 401
    wait(10m)
    expect count_writes_containing(token) == 0
    expect since.log_lines() == []
  })
}

test "an upload is answered with the places of the source's words, and of the file's name" {
  with_server(() => {
    reply = upload(new_source("ann"), "By ANN. Saved as {file_name}", [" Ann ", "Bo\n", "Ann"])
    expect reply.status() == 201
    expect reply.json_at("submission.has_warnings") == "true"
    expect reply.int_at("warnings.size") == 2
    expect reply.json_at("warnings.0") == `{"word":"Ann","offsets":[3,34],"has_more":false}`
    expect reply.text_at("warnings.1.word") == file_name
    expect reply.json_at("warnings.1.offsets") == "[17]"
  })
}

test "a form that can't be searched as its source meant is refused" {
  with_server(() => {
    ann = new_source("ann")
    file = multipart.Part.file("file", file_name, "text/plain", "memo")
    expect post_form(ann, [file, :field("words", "Ann")]).status() == 400
    expect post_form(ann, [file, :file("word", "words.txt", "text/plain", "Ann")]).status() == 400
    expect post_form(ann, [:field("word", "Ann")]).status() == 400
    expect upload(ann, "memo", [" "]).status() == 400
    for line_break in ["\n", "\r\n", "\r", "\u{b}", "\u{c}", "\u{85}", "\u{2028}", "\u{2029}"] {
      expect upload(ann, "memo", ["Ann{line_break}Smith"]).status() == 400
    }

    expect upload(ann, "memo", ["a".repeat(201)]).status() == 400
    expect upload(ann, "memo", List.filled(51, "Ann")).status() == 400
    expect count_submissions(ann) == 0
    expect upload(ann, "memo", List.filled(50, "a".repeat(200))).status() == 201
  })
}

test "the words and the file's name are neither saved nor logged" {
  with_server(() => {
    since = checkpoint()
    ann = new_source("ann").with_header("idempotency-key", "first-try")
    expect upload(ann, "signed, ANNABEL", ["Annabel"]).contains("Annabel")
    expect upload(ann, "signed, ANNABEL", ["Annabel", ""]).status() == 400
    expect count_writes_containing("signed, ANNABEL") > 0
    for secret in ["Annabel", file_name] {
      expect count_writes_containing(secret) == 0
      expect since.places_reached(secret) == []
    }
  })
}

test "an upload that's repeated makes a second draft, even with the same idempotency key" {
  with_server(() => {
    ann = new_source("ann").with_header("idempotency-key", "first-try")
    (first, second) = (upload(ann, "memo", ["Ann Smith"]), upload(ann, "memo", ["Ann Smith"]))
    expect first.status() == 201 and second.status() == 201 and path_of(first) != path_of(second)
    listed = ann.get("/submissions")
    expect listed.int_at("submissions.size") == 2
    for at in 0..2 { expect listed.text_at("submissions.{at}.status") == "draft" }
  })
}

test "only its source can see or withdraw a submission, and withdrawing it deletes the file" {
  with_server(() => {
    (ann, bo) = (new_source("ann"), new_source("bo"))
    path = draft(ann, "the memo")
    expect count_submissions(bo) == 0 and bo.delete(path).status() == 404
    expect count_submissions(ann) == 1 and count_files_containing("the memo") == 1
    expect ann.delete(path).status() == 204
    expect count_submissions(ann) == 0 and ann.delete(path).status() == 404
    expect becomes_true(1m, () => count_files_containing("the memo") == 0)
  })
}

test "a token may have 100 unreleased submissions" {
  with_server(() => {
    ann = new_source("ann")
    paths = List.filled_by(100, n => draft(ann, "memo {n}"))
    expect upload(ann, "one more").text_at("error") == "over_quota"
    expect ann.delete(paths[0]).status() == 204
    expect upload(ann, "one more").status() == 201
  })
}

test "only its source can confirm a draft, and doing so again changes nothing" {
  with_server(() => {
    (ann, bo) = (new_source("ann"), new_source("bo"))
    path = draft(ann, "the memo")
    expect confirm(bo, path).status() == 404
    expect ann.get("/submissions").text_at("submissions.0.status") == "draft"
    expect confirm(ann, path).text_at("status") == "held"
    wait(1m)
    expect confirm(ann, path).text_at("status") == "held"
    expect ann.get("/submissions").text_at("submissions.0.status") == "held"
  })
}

test "a file that has warnings is confirmed only if its source accepts them" {
  with_server(() => {
    ann = new_source("ann")
    path = path_of(upload(ann, "signed, Ann", ["Ann"]))
    expect confirm(ann, path).text_at("error") == "has_warnings"
    expect accept_warnings(ann, path).text_at("status") == "held"
  })
}

test "a batch goes out in the first round that has enough sources, and no sooner" {
  with_server(() => {
    (ann, bo, cy) = (new_source("ann"), new_source("bo"), new_source("cy"))
    for contents in ["a1", "a2", "a3"] { submit(ann, contents) }
    submit(bo, "b")
    path = draft(cy, "c")
    _ = draft(bo, "never confirmed")
    pass_days(1)
    expect released() == []

    _ = confirm(cy, path)
    wait(14h)
    expect released() == []
    wait(1h)
    expect released() == [["a1", "a2", "a3", "b", "c"]]
    expect count_submissions(ann) == 0 and count_submissions(bo) == 1
    expect cy.delete(path).status() == 404
  })
}

test "sources who send the same file keep their own copies when one of them withdraws" {
  with_server(() => {
    start(["MIN_SOURCES=2"])
    ann = new_source("ann")
    path = draft(ann, "the same memo")
    expect confirm(ann, path).status() == 200
    for name in ["bo", "cy"] { submit(new_source(name), "the same memo") }
    expect ann.delete(path).status() == 204
    pass_days(1)
    expect released() == [["the same memo", "the same memo"]]
  })
}

test "a long wait releases only the sources who still allow a small batch" {
  with_server(() => {
    (ann, bo) = (new_source("ann"), new_source("bo"))
    for source in [ann, bo] {
      choose(source, true)
      submit(source, source.name)
    }

    pass_days(3)
    choose(bo, false)
    submit(ann, "newer")
    expect released() == []
    pass_days(1)
    expect released() == [["ann"]]
    pass_days(9)
    expect released() == [["newer"], ["ann"]]
  })
}

test "a reporter gets a date, neutral names and the bytes, and nothing else" {
  with_server(() => {
    for name in ["ann", "bo", "cy"] { submit(new_source(name), "memo") }
    pass_days(1)
    id = reporter().get("/batches").text_at("batches.0.id")
    expect reporter().get("/batches").body.replace(id, "ID")
      == `{"batches":[{"id":"ID","released_on":"2027-03-02","document_count":3}]}`
    expect reporter().get("/batches/{id}").body.replace(id, "ID")
      == `{"id":"ID","released_on":"2027-03-02","documents":[`
        + `{"name":"document-1","save_as":"document-1.txt","size":4},`
        + `{"name":"document-2","save_as":"document-2.txt","size":4},`
        + `{"name":"document-3","save_as":"document-3.txt","size":4}]}`

    download = reporter().get("/batches/{id}/document-3")
    expect download.header("content-type") == "application/octet-stream"
    expect download.header("content-disposition").contains(`filename="document-3.txt"`)
    for name in ["document-0", "document-4", "document-01", "document--9223372036854775808", "1"] {
      expect reporter().get("/batches/{id}/{name}").status() == 404
    }

    expect reporter().get("/batches/unknown").status() == 404
    expect reporter().get("/batches/unknown/document-1").status() == 404
  })
}

test "only reporters read batches, and a reporter's token isn't a source's" {
  with_server(() => {
    for name in ["ann", "bo", "cy"] { submit(new_source(name), "memo") }
    pass_days(1)
    for path in ["/batches", batch_paths()[0], "{batch_paths()[0]}/document-1"] {
      expect anonymous().get(path).status() == 401
      expect new_source("eve").get(path).status() == 401
    }

    expect reporter().get("/submissions").status() == 401
    expect upload(reporter(), "padding").status() == 401
  })
}

test "neither a batch's order nor its id follows the order of arrival" {
  with_server(() => {
    senders = ["ann", "bo", "cy"].map(name => new_source(name))
    sent = List.filled_by(12, n => "memo {n.zero_pad(2)}")
    var batch_ids = List<Text>()
    for _ in 0..12 {
      for n, contents in sent { submit(senders[n / 4], contents) }
      pass_days(1)
      batch_ids.push(batch_paths()[0])
    }

    orders = batch_ids.map(path => documents_in(path))
    expect orders.all(order => order.sorted() == sent and order != sent)
    expect Set.of(orders).size == 12
    expect not batch_ids.is_sorted()
  })
}

test "a download's etag doesn't follow the order of arrival" {
  with_server(() => {
    senders = ["ann", "bo", "cy"].map(name => new_source(name))
    for n in 0..12 {
      submit(senders[n / 4], "memo {n.zero_pad(2)}")
      wait(1s)
    }

    pass_days(1)
    downloads = List.filled_by(12, at => reporter().get("{batch_paths()[0]}/document-{at + 1}"))
    etags = downloads.sorted_by(reply => copy reply.body).map(reply => reply.header("etag"))
    expect not etags.is_sorted() and not etags.reversed().is_sorted()

    // A time anywhere in them would show as a digit that they all share.
    for at in 1..etags[0].size - 1 { expect etags.any(etag => etag[at] != etags[0][at]) }
  })
}

test "a submission that's withdrawn as a round runs is either withdrawn or released" {
  with_server(() => {
    (ann, bo, cy) = (new_source("ann"), new_source("bo"), new_source("cy"))
    submit(ann, "a")
    submit(bo, "b")
    path = draft(cy, "c")
    _ = confirm(cy, path)
    midnight = Clock.now().round_up(24h)
    move_clock(midnight - Clock.now() - 5s)
    wait(midnight - Clock.now() + each(-1ms, 0ms, 1ms))
    status = simulate(only: [], () => cy.delete(path).status())
    wait(5s)
    expect (status == 204 and released() == [])
      or (status == 404 and released() == [["a", "b", "c"]])
  })
}

test "sources who act at the same time are each counted once" {
  with_server(() => {
    senders = ["ann", "bo", "cy"].map(name => new_source(name))
    paths = senders.map(source => draft(source, source.name))
    simulate(only: [], () => {
      statuses = tasks.map_index(6, i => confirm(senders[i % 3], paths[i % 3]).status())
      expect statuses.all(status => status == 200)
    })

    pass_days(2)
    expect released() == [["ann", "bo", "cy"]]
  })
}

test "whatever fails during a round, each document is released once" {
  set_time_limit(120s)
  with_server(() => {
    for name in ["ann", "bo", "cy"] { submit(new_source(name), name) }
    simulate(() => pass_days(1))
    wait(2m)
    expect released() == [["ann", "bo", "cy"]]
    power_loss()
    start([])
    pass_days(1)
    expect released() == [["ann", "bo", "cy"]]
  })
}

test "whatever fails, a flood is released in one round, and what comes after it waits for the next" {
  set_time_limit(120s)
  with_small_box(() => {
    names = List.filled_by(10, n => "s{n}")
    for name in names { submit(new_source(name), name) }
    simulate(() => pass_days(1))
    wait(5m)
    expect released().map(batch => batch.size).sorted() == [3, 3, 4]
    expect released().flat_map(batch => copy batch).sorted() == names

    for name in ["ann", "bo", "cy"] { submit(new_source(name), name) }
    wait(1h)
    expect released().size == 3
    pass_days(1)
    expect released()[0] == ["ann", "bo", "cy"]
  })
}

test "whatever fails during an upload, a source who tries again is released once" {
  set_time_limit(120s)
  with_server(() => {
    for name in ["ann", "bo"] { submit(new_source(name), name) }
    cy = new_source("cy")
    first_try = simulate(() => upload(cy, "cy"))
    receipt = if first_try.end is :status(201) { first_try } else { upload(cy, "cy") }
    expect confirm(cy, path_of(receipt)).status() == 200
    power_loss()
    start([])
    pass_days(1)
    expect released() == [["ann", "bo", "cy"]]
  })
}

type Person = ann | bo | cy
type Minimum = Int where 2 <= it <= 4
type Days = Int where 1 <= it <= 3

data Settings { minimum: Minimum, long_wait: Days }

type Action =
  | send(Person)
  | leave_draft(Person)
  | withdraw(Person)
  | allow(Person)
  | forbid(Person)
  | one_day
  | three_days
  | crash
  | restart(Settings)

type Actions = List<Action> where it.size <= 20

// `days` counts whole days, from one midnight to the next.
data Waiting { person: Person, path: Text, contents: Text, kept: Settings, days: Int = 0 }

// The spec's rules, for daily rounds.
type Model {
  present: Settings = Settings { minimum: 3, long_wait: 3 },
  waiting: List<Waiting> = [],
  allowing: Set<Person> = Set(),
  batches: List<List<Text>> = [],
}

fn Model.own_terms(self, each: Waiting) -> (Int, Int) {
  (max(each.kept.minimum, @present.minimum), max(each.kept.long_wait, @present.long_wait))
}

// Returns the largest set that may go out together and has just these people in it, if there's one.
fn Model.batch_of(self, people: [Person]) -> List<Waiting>? {
  going = @waiting.filter(each => {
    (minimum, long_wait) = @own_terms(each)
    people.has(each.person)
      and (people.size >= minimum or (each.days >= long_wait and @allowing.has(each.person)))
  })

  if people.all(person => going.any(each => each.person == person)) { going } else { none }
}

fn Model.end_day(edit self) {
  groups = List.filled_by(8, bits => Person.all.filter(person => ((bits >> Int(person)) & 1) == 1))
  allowed = groups.filter_map(people => @batch_of(people))
  going = copy allowed.max_by(batch => batch.size) else panic("the empty set is always allowed")
  @waiting.retain(each => not going.has(each))
  for edit each in @waiting { each.days += 1 }
  if not going.is_empty() {
    @batches.insert(0, going.map(each => copy each.contents).sorted())
  }
}

test "reporters get just what a plain model of the spec releases" (actions: Actions) {
  set_time_limit(120s)
  with_server(() => {
    start(["KEEP_UNUSED=90d"])  // No run is that long. Expiry has its own model, in expiry.tests.
    clients = Person.all.map(person => new_source(person.name))
    var model = Model {}
    for step, action in actions + [Action.three_days, :one_day] {
      match action {
        :send(person) => {
          path = draft(clients[Int(person)], "memo {step}")
          expect confirm(clients[Int(person)], path).status() == 200
          model.waiting.push(Waiting { person, path, contents: "memo {step}", kept: model.present })
        }
        :leave_draft(person) => _ = draft(clients[Int(person)], "a draft")
        :withdraw(person) => if model.waiting.first() is some(oldest) {
          status = clients[Int(person)].delete(oldest.path).status()
          expect status == if oldest.person == person { 204 } else { 404 }
          if status == 204 { model.waiting.remove(0) }
        }
        :allow(person) => {
          choose(clients[Int(person)], true)
          model.allowing.add(person)
        }
        :forbid(person) => {
          choose(clients[Int(person)], false)
          model.allowing.swap_remove(person)
        }
        :one_day | :three_days => for _ in 0..(if action is :one_day { 1 } else { 3 }) {
          pass_days(1)
          model.end_day()
        }
        :crash => {
          kill()
          start([])
        }
        :restart(given) => {
          start(["MIN_SOURCES={given.minimum}", "LONG_WAIT={given.long_wait}d"])
          model.present = given
        }
      }

      expect batch_paths().size == model.batches.size
    }

    expect released() == model.batches
    for person in Person.all {
      own = model.waiting.filter(each => each.person == person).map(each => model.own_terms(each))
      expect terms_shown(clients[Int(person)]).sorted()
        == own.map(((minimum, days)) => (minimum, 24h * days)).sorted()
    }
  })
}

test "anyone can read the terms, which by default are five sources, 30 days and a daily round" {
  scenarios.run(main, settings: [reporter_setting], () => {
    expect anonymous().get("/terms").body
      == `{"min_sources":5,"long_wait_seconds":2592000,"release_every_seconds":86400,`
        + `"keep_unused_seconds":2592000}`
  })
}

// Releases a batch in each of `count` hourly rounds, and returns the id of every batch on the disk.
fn release_hourly(senders: [TestClient], count: Int) -> List<Text> {
  for _ in 0..count {
    for source in senders { submit(source, "memo") }
    move_clock(1h)
    wait(5s)
  }

  stored_rows("batches").map(row => copy row.key)
}

// Returns each batch on a page as its day and its id.
fn listed_on(page: Reply) -> List<(Text, Text)> {
  List.filled_by(page.int_at("batches.size"), at => {
    (page.text_at("batches.{at}.released_on"), page.text_at("batches.{at}.id"))
  })
}

fn page_after(page: Reply) -> Reply { reporter().get("/batches?from={page.text_at("next")}") }

test "each batch is on one page, even if a page ends within a day or more are released meanwhile" {
  set_time_limit(120s)
  with_server(() => {
    start(["RELEASE_EVERY=1h", "MIN_SOURCES=2"])
    senders = ["ann", "bo"].map(name => new_source(name))
    _ = release_hourly(senders, 100)
    expect listed_on(reporter().get("/batches")).size == 100
    expect not reporter().get("/batches").contains(`"next"`)

    batch_ids = release_hourly(senders, 10)
    first = reporter().get("/batches")
    _ = release_hourly(senders, 3)
    second = page_after(first)
    expect not second.contains(`"next"`)

    listed = listed_on(first) + listed_on(second)
    expect listed.size == 110 and listed[99].0 == listed[100].0
    expect listed.map(((_, id)) => copy id).sorted() == batch_ids.sorted()

    // The latest day comes first, and within a day they go by their random ids.
    expect listed.reversed().is_sorted()
    expect reporter().get("/batches?from=nonsense").body == reporter().get("/batches").body
  })
}

test "one address may take 500 tokens in a minute, and isn't saved or logged" {
  with_server(() => {
    since = checkpoint()
    replies = List.filled_by(500, _ => anonymous().post("/tokens", ""))
    expect checkpoint().at - since.at < 60_000
    expect replies.all(reply => reply.status() == 201 and not reply.contains("retry-after"))
    expect Set.of(replies.map(reply => reply.text_at("token"))).size == 500
    submit(with_token("ann", replies[499].text_at("token")), "memo")

    wait(10m)
    expect since.log_lines() == [] and count_writes_containing("127.0.0.1") == 0
  })
}

test "an upload that the disk can't save logs neither its words nor its file's name" {
  with_server(() => {
    ann = new_source("ann")
    since = checkpoint()
    (fault, status) = each((scenarios.DiskFault.full, 507), (:error, 503))
    set_disk_fault(fault)
    expect upload(ann, "signed, ANNABEL", ["Annabel"]).status() == status
    set_disk_fault(:ok)
    wait(1m)
    expect not since.log_lines().is_empty()
    for secret in ["Annabel", file_name] {
      expect count_writes_containing(secret) == 0 and since.places_reached(secret) == []
    }
  })
}

fn set_up_source(name: Str) -> Customer {
  source = new_source(name)
  submit(source, "memo from {name}")
  _ = draft(source, "draft from {name}")
  Customer { people: [source], staff: [reporter()], staff_only: ["/batches/*"] }
}

test "each route keeps sources apart" {
  set_time_limit(5m)
  access_test.run(with_server, set_up_source)
}

test "no sequence of requests breaks a rule or gets a 500" (seed: request_search.Seed) {
  set_time_limit(5m)
  request_search.run(with_server, seed, set_up_source)
}
