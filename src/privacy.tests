// These tests run two boxes that differ only in something secret, and compare what others are sent.
import runtime
import server/scenarios {
  Reply, TestClient, anonymous, kill, move_clock, served_routes, set_disk_fault, start, wait,
}
import server/two_worlds
import ./scenes {
  batch_paths, choose, confirm, draft, new_source, pass_days, path_of, released, reporter, submit,
  upload, with_server, with_token, without_date,
}

with scenarios

type Person = ann | bo | cy
type Hour = Int where 1 <= it <= 23
type Box = first | second

// A file that's confirmed on the same day in both boxes, but at an hour of its own in each.
data Arrival { person: Person, hours: [Hour; 2] }

type Arrivals = List<Arrival> where it.size <= 4
type LongWaitHours = Int where 24 <= it <= 72

// `late_round` is the hour until which the server is down, on the day after the last arrivals.
data History {
  long_wait_hours: LongWaitHours,
  allows_small_batch: [Bool; 3],
  days: [Arrivals; 2],
  late_round: Hour?,
}

// It ends in the middle of a second, so that both boxes' next replies have the same date header.
fn move_clock_to(moment: Moment) {
  move_clock(moment - Clock.now())
  wait(5.5s)
}

// Returns all of a reply but its etag, which is random, and `name`, which is up to the shuffle.
fn without_chance(reply: Reply, name: Str) -> Text {
  headers = reply.header_text.lines().filter(line => not line.starts_with("etag:"))
  "{reply.status()} {headers} {reply.body}".replace(name, "?")
}

// Returns all that a reporter can read, with each batch's id left out and its documents sorted.
fn reporters_view() -> List<Text> {
  var view = List<Text>(), listing = without_chance(reporter().get("/batches"), "?")
  for path in batch_paths() {
    id = path.trim_prefix("/batches/")
    listing = listing.replace(id, "?")

    // Every file has the same size, so this reply doesn't show the shuffle.
    batch = reporter().get(path)
    view.push(without_chance(batch, id))
    names =
      List.filled_by(batch.int_at("documents.size"), at => batch.text_at("documents.{at}.name"))
    view += names.map(name => without_chance(reporter().get("{path}/{name}"), name)).sorted()
  }

  view + [listing]
}

// Each box has its own name and type for the file. Returns the submission's path.
fn submit_in(box: Box, source: TestClient, contents: Str) -> Text {
  (name, content_type) = match box {
    :first => ("a.txt", "text/plain")
    :second => ("Minutes of the board.pdf", "application/pdf")
  }

  path = path_of(upload(source, contents, name: name, content_type: content_type))
  expect confirm(source, path).status() == 200
  path
}

// Plays a history in a new box, and returns what reporters see after each round. The second box
// also has a token that's never used, and for each arrival, one that's confirmed and withdrawn.
fn play(history: History, box: Box) -> List<List<Text>> {
  var views = List<List<Text>>()
  with_server(() => {
    start(["LONG_WAIT={history.long_wait_hours}h"])
    if box is :second { _ = new_source("idle") }
    sources = Person.all.map(person => new_source(person.name))
    for at, source in sources { choose(source, history.allows_small_batch[at]) }

    first_midnight = Clock.now().round_up(24h)
    move_clock_to(first_midnight)
    for day in 0..6 {
      midnight = first_midnight + 24h * day
      arrivals = copy history.days.get(day) else []
      for hour in 1..24 {
        for at, arrival in arrivals {
          if arrival.hours[Int(box)] != hour { continue }
          move_clock_to(max(midnight + 1h * hour, Clock.now()))
          source = sources[Int(arrival.person)]
          if box is :second {
            expect source.delete(submit_in(box, source, "gone")).status() == 204
          }

          _ = submit_in(box, source, "memo {day}.{at}")
        }
      }

      if day == history.days.size and history.late_round is some(hour) {
        kill()
        move_clock_to(midnight + 24h + 1h * hour)
        start([])
        move_clock_to(Clock.now().round_up(1m))
      } else {
        move_clock_to(midnight + 24h)
      }

      views.push(reporters_view())
    }
  })

  views
}

test "reporters can't tell boxes apart by names, tokens, or times and order within a round" (
  history: History,
) {
  set_time_limit(120s)
  expect play(history, :first) == play(history, :second)
}

// Ann confirms in the morning and Bo in the evening, or the other way around.
const morning_and_evening: Arrivals = [
  Arrival { person: :ann, hours: [6, 18] },
  Arrival { person: :bo, hours: [18, 6] },
]

fn expect_released_together(long_wait_hours: LongWaitHours, late_round: Hour?) {
  history = History {
    long_wait_hours,
    allows_small_batch: [true, true, true],
    days: [morning_and_evening, []],
    late_round,
  }

  views = play(history, :first)
  expect views == play(history, :second)
  expect views[5].any(reply => reply.contains(`"document_count":2`))
}

test "a long wait that ends between two rounds doesn't show who came first" {
  expect_released_together(long_wait_hours: 36, late_round: none)
}

test "a round that runs late doesn't show who came first" {
  expect_released_together(long_wait_hours: 72, late_round: 12)
}

// Both worlds draw the same random numbers, so this also compares the ids, the shuffle and the
// etags, which mustn't be made from a time, a name, a token or a count of earlier uploads. What's
// drawn depends on the step, so the memo is uploaded in the same step of each.
test "reporters are sent the same bytes, whoever sent a document, when, and under what name" {
  set_time_limit(120s)
  two_worlds.run(with_server, worlds => {
    (ann, bo, cy, di) = (new_source("ann"), new_source("bo"), new_source("cy"), new_source("di"))
    _ = worlds.secretly_either(
      owner: ann,
      outsiders: [reporter(), anonymous()],
      () => {
        wait(5m)
        _ = draft(ann, "a draft")
        _ = submit_in(:first, ann, "the memo")
        wait(1m)
        ann.get("/submissions")
      },
      () => {
        wait(1m)
        _ = di.get("/source")
        _ = submit_in(:second, di, "the memo")
        wait(1m)
        ann.get("/submissions")
      },
    )

    submit(bo, "b")
    submit(cy, "c")
    expect released() == []
    pass_days(1)
    expect released() == [["b", "c", "the memo"]]
  })
}

// Bo has the same file as Ann, so that it would show if the two shared a place on the disk.
test "until a release, nobody else can tell that a source has a submission" {
  set_time_limit(120s)
  is_confirmed = each(false, true)
  two_worlds.run(with_server, worlds => {
    (ann, bo) = (new_source("ann"), new_source("bo"))
    submit(bo, "b")
    receipt = worlds.secretly(owner: ann, outsiders: [bo, reporter(), anonymous()], () => {
      choose(ann, true)
      uploaded = upload(ann, "the memo")
      if is_confirmed { _ = confirm(ann, path_of(uploaded)) }

      uploaded
    })

    anns_path = path_of(receipt)
    expect confirm(bo, anns_path).status() == 404 and bo.delete(anns_path).status() == 404
    submit(bo, "the memo")
    _ = draft(bo, "a draft")
    pass_days(1)
  })
}

type Burst = Int where 0 <= it <= 150
type Pause = Int where 0 <= it <= 90

// Every client in a scene has the same address, as behind an onion service.
test "taking tokens tells nothing of how many others did, or when" (others: Burst, pause: Pause) {
  set_time_limit(120s)
  with_server(() => {
    alone = take_token()
    for _ in 0..others {
      _ = new_source("other").get("/submissions")
      _ = with_token("guesser", "guess").get("/source")
    }

    wait(1s * pause)
    for _ in 0..150 { expect take_token() == alone }
  })
}

// Returns all of the reply but the token and the date.
fn take_token() -> Text {
  reply = anonymous().post("/tokens", "")
  expect reply.status() == 201
  without_date(reply).replace(reply.text_at("token"), "?")
}

test "two 507s don't show how many requests came between them" {
  with_server(() => {
    runtime.simulate_memory_shortage(true)
    first = anonymous().post("/tokens", "")
    for _ in 0..7 { _ = anonymous().get("/terms") }
    second = anonymous().post("/tokens", "")
    expect first.status() == 507 and without_date(second) == without_date(first)
  })
}

type Trouble = nothing_wrong | full_memory | full_disk | bad_disk

// Returns the reply from each route. `path` is a draft to confirm, and no submission is withdrawn.
fn probe_every_route(source: TestClient, path: Text) -> List<Text> {
  served_routes().map(((method, route)) => {
    client = if route.starts_with("/batches") { reporter() } else { copy source }
    reply = match (method[..], route[..]) {
      ("GET", _) => client.get(route)
      ("POST", "/submissions") => upload(client, "memo")
      ("POST", _) => client.post(route.replace("/submissions/:id", path), `{}`)
      ("PUT", _) => client.put(route, `{"allows_small_batch":true}`)
      else => client.delete(route)
    }

    if reply.status() == 201 { "it has a new id" } else { without_date(reply) }
  })
}

test "no reply on any route counts requests, whatever is wrong with the server" {
  trouble = each(Trouble.all)
  with_server(() => {
    eve = new_source("eve")
    path = draft(eve, "memo")
    match trouble {
      :nothing_wrong => for _ in 1..100 { _ = draft(eve, "memo") }
      :full_memory => runtime.simulate_memory_shortage(true)
      :full_disk => set_disk_fault(:full)
      :bad_disk => set_disk_fault(:error)
    }

    _ = probe_every_route(eve, path)
    first = probe_every_route(eve, path)
    expect first.any(reply => reply.starts_with("50")) == (trouble is not :nothing_wrong)
    for _ in 0..7 { _ = anonymous().get("/terms") }
    expect probe_every_route(eve, path) == first
  })
}

// The proofs in privacy.stet name each route, so a new one has to be added there and then here.
test "the server has no route that the proofs of privacy leave out" {
  with_server(() => {
    expect served_routes().map(((method, path)) => "{method} {path}").sorted() == [
      "DELETE /submissions/:id",
      "GET /batches",
      "GET /batches/:id",
      "GET /batches/:id/:name",
      "GET /healthz",
      "GET /source",
      "GET /submissions",
      "GET /terms",
      "POST /submissions",
      "POST /submissions/:id/confirm",
      "POST /tokens",
      "PUT /source",
    ]
  })
}
