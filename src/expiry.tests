import tasks
import server/scenarios {
  Reply, TestClient, anonymous, becomes_true, count_files_containing, kill, move_clock,
  set_disk_fault, start, stored_rows, wait, write,
}
import ./scenes {
  confirm, count_submissions, draft, new_source, new_token, pass_midnight, pass_midnights_to,
  released, submit, upload, with_small_box, with_server, with_token, without_date,
}

with scenarios

fn is_known(source: TestClient) -> Bool {
  reply = source.get("/source")
  expect reply.status() == 200 or is_like_made_up(reply)
  reply.status() == 200
}

fn is_like_made_up(reply: Reply) -> Bool {
  made_up = with_token("eve", "0123456789abcdef0123456789abcdef").get("/source")
  without_date(reply) == without_date(made_up)
}

test "an unused token and a draft expire, counting from the round after each was made" {
  restarts = each(false, true)
  with_server(() => {
    start(["KEEP_UNUSED=2d"])
    expect anonymous().get("/terms").int_at("keep_unused_seconds") == 172_800
    move_clock(3h)
    (t, u) = (new_source("t"), new_source("u"))
    pass_midnights_to("2027-03-03")
    move_clock(12h)
    _ = draft(u, "the draft")

    // These are the last minutes of 3, 4 and 5 March.
    for is_t_known in [true, false, false] {
      move_clock(Clock.now().round_up(24h) - 1m - Clock.now())
      if restarts {
        kill()
        start([])
      }

      wait(5s)
      expect is_known(t) == is_t_known and count_submissions(u) == 1
      pass_midnight()
    }

    expect not is_known(u)
    expect becomes_true(1m, () => count_files_containing("the draft") == 0)
  })
}

test "a held submission never expires, and keeps its token until it's withdrawn" {
  with_server(() => {
    start(["KEEP_UNUSED=2d"])
    v = new_source("v")
    (held, abandoned) = (draft(v, "held"), draft(v, "abandoned"))
    expect confirm(v, held).status() == 200
    pass_midnights_to("2027-06-01")
    expect count_submissions(v) == 1 and confirm(v, abandoned).status() == 404

    expect v.delete(held).status() == 204
    wait(1h)
    expect is_known(v)
    pass_midnight()
    expect not is_known(v)
  })
}

test "whatever fails, one round expires any number of drafts and tokens, and keeps those in use" {
  set_time_limit(120s)
  with_small_box(() => {
    sources = List.filled_by(9, n => new_source("s{n}"))
    for source in sources[..5] { _ = draft(source, "abandoned") }
    pass_midnights_to("2027-03-03")
    for source in sources[..3] { _ = draft(source, "newer") }

    // The first of these keeps a draft, and the others' tokens are free once they're released.
    for source in [sources[0], sources[4], sources[8]] { submit(source, source.name) }
    simulate(() => pass_midnight())
    wait(5m)
    expect released() == [["s0", "s4", "s8"]]
    for at, source in sources { expect is_known(source) == (at < 3) }
    for source in sources[..3] { expect count_submissions(source) == 1 }
  })
}

test "a draft that's confirmed as it expires is either held under its token, or refused" {
  with_server(() => {
    start(["KEEP_UNUSED=1d"])
    (ann, bo) = (new_source("ann"), new_source("bo"))
    path = draft(ann, "memo")
    pass_midnight()
    midnight = Clock.now().round_up(24h)
    move_clock(midnight - Clock.now() - 5s)

    // A slow disk spreads out the round's changes, so that the calls fall between them.
    set_disk_fault(:slow(100ms))
    wait(midnight - Clock.now() + 100ms * each(-3..5))
    (confirmed, uploaded, shown) = simulate(only: [], () => {
      tasks.all(() => confirm(ann, path), () => upload(bo, "memo"), () => bo.get("/source"))
    })

    wait(5s)
    expect confirmed.status() is 200 | 404 or is_like_made_up(confirmed)
    expect uploaded.status() == 201 or is_like_made_up(uploaded)
    expect shown.status() == 200 or is_like_made_up(shown)
    expect is_known(ann) == (confirmed.status() == 200)
    expect is_known(bo) == (uploaded.status() == 201)
    expect stored_rows("submissions").size == [ann, bo].count(source => is_known(source))
  })
}

// The library refuses a request whose token ends while its body arrives, and asks for a retry.
test "a request that's still arriving when its token is forgotten doesn't bring it back" {
  with_server(() => {
    start(["KEEP_UNUSED=1d"])
    token = new_token()
    pass_midnight()
    move_clock(Clock.now().round_up(24h) - Clock.now() - 5s)
    body = `{"allows_small_batch":true}`
    headers = "host: 127.0.0.1\r\ncontent-length: {body.size}\r\nauthorization: Bearer {token}"
    _ = write("slow", "PUT /source HTTP/1.1\r\n{headers}\r\n\r\n", 1s)
    wait(10s)
    late = write("slow", body, 1s)[0]
    expect late.status() == 503 and late.header("retry-after") == "1"
    expect not is_known(with_token("ann", token))
  })
}

type Slot = Int where 0 <= it <= 2
type Days = Int where 1 <= it <= 3

// A slot has the token that was last taken for it.
type Action =
  | take_token(Slot)
  | upload(Slot)
  | send(Slot)
  | confirm_oldest
  | withdraw_oldest
  | one_day
  | restart(keep_unused: Days)

type Actions = List<Action> where it.size <= 20

// `days` counts whole days, from one midnight to the next.
data Token { client: TestClient, days: Int = 0, is_forgotten: Bool = false }
data Unreleased { token: Size, path: Text, is_held: Bool = false, days: Int = 0 }

// The rules of expiry that README.md gives, for daily rounds and a minimum of three.
type Model { keep_unused: Days = 1, tokens: List<Token> = [], files: List<Unreleased> = [] }

fn Model.end_day(edit self) {
  if Set.of(@files.filter(file => file.is_held).map(file => file.token)).size >= 3 {
    @files.retain(file => not file.is_held)
  }

  keep_unused = @keep_unused
  @files.retain(file => file.is_held or file.days < keep_unused)
  for at, edit token in @tokens {
    if token.days >= keep_unused and not @files.any(file => file.token == at) {
      token.is_forgotten = true
    }

    token.days += 1
  }

  for edit file in @files { file.days += 1 }
}

fn Model.confirm_file(edit self, at: Size) {
  expect confirm(@tokens[@files[at].token].client, @files[at].path).status() == 200
  @files[at].is_held = true
}

test "the server keeps just the tokens and files that a plain model does" (actions: Actions) {
  set_time_limit(120s)
  with_server(() => {
    start(["KEEP_UNUSED=1d"])
    var model = Model { tokens: List.filled_by(3, _ => Token { client: new_source("first") }) }
    var slots = [0, 1, 2]
    for action in actions + List.filled(4, Action.one_day) {
      match action {
        :take_token(slot) => {
          slots[slot] = model.tokens.size
          model.tokens.push(Token { client: new_source("later") })
        }
        :upload(slot) | :send(slot) => {
          token = slots[slot]
          if model.tokens[token].is_forgotten {
            expect upload(model.tokens[token].client, "a file").status() == 401
            continue
          }

          model.files.push(Unreleased { token, path: draft(model.tokens[token].client, "a file") })
          if action is :send(_) { model.confirm_file(model.files.size - 1) }
        }
        :confirm_oldest => if not model.files.is_empty() { model.confirm_file(0) }
        :withdraw_oldest => if model.files.first() is some(oldest) {
          expect model.tokens[oldest.token].client.delete(oldest.path).status() == 204
          model.files.remove(0)
        }
        :one_day => {
          pass_midnight()
          model.end_day()
        }
        :restart(keep_unused) => {
          kill()
          start(["KEEP_UNUSED={keep_unused}d"])
          model.keep_unused = keep_unused
        }
      }

      for at, token in model.tokens {
        expect is_known(token.client) == not token.is_forgotten
        expect token.is_forgotten
          or count_submissions(token.client) == model.files.count(file => file.token == at)
      }
    }

    // Nothing else is left to take up room.
    expect stored_rows("sources").size == model.tokens.count(token => not token.is_forgotten)
    expect stored_rows("submissions").size == model.files.size
  })
}
