import server/scenarios {
  TestClient, anonymous, becomes_true, count_files_containing, kill, move_clock, start, stored_rows,
  wait,
}
import ./scenes {
  confirm, count_submissions, draft, new_source, pass_midnight, pass_midnights_to, upload,
  with_server, with_token, without_date,
}

with scenarios

fn is_known(source: TestClient) -> Bool {
  reply = source.get("/source")
  made_up = with_token("eve", "0123456789abcdef0123456789abcdef").get("/source")
  expect reply.status() == 200 or without_date(reply) == without_date(made_up)
  reply.status() == 200
}

test "an unused token and a draft expire, counting from the round after each was made" {
  restarts = each(false, true)
  with_server(() => {
    start(["KEEP_UNUSED=2d"])
    expect anonymous().get("/terms").int_at("keep_unused_seconds") == 172_800
    move_clock(3h)
    (t, u) = (new_source("t"), new_source("u"))
    pass_midnights_to("2027-03-03")
    move_clock(12h)
    _ = draft(u, "the draft")

    // These are the last minutes of 3, 4 and 5 March.
    for is_t_known in [true, false, false] {
      move_clock(Clock.now().round_up(24h) - 1m - Clock.now())
      if restarts {
        kill()
        start([])
      }

      wait(5s)
      expect is_known(t) == is_t_known and count_submissions(u) == 1
      pass_midnight()
    }

    expect not is_known(u)
    expect becomes_true(1m, () => count_files_containing("the draft") == 0)
  })
}

test "a held submission never expires, and keeps its token until it's withdrawn" {
  with_server(() => {
    start(["KEEP_UNUSED=2d"])
    v = new_source("v")
    (held, abandoned) = (draft(v, "held"), draft(v, "abandoned"))
    expect confirm(v, held).status() == 200
    pass_midnights_to("2027-06-01")
    expect count_submissions(v) == 1 and confirm(v, abandoned).status() == 404

    expect v.delete(held).status() == 204
    wait(1h)
    expect is_known(v)
    pass_midnight()
    expect not is_known(v)
  })
}

type Slot = Int where 0 <= it <= 2
type Days = Int where 1 <= it <= 3

// A slot has the token that was last taken for it.
type Action =
  | take_token(Slot)
  | upload(Slot)
  | send(Slot)
  | confirm_oldest
  | withdraw_oldest
  | one_day
  | restart(keep_unused: Days)

type Actions = List<Action> where it.size <= 20

// `days` counts whole days, from one midnight to the next.
data Token { client: TestClient, days: Int = 0, is_forgotten: Bool = false }
data Unreleased { token: Size, path: Text, is_held: Bool = false, days: Int = 0 }

// The ticket's rules, for daily rounds and a minimum of three.
type Model { keep_unused: Days = 1, tokens: List<Token> = [], files: List<Unreleased> = [] }

fn Model.end_day(edit self) {
  if Set.of(@files.filter(file => file.is_held).map(file => file.token)).size >= 3 {
    @files.retain(file => not file.is_held)
  }

  keep_unused = @keep_unused
  @files.retain(file => file.is_held or file.days < keep_unused)
  for at, edit token in @tokens {
    if token.days >= keep_unused and not @files.any(file => file.token == at) {
      token.is_forgotten = true
    }

    token.days += 1
  }

  for edit file in @files { file.days += 1 }
}

fn Model.confirm_file(edit self, at: Size) {
  expect confirm(@tokens[@files[at].token].client, @files[at].path).status() == 200
  @files[at].is_held = true
}

test "the server keeps just the tokens and files that a plain model does" (actions: Actions) {
  set_time_limit(120s)
  with_server(() => {
    start(["KEEP_UNUSED=1d"])
    var model = Model { tokens: List.filled_by(3, _ => Token { client: new_source("first") }) }
    var slots = [0, 1, 2]
    for action in actions + List.filled(4, Action.one_day) {
      match action {
        :take_token(slot) => {
          slots[slot] = model.tokens.size
          model.tokens.push(Token { client: new_source("later") })
        }
        :upload(slot) | :send(slot) => {
          token = slots[slot]
          if model.tokens[token].is_forgotten {
            expect upload(model.tokens[token].client, "a file").status() == 401
            continue
          }

          model.files.push(Unreleased { token, path: draft(model.tokens[token].client, "a file") })
          if action is :send(_) { model.confirm_file(model.files.size - 1) }
        }
        :confirm_oldest => if not model.files.is_empty() { model.confirm_file(0) }
        :withdraw_oldest => if model.files.first() is some(oldest) {
          expect model.tokens[oldest.token].client.delete(oldest.path).status() == 204
          model.files.remove(0)
        }
        :one_day => {
          pass_midnight()
          model.end_day()
        }
        :restart(keep_unused) => {
          kill()
          start(["KEEP_UNUSED={keep_unused}d"])
          model.keep_unused = keep_unused
        }
      }

      for at, token in model.tokens {
        expect is_known(token.client) == not token.is_forgotten
        expect token.is_forgotten
          or count_submissions(token.client) == model.files.count(file => file.token == at)
      }
    }

    // Nothing else is left to take up room.
    expect stored_rows("sources").size == model.tokens.count(token => not token.is_forgotten)
    expect stored_rows("submissions").size == model.files.size
  })
}
