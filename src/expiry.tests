import server/scenarios {
  TestClient, anonymous, becomes_true, count_files_containing, kill, move_clock, start, wait,
}
import ./scenes {
  confirm, count_submissions, draft, new_source, pass_midnight, pass_midnights_to, with_server,
  with_token, without_date,
}

with scenarios

fn is_known(source: TestClient) -> Bool {
  reply = source.get("/source")
  made_up = with_token("eve", "0123456789abcdef0123456789abcdef").get("/source")
  expect reply.status() == 200 or without_date(reply) == without_date(made_up)
  reply.status() == 200
}

test "an unused token and a draft expire, counting from the round after each was made" {
  restarts = each(false, true)
  with_server(() => {
    start(["KEEP_UNUSED=2d"])
    expect anonymous().get("/terms").int_at("keep_unused_seconds") == 172_800
    move_clock(3h)
    (t, u) = (new_source("t"), new_source("u"))
    pass_midnights_to("2027-03-03")
    move_clock(12h)
    _ = draft(u, "the draft")

    // These are the last minutes of 3, 4 and 5 March.
    for is_t_known in [true, false, false] {
      move_clock(Clock.now().round_up(24h) - 1m - Clock.now())
      if restarts {
        kill()
        start([])
      }

      wait(5s)
      expect is_known(t) == is_t_known and count_submissions(u) == 1
      pass_midnight()
    }

    expect not is_known(u)
    expect becomes_true(1m, () => count_files_containing("the draft") == 0)
  })
}

test "a held submission never expires, and keeps its token until it's withdrawn" {
  with_server(() => {
    start(["KEEP_UNUSED=2d"])
    v = new_source("v")
    (held, abandoned) = (draft(v, "held"), draft(v, "abandoned"))
    expect confirm(v, held).status() == 200
    pass_midnights_to("2027-06-01")
    expect count_submissions(v) == 1 and confirm(v, abandoned).status() == 404

    expect v.delete(held).status() == 204
    wait(1h)
    expect is_known(v)
    pass_midnight()
    expect not is_known(v)
  })
}
