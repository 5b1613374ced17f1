// These tests restart the server with other settings while it holds submissions.
import server/scenarios { TestClient, move_clock, start, wait }
import ./scenes {
  choose, confirm, draft, new_source, pass_midnight, pass_midnights_to, released, submit,
  terms_shown, with_server,
}

with scenarios

fn submit_each(names: [Str]) -> List<TestClient> {
  sources = names.map(name => new_source(name))
  for source in sources { submit(source, source.name) }
  sources
}

fn submit_and_allow_small_batch(name: Str) { choose(submit_each([name])[0], true) }

test "a lower minimum applies only to what's confirmed afterward" {
  with_server(() => {
    start(["MIN_SOURCES=5"])
    a = new_source("a")
    path = draft(a, "a")
    first_reply = confirm(a, path)
    _ = submit_each(["b"])

    start(["MIN_SOURCES=2"])
    pass_midnight()
    expect released() == []
    expect first_reply.int_at("min_sources") == 5
    expect first_reply.int_at("long_wait_seconds") == 259_200
    expect terms_shown(a) == [(5, 72h)]
    expect confirm(a, path).body == first_reply.body
    expect terms_shown(a) == [(5, 72h)]

    _ = submit_each(["c", "d"])
    pass_midnight()
    expect released() == [["c", "d"]]

    _ = submit_each(["e", "f", "g"])
    pass_midnight()
    expect released() == [["a", "b", "e", "f", "g"], ["c", "d"]]
  })
}

test "higher settings apply to what's held, for as long as they're in force" {
  with_server(() => {
    start(["MIN_SOURCES=2"])
    sources = submit_each(["a", "b"])
    start(["MIN_SOURCES=3", "LONG_WAIT=4d"])
    pass_midnight()
    expect released() == []
    for source in sources { expect terms_shown(source) == [(3, 96h)] }

    start(["MIN_SOURCES=2"])
    pass_midnight()
    expect released() == [["a", "b"]]
  })
}

test "a shorter long wait applies only to what's confirmed afterward" {
  lowers_minimum = each(false, true)
  with_server(() => {
    start(["MIN_SOURCES=5", "LONG_WAIT=30d"])
    move_clock(3h)
    submit_and_allow_small_batch("a")
    pass_midnight()
    start(if lowers_minimum { ["LONG_WAIT=1d", "MIN_SOURCES=2"] } else { ["LONG_WAIT=1d"] })
    move_clock(12h)
    submit_and_allow_small_batch("b")

    pass_midnights_to("2027-03-03")
    expect released() == []
    pass_midnights_to("2027-03-04")
    expect released() == [["b"]]
    pass_midnights_to("2027-03-31")
    expect released() == [["b"]]

    if lowers_minimum { _ = submit_each(["c", "d"]) }
    pass_midnights_to("2027-04-01")
    expect released()[0].join(" ") == if lowers_minimum { "a c d" } else { "a" }
  })
}

test "more frequent rounds don't move the start of a wait" {
  with_server(() => {
    submit_and_allow_small_batch("a")
    start(["RELEASE_EVERY=1h"])
    pass_midnights_to("2027-03-04")
    move_clock(23h)
    wait(5s)
    expect released() == []
    pass_midnight()
    expect released() == [["a"]]
  })
}

type Hours = Int where 1 <= it <= 12

// The long wait can't be shorter than the time between rounds.
data Timing { period_hours: Hours, extra_hours: Hours }

fn Timing.period(self) -> Duration { 1h * @period_hours }
fn Timing.long_wait(self) -> Duration { @period() + 1h * (@extra_hours - 1) }

fn Timing.apply(self) {
  start(["RELEASE_EVERY={@period().seconds()}s", "LONG_WAIT={@long_wait().seconds()}s"])
}

test "however the timing changes, a wait ends in the first round that keeps the promise" (
  first: Timing,
  second: Timing,
) {
  set_time_limit(120s)
  with_server(() => {
    first.apply()
    submit_and_allow_small_batch("a")
    waited = Clock.now().round_up(first.period()) + max(first.long_wait(), second.long_wait())
    due = waited.round_up(second.period())

    second.apply()
    while Clock.now() < due {
      expect released() == []
      move_clock(Clock.now().round_up(second.period()) - Clock.now())
      wait(5s)
    }

    expect released() == [["a"]]
  })
}
