// These break each rule in `State.rules` on purpose, so that it's noticed if one is weakened.

const terms = Terms { min_sources: 3, long_wait: 240h }
const today = Moment.from_seconds(1_800_000_000)  // It's 08:00.
const promise = Promise { period: 24h, terms }
const tonight = today + 16h
const opening = FirstOpening { promise, first_round: tonight }

with settings.Given = settings.give(Schedule { period: 24h, terms, keep_unused: 48h })

// A submission's file holds its id, whose first letter is its source. Only "a" allows small
// batches.
fn key_of(id: Str) -> SubmissionKey { (copy id[..1], copy id) }

fn submission_for(id: Str, confirmed_at: Moment?) -> Submission {
  Submission {
    file: attachments.fake_file(id),
    kind: :txt,
    has_warnings: false,
    confirmed_at,
    promise: confirmed_at.map(_ => promise),
    first_round: tonight,
  }
}

fn batch_of(ids: [Str]) -> Batch {
  Batch {
    released_on: time.date(today),
    terms,
    documents: ids.map(id => Document { file: attachments.fake_file(id), kind: :txt }),
  }
}

fn box() -> State {
  var state = State { first_opening: opening }
  for id in ["a", "b", "c"] {
    state.sources.insert(id, Source { allows_small_batch: id == "a" })
  }

  // The old ones just made the round of ten days ago, and the new ones just missed it.
  for id in ["a-old", "b-old"] {
    state.submissions.insert(key_of(id), submission_for(id, today - 248h - 1ms))
  }

  for id in ["a-new", "c-new"] {
    state.submissions.insert(key_of(id), submission_for(id, today - 248h))
  }

  state.submissions.insert(key_of("c-draft"), submission_for("c-draft", none))
  state.batches.insert("earlier", batch_of(["x"]))
  state
}

fn may(user_id: Str, change: fn(edit State)) -> Bool { may_from(box(), user_id, change) }

fn may_from(before: State, user_id: Str, change: fn(edit State)) -> Bool {
  var after = copy before, tx = saved_state.fake_tx(user_id, today)
  change(edit after)
  saved_state.run_rules(before, after, edit tx)
  tx.broken_rule is none
}

fn may_move(removed: [Str], published: [Str]) -> Bool {
  may("", state => {
    for id in removed { state.submissions.remove(key_of(id)) }
    state.batches.insert("new", batch_of(published))
  })
}

fn may_release(ids: [Str]) -> Bool { may_move(ids, ids) }

test "a batch needs enough sources, or else consent and a long wait" {
  expect may_release(["a-new", "b-old", "c-new"]) and may_release(["a-old"])
  expect not may_release(["a-old", "a-new", "b-old"])
  expect not may_release(["a-old", "b-old"])
  expect not may_release(["a-new"])
}

// The first of `ids` was confirmed under `kept`, which is in its row or, in data without terms, in
// the first opening.
fn may_release_under(kept: Promise, ids: [Str]) -> Bool {
  var before = box()
  is_without_terms = each(false, true)
  if is_without_terms {
    before.first_opening = FirstOpening { ..opening, promise: kept }
  }

  _ = before.submissions.update(key_of(ids[0]), submission => {
    submission.promise = if is_without_terms { none } else { kept }
  })

  may_from(before, "", state => {
    for id in ids { state.submissions.remove(key_of(id)) }
    state.batches.insert("new", batch_of(ids))
  })
}

test "a release has to meet both the kept settings and the present ones" {
  (min_sources, long_wait, period, ids, is_allowed) = each(
    (3, 240h, 24h, "b-old a-new c-new", true),
    (4, 240h, 24h, "b-old a-new c-new", false),
    (2, 240h, 24h, "b-old a-old", false),
    (4, 240h, 24h, "a-old b-old c-new", true),
    (3, 264h, 24h, "a-old", false),
    (3, 24h, 24h, "a-new", false),
    (3, 240h, 168h, "a-old", false),
  )

  terms_then = Terms { min_sources, long_wait }
  expect may_release_under(Promise { period, terms: terms_then }, ids.split(' ').list())
    == is_allowed
}

test "a promise is the operator's settings, and never changes" {
  weaker = Promise { ..promise, period: 1h }
  id = each("c-draft", "c-new")
  expect not may("c", state => {
    _ = state.submissions.update(key_of(id), submission => {
      submission.confirmed_at = submission.confirmed_at else today
      submission.promise = weaker
    })
  })

  expect not may("", state => state.first_opening = none)
  expect may_from(State {}, "", state => state.first_opening = box().first_opening)
  expect not may_from(State {}, "", state => state.first_opening = FirstOpening {
    ..opening,
    promise: weaker,
  })

  expect not may_from(
    State { first_opening: FirstOpening { ..opening, promise: weaker } },
    "",
    state => state.first_opening = box().first_opening,
  )
}

fn may_release_as(user_id: Str, id: Str, change: fn(edit Batch)) -> Bool {
  var batch = batch_of([id])
  change(edit batch)
  may(user_id, state => {
    state.submissions.remove(key_of(id))
    state.batches.insert("new", batch)
  })
}

test "a batch can't bring terms or a date of its own, be empty, or be set off by a source" {
  expect may_release_as("", "a-old", _ => {})
  expect not may_release_as("", "a-new", batch => batch.terms.long_wait = 0s)
  expect not may_release_as("", "a-old", batch => batch.terms.min_sources = 2)
  expect not may_release_as("", "a-old", batch => batch.released_on = time.date(today - 248h))
  expect not may_release_as("b", "a-old", _ => {})
  expect not may_release([])
}

test "a document goes out with the kind that its submission had" {
  kind = each(Kind.all)
  expect may_release_as("", "a-old", batch => batch.documents[0].kind = kind) == (kind is :txt)
}

test "a draft is never released" { expect not may_release(["a-old", "b-old", "c-draft"]) }

test "a release neither loses nor repeats a file" {
  expect not may_move(["a-old"], [])
  expect not may_move([], ["a-old"])
  expect not may_move(["a-old"], ["a-old", "a-old"])
  expect not may_move(["a-old"], ["c-draft"])
}

test "a full batch can't be split in two" {
  expect not may("", state => {
    for id in ["a-old", "b-old", "c-new"] {
      state.submissions.remove(key_of(id))
      state.batches.insert(id, batch_of([id]))
    }
  })
}

test "a batch never changes" {
  expect not may("", state => state.batches.remove("earlier"))
  expect not may("", state => state.batches.put("earlier", batch_of([])))
}

test "a new source can't begin by allowing a small batch" {
  allows_small_batch = each(false, true)
  expect may("", state => state.sources.insert("d", Source {
    allows_small_batch,
    first_round: tonight,
  })) == not allows_small_batch
}

test "a token or a draft counts from the next round, and that never changes" {
  first_round: Moment? = each(none, some(today), some(tonight - 24h), some(tonight))
  source = Source { allows_small_batch: false, first_round }
  draft = Submission { ..submission_for("c-2", none), first_round }
  expect may("", state => state.sources.insert("d", source)) == (first_round == tonight)
  expect may("c", state => state.submissions.insert(key_of("c-2"), draft))
    == (first_round == tonight)
  expect may("c", state => state.sources.put("c", source)) == (first_round is none)
}

test "expiry takes only a draft or a token whose time is up, and never what's held or its token" {
  (is_expired, is_without_terms) = (each(false, true), each(false, true))
  since = today - 48h + if is_expired { 0ms } else { 1ms }
  first_round: Moment? = if is_without_terms { none } else { since }
  var before = box()
  if is_without_terms {
    before.first_opening = FirstOpening { promise, first_round: since }
  }

  for id in ["a", "d", "e"] {
    before.sources.put(id, Source { allows_small_batch: false, first_round })
  }

  for id in ["a-old", "e-draft"] {
    confirmed_at = before.submissions.get(key_of(id))?.confirmed_at
    before.submissions.put(key_of(id), Submission {
      ..submission_for(id, confirmed_at),
      first_round,
    })
  }

  expect may_from(before, "", state => state.submissions.remove(key_of("e-draft"))) == is_expired
  expect may_from(before, "", state => state.sources.remove("d")) == is_expired
  expect not may_from(before, "b", state => state.sources.remove("d"))
  expect not may_from(before, "", state => state.submissions.remove(key_of("a-old")))
  for id in ["a", "e"] {
    expect not may_from(before, "", state => state.sources.remove(id))
  }
}

test "no source can start a round" {
  user = each("c", "")
  round = UnfinishedRound { resumes_at: today }
  expect may(user, state => state.unfinished_rounds.put("release", round)) == (user == "")
}

test "only its source can add, confirm or withdraw a submission, or change their choice" {
  user = each("c", "b", "")
  is_owner = user == "c"
  expect may(user, state => state.submissions.put(key_of("c-2"), submission_for("c-2", none)))
    == is_owner
  expect may(
    user,
    state => state.submissions.put(key_of("c-draft"), submission_for("c-draft", today)),
  ) == is_owner
  expect may(user, state => state.submissions.remove(key_of("c-new"))) == is_owner
  expect may(user, state => state.sources.put("c", Source { allows_small_batch: true })) == is_owner
  expect not may(user, state => state.sources.remove("c"))
}

test "a submission can't skip being a draft, be backdated or have its file swapped" {
  expect not may("c", state => state.submissions.put(key_of("c-2"), submission_for("c-2", today)))
  expect not may(
    "c",
    state => state.submissions.put(key_of("c-draft"), submission_for("c-draft", today - 1h)),
  )
  expect not may(
    "c",
    state => state.submissions.put(key_of("c-draft"), submission_for("other", today)),
  )
}

test "a new draft has a kind, and no kind changes" {
  kindless = Submission { ..submission_for("c-2", none), kind: none }
  expect not may("c", state => state.submissions.put(key_of("c-2"), kindless))

  (user, id, kind) = (each("", "c"), each("c-draft", "c-new"), each(none, some(Kind.pdf)))
  expect not may(user, state => _ = state.submissions.update(key_of(id), row => row.kind = kind))
}

test "a submission from data without kinds may get a kind, but nothing else with it" {
  key = key_of(each("c-draft", "c-new"))
  var before = box()
  _ = before.submissions.update(key, row => row.kind = none)
  (user, is_backdated) = (each("", "b"), each(false, true))
  is_allowed = may_from(before, user, state => {
    _ = state.submissions.update(key, row => {
      row.kind = :pdf
      if is_backdated { row.confirmed_at = today - 999h }
    })
  })

  expect is_allowed == (user == "" and not is_backdated)
}
