// Releases batches in rounds, which keep to the clock. If a batch went out as soon as it had enough
// sources, a reporter who was watching would learn the moment at which the last of them confirmed.
import json { Json }
import settings
import time
import server/http
import server/jobs
import server/saved_state { Tx }
import server/verbs { Verbs }
import ./expiry
import ./ids
import ./promises
import ./release { Held, Schedule, Terms }
import ./state { database, Batch, Document, Stage, State, SubmissionKey, UnfinishedRound }

pub fn schedule_from_settings() -> Schedule {
  period = settings.duration("RELEASE_EVERY") else 24h
  if period < 1s {
    fail settings.invalid("RELEASE_EVERY", "has to be at least 1s")
  }

  if period < 1h {
    Log.line("WARNING: with RELEASE_EVERY under 1h, reporters can tell when a source called")
  }

  long_wait = settings.duration("LONG_WAIT") else (30 * 24h)
  if long_wait < period {
    fail settings.invalid("LONG_WAIT", "can't be shorter than RELEASE_EVERY")
  }

  keep_unused = settings.duration("KEEP_UNUSED") else (30 * 24h)
  if keep_unused < period {
    fail settings.invalid("KEEP_UNUSED", "can't be shorter than RELEASE_EVERY")
  }

  min_sources = release.MinSources.of(settings.int("MIN_SOURCES", min: 0) else 5)
    else fail settings.invalid("MIN_SOURCES", "has to be from 2 to 100")
  Schedule { period, terms: Terms { min_sources, long_wait }, keep_unused }
}

// A source needs these to choose well. How many others are waiting is never shown.
data TermsView is Json {
  min_sources: Int,
  long_wait_seconds: Int,
  release_every_seconds: Int,
  keep_unused_seconds: Int,
}

fn show_terms(_: http.Anyone) -> TermsView {
  schedule = settings.Given<Schedule>.get()
  TermsView {
    min_sources: schedule.terms.min_sources,
    long_wait_seconds: schedule.terms.long_wait.seconds(),
    release_every_seconds: schedule.period.seconds(),
    keep_unused_seconds: schedule.keep_unused.seconds(),
  }
}

pub fn add_routes(edit router: http.Router<Text>) {
  router.read("GET /terms", show_terms)

  period = settings.Given<Schedule>.get().period
  router.background(() => jobs.every(database, "release", period, begin_round))

  // Expiry follows each release. This starts it even if the release fails, as for lack of room.
  router.background(() => jobs.every(database, "expire", period, begin_expiry))
  router.background(
    () => jobs.when_due(
      database,
      state => state.unfinished_rounds.times(it => it.resumes),
      resume_round,
    )
  )
}

fn begin_round(edit state: State, edit tx: Tx) { advance_round(edit state, edit tx, :releasing) }

fn begin_expiry(edit state: State, edit tx: Tx) {
  advance_round(edit state, edit tx, :deleting_drafts)
}

fn resume_round(edit state: State, edit tx: Tx, id: Str) {
  round = state.unfinished_rounds.get(id) else panic("a row that's due is there")
  advance_round(edit state, edit tx, round.stage)
}

// A round releases one batch, unless the box is flooded. The box has no limit, since whoever filled
// it could watch for its last place to be taken.
fn advance_round(edit state: State, edit tx: Tx, stage: Stage) {
  tx.allow_when_full()  // A round only moves and removes, and a flood of drafts mustn't stop it.
  schedule = settings.Given<Schedule>.get()
  next: Stage? = match stage {
    :releasing => {
      has_more = is_flooded(state, schedule)
      release_batch(edit state, schedule, tx.now)
      if has_more { :releasing } else { :deleting_drafts }
    }
    :deleting_drafts => {
      has_more = expiry.delete_drafts(edit state, schedule, tx.now)
      if has_more { :deleting_drafts } else { :forgetting_tokens("") }
    }
    :forgetting_tokens(cursor) => expiry.forget_tokens(edit state, cursor, schedule, tx.now)
      .map(rest => Stage.forgetting_tokens(rest))
  }

  state.unfinished_rounds.remove(row_of(stage))
  if next is some(rest) {
    state.unfinished_rounds.put(row_of(rest), UnfinishedRound {
      resumes_at: tx.now + 1ms,
      stage: rest,
    })
  }
}

// An expiry that begins takes the place of one that's under way, and does all that it had left.
fn row_of(stage: Stage) -> Str {
  if stage is :releasing { "release" } else { "expire" }
}

fn is_flooded(state: State, schedule: Schedule) -> Bool {
  state.submissions.all_by(it => it.held).count() >= schedule.flood_size
}

fn release_batch(edit state: State, schedule: Schedule, now: Moment) {
  claim identical(state.sources, old state.sources)
  claim state.first_opening == old state.first_opening
  claim every id: Text {
    if state.batches.row(id) is some(batch) and (old state).batches.row(id) is none {
      batch.released_on == time.date(now)
        and batch.terms == schedule.terms
        and not batch.documents.is_empty()
    }
  }

  claim if is_flooded(old state, schedule) {
    promises.is_fair_release(old state, state, schedule, now)
  } else {
    promises.is_round(old state, state, schedule, now)
  }

  spec before = state
  held = candidates(state, schedule)
  var chosen = release.choose_batch(held, now)
  prove every due: List<SubmissionKey> {
    if not is_flooded(before, schedule) and promises.is_due(before, due, schedule, now) {
      every key in due {
        any each in chosen { each.key() == key }
      }
    }
  } by {
    prove if not is_flooded(before, schedule) and promises.is_due(before, due, schedule, now) {
      release.may_go_together(due.map(key => key.0), held, now)
    }
  }

  if chosen.is_empty() {
    if is_flooded(state, schedule) { panic("half of a flood has enough sources") }
    return
  }

  spec in_order = chosen
  release.shuffle(edit chosen)
  proof permutation_has_same_items(chosen, in_order)
  spec keys = chosen.map(each => each.key())
  prove promises.meets_terms(before, keys, schedule, now) by {
    promises.count_no_more(in_order.map(each => copy each.source), keys.map(key => key.0))
  }

  documents = take_documents(edit state, chosen)
  id = ids.new()
  state.batches.insert(id, Batch { released_on: time.date(now), terms: schedule.terms, documents })
  prove promises.moves_to_batch(before, state, keys, id)
}

// A submission's row is removed as its file joins the batch, so no row links the two afterward.
// No file is taken twice, since its row would be gone the second time.
fn take_documents(edit state: State, chosen: [Held]) -> List<Document> {
  claim identical(state.sources, old state.sources) and identical(state.batches, old state.batches)
  claim state.first_opening == old state.first_opening
  claim result.size == chosen.size and chosen.all_distinct(held => held.key())
  claim every at, held in chosen {
    (old state).submissions.row(held.key()) is some(submission)
      and submission.file == result[at].file
      and submission.kind == result[at].kind
  }

  claim every key: SubmissionKey {
    state.submissions.row(key)
      == if chosen.any(held => held.key() == key) { none } else { (old state).submissions.row(key) }
  }

  var documents = List<Document>()
  for at, held in chosen {
    invariant every key: SubmissionKey {
      state.submissions.row(key)
        == if chosen[..at].any(each => each.key() == key) {
          none
        } else {
          (old state).submissions.row(key)
        }
    }

    submission = state.submissions.get(held.key()) else panic("it was just listed")
    documents.push(submission.document())
    state.submissions.remove(held.key())
  }

  documents
}

// Returns every confirmed submission, and no draft. In a flood it returns a random part of them,
// and leaves at least as many, so that the round's last batch has enough sources too.
fn candidates(state: State, schedule: Schedule) -> List<Held> {
  claim every held in result {
    state.submissions.row(held.key())?.confirmed_at is some(confirmed_at)
      and promises.promise_to(state, held.key()) is some(kept)
      and held.terms == kept.own_terms(schedule.terms)
      and held.waiting_since == kept.wait_begins(confirmed_at)
      and state.sources.row(held.source)?.allows_small_batch == held.allows_small_batch
  }

  claim every key: SubmissionKey {
    if promises.is_held(state, key) and not is_flooded(state, schedule) {
      any held in result { held.key() == key }
    }
  }

  all_held = state.submissions.all_by(it => it.held)
  rows = if is_flooded(state, schedule) {
    all_held.limit(schedule.flood_size / 2).to_list()
  } else {
    all_held.to_list()
  }

  rows.map((((source, id), submission)) => {
    confirmed_at = submission.confirmed_at else panic("the index has no drafts")
    kept = submission.kept_promise(state.first_opening)
    Held {
      source,
      id,
      terms: kept.own_terms(schedule.terms),
      waiting_since: kept.wait_begins(confirmed_at),
      allows_small_batch: state.allows_small_batch(source),
    }
  })
}
