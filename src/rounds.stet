// Releases batches in rounds, which keep to the clock. If a batch went out as soon as it had enough
// sources, a reporter who was watching would learn the moment at which the last of them confirmed.
import json { Json }
import settings
import time
import server/http
import server/jobs
import server/verbs { Verbs }
import ./ids
import ./release { Held, Schedule, Terms }
import ./state { database, Batch, State }

pub fn schedule_from_settings() -> Schedule {
  period = settings.duration("RELEASE_EVERY") else 24h
  if period < 1s {
    fail settings.invalid("RELEASE_EVERY", "has to be at least 1s")
  }

  if period < 1h {
    Log.line("WARNING: with RELEASE_EVERY under 1h, reporters can tell when a source called")
  }

  long_wait = settings.duration("LONG_WAIT") else (30 * 24h)
  if long_wait < period {
    fail settings.invalid("LONG_WAIT", "can't be shorter than RELEASE_EVERY")
  }

  min_sources = release.MinSources.of(settings.int("MIN_SOURCES", min: 0) else 5)
    else fail settings.invalid("MIN_SOURCES", "has to be from 2 to 100")
  Schedule { period, terms: Terms { min_sources, long_wait } }
}

// A source needs these to choose well. How many others are waiting is never shown.
data TermsView is Json { min_sources: Int, long_wait_seconds: Int, release_every_seconds: Int }

fn show_terms(_: http.Anyone) -> TermsView {
  schedule = settings.Given<Schedule>.get()
  TermsView {
    min_sources: schedule.terms.min_sources,
    long_wait_seconds: schedule.terms.long_wait.seconds(),
    release_every_seconds: schedule.period.seconds(),
  }
}

pub fn add_routes(edit router: http.Router<Text>) {
  router.read("GET /terms", show_terms)

  period = settings.Given<Schedule>.get().period
  router.background(() => jobs.every(database, "release", period, (state, tx) => {
    tx.allow_when_full()  // A round only moves files, and a flood of drafts mustn't stop it.
    run_round(edit state, settings.Given<Schedule>.get(), tx.now)
  }))
}

// A submission's row is removed as its file joins the batch, so no row links the two afterward.
fn run_round(edit state: State, schedule: Schedule, now: Moment) {
  var chosen = release.choose_batch(all_held(state, schedule), schedule.terms, now)
  if chosen.is_empty() { return }

  release.shuffle(edit chosen)
  var batch = Batch { released_on: time.date(now), terms: schedule.terms, documents: [] }
  for at, held in chosen {
    invariant batch.documents.size == at

    submission = state.submissions.get((held.source, held.id)) else panic("it was just listed")
    batch.documents.push(submission.file)
    state.submissions.remove((held.source, held.id))
  }

  state.batches.insert(ids.new(), batch)
}

fn all_held(state: State, schedule: Schedule) -> List<Held> {
  state.submissions.all_by(it => it.held).map(row => {
    (source, id) = row.key()
    Held {
      source,
      id,
      waiting_since: schedule.wait_begins(row.walk_key()),
      allows_small_batch: state.source(source).allows_small_batch,
    }
  })
}
