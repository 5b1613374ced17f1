// The stored data, and the list of the rules that every change to it has to follow.
//
// Two older forms of it still open, and test/ has a sample of each:
// - Data without kinds has no `kind` in its submissions or batches. missing_kinds.stet finds the
//   submissions' as the server starts.
// - Data without terms is older still. It also has no `promise` or `first_round` in any row, and
//   `FirstOpening` stands in for those.
import error
import settings
import time
import server/attachments { File }
import server/rules
import server/saved_state { Tx }
import server/store
import ./kinds { Kind }
import ./promises
import ./release { Promise, Schedule, Terms }
import ./state_rules { Change }

// A source is known only by the SHA-256 hash of their token, in hex.
pub type SourceId = Text

// Here and in a submission, `first_round` is the first that was due after it was made, from which
// its expiry counts. Data without terms has none.
pub data Source { allows_small_batch: Bool, first_round: Moment? = none }

// The index key of a row from data without terms.
pub const no_first_round = Moment.epoch()

pub data SourceIndexes { first_round: store.Index<Moment> }

SourceIndexes is store.Indexes<SourceId, Source> {
  fn add_keys(edit self, _id: SourceId, source: Source) {
    @first_round.add(source.first_round else no_first_round)
  }
}

// A submission's source and its id.
pub type SubmissionKey = (SourceId, Text)

// A file that reporters can't see yet. It's a draft until it's confirmed, and is then held.
// `promise` is saved as it's confirmed. Read it with `kept_promise`, since data without terms has
// none. `kind` is only none in data without kinds, until the server has started.
pub data Submission {
  file: File,
  kind: Kind? = none,
  has_warnings: Bool,
  confirmed_at: Moment? = none,
  promise: Promise? = none,
  first_round: Moment? = none,
}

// What stands in for the fields that data without terms lacks. It's saved once, in place of
// rewriting those rows, for which a full server would have no room.
pub data FirstOpening { promise: Promise, first_round: Moment }

pub fn FirstOpening.new(schedule: Schedule, now: Moment) -> FirstOpening {
  FirstOpening { promise: schedule.promise(), first_round: schedule.next_round(now) }
}

pub fn Submission.kept_promise(self, first_opening: FirstOpening?) -> Promise {
  @promise else first_opening?.promise else panic("main saves the first opening")
}

pub fn Submission.document(self) -> Document {
  Document { file: @file, kind: @kind else panic("main saves every kind") }
}

// `held` goes by the random ids, so any part of it says nothing of tokens or times.
pub data SubmissionIndexes { held: store.Index<Text>, drafts: store.Index<Moment> }

SubmissionIndexes is store.Indexes<SubmissionKey, Submission> {
  fn add_keys(edit self, key: SubmissionKey, submission: Submission) {
    if submission.confirmed_at is none {
      @drafts.add(submission.first_round else no_first_round)
    } else {
      @held.add(key.1)
    }
  }
}

// What reporters get. It has no names, no times and no sources, so no route can show them any.
pub data Batch { released_on: time.Date, terms: Terms, documents: List<Document> }

// The kind is saved, and not found again for each reply, so that no later version can change it.
pub data Document { file: File, kind: Kind }

pub Batch is store.Row {
  version = 2
  fn upgrade(take old: BatchV1) -> Batch {
    documents = old.documents.map(file => Document { file, kind: :unknown })
    Batch { released_on: old.released_on, terms: old.terms, documents }
  }
}

// A batch in data without kinds.
data BatchV1 { released_on: time.Date, terms: Terms, documents: List<File> }
pub BatchV1 is store.Row

pub data BatchIndexes { released_on: store.Index<time.Date> }

BatchIndexes is store.Indexes<Text, Batch> {
  fn add_keys(edit self, _id: Text, batch: Batch) { @released_on.add(batch.released_on) }
}

// A round goes through these in order, with one or more changes for each.
pub type Stage = releasing | deleting_drafts | forgetting_tokens(cursor: Text)

// A round that has more to do. There's one at most for releasing, and one for expiring.
pub data UnfinishedRound { resumes_at: Moment, stage: Stage = :releasing }

pub data RoundIndexes { resumes: store.Due }

pub RoundIndexes is store.Indexes<Text, UnfinishedRound> {
  fn add_keys(edit self, _id: Text, round: UnfinishedRound) { @resumes.add(round.resumes_at) }
}

pub type State {
  pub sources: store.Table<SourceId, Source, store.InMemory, SourceIndexes> = store.Table(),
  pub submissions: store.Table<SubmissionKey, Submission, store.InMemory, SubmissionIndexes> =
    store.Table(),
  pub batches: store.Table<Text, Batch, store.InMemory, BatchIndexes> = store.Table(),
  pub unfinished_rounds: store.Table<Text, UnfinishedRound, store.InMemory, RoundIndexes> =
    store.Table(),
  pub first_opening: FirstOpening? = none,
}

pub State is store.Tables

pub const database = saved_state.Database<State>.new()

pub fn save_first_opening() {
  database.change(rules.no_caller(), (state, tx) => {
    tx.allow_when_full()
    if state.first_opening is none {
      state.first_opening = FirstOpening(settings.Given<Schedule>.get(), tx.now)
    }
  })
}

// A token may be forgotten after its request was signed in, so that gets the same refusal.
pub fn State.caller(self, id: Str) -> Source {
  @sources.get(id) else fail error.new(401, "sign in to do this", code: "bad_key")
}

pub fn State.allows_small_batch(self, id: Str) -> Bool {
  @sources.get(id)?.allows_small_batch else panic("a source stays while they have a submission")
}

pub fn State.has_expired(self, first_round: Moment?, schedule: Schedule, now: Moment) -> Bool {
  since = first_round else @first_opening?.first_round else panic("main saves the first opening")
  since <= now - schedule.keep_unused
}

pub State is saved_state.Stored {
  keeps_files = true
  keeps_jobs = true

  fn check_caller(self, user: saved_state.AppUser, _now: Moment) { _ = @caller(user.id) }

  // A rule is only proved of every route and job if its `proved require` is in this function.
  fn rules(before: State, after: State, edit tx: Tx) {
    // A new table won't compile until it's listed here.
    State { sources: _, submissions: _, batches: _, unfinished_rounds: _, first_opening: _ } = after

    // The terms are the operator's. A change that was judged by its own could make them up.
    schedule = settings.Given<Schedule>.get()
    change = Change { before, after, user_id: tx.user_id, now: tx.now, schedule }

    var kept = tx.keeps_rule(
      "the first opening has the operator's settings, and never changes",
      change.keeps_first_opening(),
    )
    proved require kept

    kept = tx.keeps_rule(
      "a token counts from the next round, and only its source can allow or forbid a small batch",
      change.leaves_choices_to_sources(),
    )
    proved require kept

    kept = tx.keeps_rule(
      "a token stays until it has expired and has no submission",
      change.keeps_live_tokens(),
    )
    proved require kept

    kept =
      tx.keeps_rule("a draft stays until it's withdrawn or has expired", change.keeps_live_drafts())
    proved require kept

    kept = tx.keeps_rule(
      "only its source can add, confirm or withdraw a submission",
      change.leaves_submissions_to_sources(),
    )
    proved require kept

    kept = tx.keeps_rule(
      "a submission begins as a draft with a kind, and is only edited to get a kind that it lacked or to be confirmed under the operator's settings",
      change.makes_only_allowed_edits(),
    )
    proved require kept

    kept = tx.keeps_rule("a batch never changes", change.keeps_old_batches())
    proved require kept

    kept = tx.keeps_rule("no source can start or stop a round", change.leaves_rounds_to_server())
    proved require kept

    taken = change.taken_submissions()
    tx.guard_rule(
      "the held submissions that are taken from their sources are just what's in the new batch",
      change.releases_just(taken),
    )
    tx.guard_rule(
      "a submission goes out below its minimum only after its long wait, if its source allowed it",
      change.meets_terms(taken),
    )

    kept = tx.keeps_rule(
      "a batch has documents, today's date and the operator's terms, and no source sets it off",
      change.adds_only_plain_batches(),
    )
    proved require kept

    // This is the proof of the two rules that are only guarded above. Only tests skip it.
    if not tx.skips_proof {
      proved require promises.releases_nothing(before, after, tx.user_id)
        or promises.is_fair_release(before, after, schedule, tx.now)
    }
  }
}
