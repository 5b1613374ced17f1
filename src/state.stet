// The stored data, and the rules that every change to it has to follow.
import error
import settings
import time
import server/attachments { File }
import server/rules
import server/saved_state { Tx }
import server/store
import ./kinds { Kind }
import ./promises
import ./release { Promise, Schedule, Terms }

// A source is known only by the SHA-256 hash of their token, in hex.
pub type SourceId = Text

// Here and in a submission, `first_round` is the first that was due after it was made, from which
// its expiry counts. An earlier version's rows have none.
pub data Source { allows_small_batch: Bool, first_round: Moment? = none }

// The index key of a row that has no `first_round`.
pub const earlier_version = Moment.epoch()

pub data SourceIndexes { first_round: store.Index<Moment> }

SourceIndexes is store.Indexes<SourceId, Source> {
  fn add_keys(edit self, _id: SourceId, source: Source) {
    @first_round.add(source.first_round else earlier_version)
  }
}

// A submission's source and its id.
pub type SubmissionKey = (SourceId, Text)

// A file that reporters can't see yet. It's a draft until it's confirmed, and is then held.
// `promise` is saved as it's confirmed. Read it with `kept_promise`, since older rows have none.
// An earlier version's rows get their `kind` as the server starts.
pub data Submission {
  file: File,
  kind: Kind? = none,
  has_warnings: Bool,
  confirmed_at: Moment? = none,
  promise: Promise? = none,
  first_round: Moment? = none,
}

// What stands in for the fields that an earlier version's rows lack. It's saved once, in place of
// rewriting those rows, for which a full server would have no room.
pub data FirstOpening { promise: Promise, first_round: Moment }

fn FirstOpening.new(schedule: Schedule, now: Moment) -> FirstOpening {
  FirstOpening { promise: schedule.promise(), first_round: schedule.next_round(now) }
}

pub fn Submission.kept_promise(self, first_opening: FirstOpening?) -> Promise {
  @promise else first_opening?.promise else panic("main saves the first opening")
}

pub fn Submission.document(self) -> Document {
  Document { file: @file, kind: @kind else panic("main saves every kind") }
}

// `held` goes by the random ids, so any part of it says nothing of tokens or times.
pub data SubmissionIndexes { held: store.Index<Text>, drafts: store.Index<Moment> }

SubmissionIndexes is store.Indexes<SubmissionKey, Submission> {
  fn add_keys(edit self, key: SubmissionKey, submission: Submission) {
    if submission.confirmed_at is none {
      @drafts.add(submission.first_round else earlier_version)
    } else {
      @held.add(key.1)
    }
  }
}

// What reporters get. It has no names, no times and no sources, so no route can show them any.
pub data Batch { released_on: time.Date, terms: Terms, documents: List<Document> }

// The kind is saved, and not found again for each reply, so that no later version can change it.
pub data Document { file: File, kind: Kind }

pub Batch is store.Row {
  version = 2
  fn upgrade(take old: BatchV1) -> Batch {
    documents = old.documents.map(file => Document { file, kind: :unknown })
    Batch { released_on: old.released_on, terms: old.terms, documents }
  }
}

data BatchV1 { released_on: time.Date, terms: Terms, documents: List<File> }
pub BatchV1 is store.Row

pub data BatchIndexes { released_on: store.Index<time.Date> }

BatchIndexes is store.Indexes<Text, Batch> {
  fn add_keys(edit self, _id: Text, batch: Batch) { @released_on.add(batch.released_on) }
}

// A round goes through these in order, with one or more changes for each.
pub type Stage = releasing | deleting_drafts | forgetting_tokens(cursor: Text)

// A round that has more to do. There's one at most for releasing, and one for expiring.
pub data UnfinishedRound { resumes_at: Moment, stage: Stage = :releasing }

pub data RoundIndexes { resumes: store.Due }

pub RoundIndexes is store.Indexes<Text, UnfinishedRound> {
  fn add_keys(edit self, _id: Text, round: UnfinishedRound) { @resumes.add(round.resumes_at) }
}

pub type State {
  pub sources: store.Table<SourceId, Source, store.InMemory, SourceIndexes> = store.Table(),
  pub submissions: store.Table<SubmissionKey, Submission, store.InMemory, SubmissionIndexes> =
    store.Table(),
  pub batches: store.Table<Text, Batch, store.InMemory, BatchIndexes> = store.Table(),
  pub unfinished_rounds: store.Table<Text, UnfinishedRound, store.InMemory, RoundIndexes> =
    store.Table(),
  pub first_opening: FirstOpening? = none,
}

pub State is store.Tables

pub const database = saved_state.Database<State>.new()

pub fn save_first_opening() {
  database.change(rules.no_caller(), (state, tx) => {
    tx.allow_when_full()
    if state.first_opening is none {
      state.first_opening = FirstOpening(settings.Given<Schedule>.get(), tx.now)
    }
  })
}

// A token may be forgotten after its request was signed in, so that gets the same refusal.
pub fn State.caller(self, id: Str) -> Source {
  @sources.get(id) else fail error.new(401, "sign in to do this", code: "bad_key")
}

pub fn State.allows_small_batch(self, id: Str) -> Bool {
  @sources.get(id)?.allows_small_batch else panic("a source stays while they have a submission")
}

pub fn State.has_expired(self, first_round: Moment?, schedule: Schedule, now: Moment) -> Bool {
  since = first_round else @first_opening?.first_round else panic("main saves the first opening")
  since <= now - schedule.keep_unused
}

pub State is saved_state.Stored {
  keeps_files = true
  keeps_jobs = true

  fn check_caller(self, user: saved_state.AppUser, _now: Moment) { _ = @caller(user.id) }

  fn rules(before: State, after: State, edit tx: Tx) {
    // A new table won't compile until it's listed here.
    State { sources, submissions, batches, unfinished_rounds, first_opening } = after

    // The terms are the operator's. A change that was judged by its own could make them up.
    schedule = settings.Given<Schedule>.get()

    kept_first_opening = tx.keeps_rule(
      "the first opening has the operator's settings, and never changes",
      first_opening == before.first_opening
        or (before.first_opening is none and first_opening == FirstOpening(schedule, tx.now)),
    )
    proved require kept_first_opening

    is_own_choice = sources.all_changes(before.sources, (id, was, now) => {
      source = now else return true
      earlier = was
        else return source
          == Source { allows_small_batch: false, first_round: schedule.next_round(tx.now) }

      id == tx.user_id and source.first_round == earlier.first_round
    })

    kept_own_choice = tx.keeps_rule(
      "a token counts from the next round, and only its source can allow or forbid a small batch",
      is_own_choice,
    )
    proved require kept_own_choice

    is_unused_token = sources.all_changes(before.sources, (id, was, now) => {
      now is not none
        or (tx.user_id == ""
          and before.has_expired(was?.first_round, schedule, tx.now)
          and submissions.count_under(id) == 0)
    })

    kept_unused_token =
      tx.keeps_rule("a token stays until it has expired and has no submission", is_unused_token)
    proved require kept_unused_token

    is_expired_draft = submissions.all_changes(before.submissions, (key, was, now) => {
      submission = was else return true
      now is not none
        or key.0 == tx.user_id
        or submission.confirmed_at is not none
        or before.has_expired(submission.first_round, schedule, tx.now)
    })

    kept_expired_draft =
      tx.keeps_rule("a draft stays until it's withdrawn or has expired", is_expired_draft)
    proved require kept_expired_draft

    // A round, which has no user, may remove anyone's. The rules on drafts and releases cover that.
    is_own_submission = submissions.all_changes(before.submissions, (key, was, now) => {
      key.0 == tx.user_id or (tx.user_id == "" and (now is none or only_gains_kind(was, now)))
    })

    kept_own_submission =
      tx.keeps_rule("only its source can add, confirm or withdraw a submission", is_own_submission)
    proved require kept_own_submission

    is_only_confirmed = submissions.all_changes(before.submissions, (_, was, now) => {
      edited = now else return true
      draft = was
        else return edited.confirmed_at is none
          and edited.kind is not none
          and edited.first_round == schedule.next_round(tx.now)
      only_gains_kind(was, now)
        or (draft.confirmed_at is none
          and edited == Submission { ..draft, confirmed_at: tx.now, promise: schedule.promise() })
    })

    kept_only_confirmed = tx.keeps_rule(
      "a submission begins as a draft with a kind, and is only edited to get a kind that it lacked or to be confirmed under the operator's settings",
      is_only_confirmed,
    )
    proved require kept_only_confirmed

    kept_batches =
      tx.keeps_rule("a batch never changes", batches.all_old_rows(before.batches, _ => false))
    proved require kept_batches

    is_rounds_own =
      unfinished_rounds.all_changes(before.unfinished_rounds, (_, _, _) => tx.user_id == "")
    kept_rounds_own = tx.keeps_rule("no source can start or stop a round", is_rounds_own)
    proved require kept_rounds_own

    (taken, released) = (taken_submissions(before, after, tx.user_id), new_batches(before, after))
    tx.guard_rule(
      "the held submissions that are taken from their sources are just what's in the new batch",
      released.size <= 1
        and summaries(taken.map(((_, submission)) => submission.document()))
          == summaries(released.flat_map(batch => copy batch.documents)),
    )

    tx.guard_rule(
      "a submission goes out below its minimum only after its long wait, if its source allowed it",
      meets_terms(before, taken, schedule, tx.now),
    )

    is_plain_batch = batches.all_changes(before.batches, (_, _, now) => {
      batch = now else return true
      batch.released_on == time.date(tx.now)
        and batch.terms == schedule.terms
        and not batch.documents.is_empty()
        and tx.user_id == ""
    })

    kept_plain_batch = tx.keeps_rule(
      "a batch has documents, today's date and the operator's terms, and no source sets it off",
      is_plain_batch,
    )
    proved require kept_plain_batch

    // This is the proof of the two rules that are only guarded above. Only tests skip it.
    if not tx.skips_proof {
      proved require promises.releases_nothing(before, after, tx.user_id)
        or promises.is_fair_release(before, after, schedule, tx.now)
    }
  }
}

fn only_gains_kind(was: Submission?, now: Submission?) -> Bool {
  now is some(edited) and was == Submission { ..edited, kind: none }
}

// Returns the held submissions that a change removed, other than those that `user_id` withdrew.
fn taken_submissions(before: State, after: State, user_id: Str) -> List<(SourceId, Submission)> {
  var taken = List<(SourceId, Submission)>()
  _ = after.submissions.all_changes(before.submissions, (key, was, now) => {
    if was is some(submission)
        and submission.confirmed_at is not none
        and now is none
        and key.0 != user_id {
      taken.push((key.0, submission))
    }

    true
  })

  taken
}

fn new_batches(before: State, after: State) -> List<Batch> {
  var added = List<Batch>()
  _ = after.batches.all_changes(before.batches, (_, was, now) => {
    if was is none and now is some(batch) { added.push(batch) }
    true
  })

  added
}

fn summaries(documents: [Document]) -> List<(Text, Int)> {
  documents.map(document => (copy document.file.sha256, Int(document.kind))).sorted()
}

// This judges from the stored rows, so it also covers the code that feeds `release.choose_batch`.
fn meets_terms(
  state: State,
  taken: [(SourceId, Submission)],
  schedule: Schedule,
  now: Moment,
) -> Bool {
  source_count = Set.of(taken.map(((source, _)) => copy source)).size
  taken.all(((source, submission)) => {
    confirmed_at = submission.confirmed_at else return false
    kept = submission.kept_promise(state.first_opening)
    [kept.terms, schedule.terms].all(terms => source_count >= terms.min_sources)
      or (state.allows_small_batch(source)
        and [kept.terms, schedule.terms].all(
          terms => confirmed_at < (now - terms.long_wait).round_down(kept.period)
        ))
  })
}
