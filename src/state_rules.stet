// The condition of each rule that `State.rules` lists. Each says whether a change follows its rule,
// so it's true of one that touches none of the rows that the rule is about. The proved ones are
// `inline`, since a proof can't otherwise follow the rows through a loop that edits them.
import time
import ./release { Schedule }
import ./state { Batch, Document, FirstOpening, Source, SourceId, State, Submission }

// `user_id` is the source that the change is made for. It's empty in a round, a public route or
// main.
pub data Change {
  before: read State,
  after: read State,
  user_id: Text,
  now: Moment,
  schedule: Schedule,
}

pub inline fn Change.keeps_first_opening(self) -> Bool {
  @after.first_opening == @before.first_opening
    or (@before.first_opening is none and @after.first_opening == FirstOpening(@schedule, @now))
}

pub inline fn Change.leaves_choices_to_sources(self) -> Bool {
  @after.sources.all_changes(@before.sources, (id, old_row, new_row) => {
    source = new_row else return true
    was = old_row
      else return source
        == Source { allows_small_batch: false, first_round: @schedule.next_round(@now) }
    id == @user_id and source.first_round == was.first_round
  })
}

pub inline fn Change.keeps_live_tokens(self) -> Bool {
  @after.sources.all_changes(@before.sources, (id, old_row, new_row) => {
    new_row is not none
      or (@user_id == ""
        and @before.has_expired(old_row?.first_round, @schedule, @now)
        and @after.submissions.count_under(id) == 0)
  })
}

pub inline fn Change.keeps_live_drafts(self) -> Bool {
  @after.submissions.all_changes(@before.submissions, (key, old_row, new_row) => {
    submission = old_row else return true
    new_row is not none
      or key.0 == @user_id
      or submission.confirmed_at is not none
      or @before.has_expired(submission.first_round, @schedule, @now)
  })
}

// A round, which has no user, may remove anyone's. The rules on drafts and releases cover that.
pub inline fn Change.leaves_submissions_to_sources(self) -> Bool {
  @after.submissions.all_changes(@before.submissions, (key, old_row, new_row) => {
    key.0 == @user_id or (@user_id == "" and (new_row is none or only_gains_kind(old_row, new_row)))
  })
}

pub inline fn Change.makes_only_allowed_edits(self) -> Bool {
  @after.submissions.all_changes(@before.submissions, (_, old_row, new_row) => {
    edited = new_row else return true
    draft = old_row
      else return edited.confirmed_at is none
        and edited.kind is not none
        and edited.first_round == @schedule.next_round(@now)
    only_gains_kind(old_row, new_row)
      or (draft.confirmed_at is none
        and edited == Submission { ..draft, confirmed_at: @now, promise: @schedule.promise() })
  })
}

fn only_gains_kind(old_row: Submission?, new_row: Submission?) -> Bool {
  new_row is some(edited) and old_row == Submission { ..edited, kind: none }
}

pub inline fn Change.keeps_old_batches(self) -> Bool {
  @after.batches.all_old_rows(@before.batches, _ => false)
}

pub inline fn Change.leaves_rounds_to_server(self) -> Bool {
  @after.unfinished_rounds.all_changes(@before.unfinished_rounds, (_, _, _) => @user_id == "")
}

pub inline fn Change.adds_only_plain_batches(self) -> Bool {
  @after.batches.all_changes(@before.batches, (_, _, new_row) => {
    batch = new_row else return true
    batch.released_on == time.date(@now)
      and batch.terms == @schedule.terms
      and not batch.documents.is_empty()
      and @user_id == ""
  })
}

// Returns the held submissions that were removed, other than those that the user withdrew.
pub fn Change.taken_submissions(self) -> List<(SourceId, Submission)> {
  var taken = List<(SourceId, Submission)>()
  _ = @after.submissions.all_changes(@before.submissions, (key, old_row, new_row) => {
    if old_row is some(submission)
        and submission.confirmed_at is not none
        and new_row is none
        and key.0 != @user_id {
      taken.push((key.0, submission))
    }

    true
  })

  taken
}

pub fn Change.releases_just(self, taken: [(SourceId, Submission)]) -> Bool {
  released = @new_batches()
  released.size <= 1
    and summaries(taken.map(((_, submission)) => submission.document()))
      == summaries(released.flat_map(batch => copy batch.documents))
}

fn Change.new_batches(self) -> List<Batch> {
  var added = List<Batch>()
  _ = @after.batches.all_changes(@before.batches, (_, old_row, new_row) => {
    if old_row is none and new_row is some(batch) { added.push(batch) }
    true
  })

  added
}

fn summaries(documents: [Document]) -> List<(Text, Int)> {
  documents.map(document => (copy document.file.sha256, Int(document.kind))).sorted()
}

// This judges from the stored rows, so it also covers the code that feeds `release.choose_batch`.
pub fn Change.meets_terms(self, taken: [(SourceId, Submission)]) -> Bool {
  source_count = Set.of(taken.map(((source, _)) => copy source)).size
  taken.all(((source, submission)) => {
    confirmed_at = submission.confirmed_at else return false
    kept = submission.kept_promise(@before.first_opening)
    [kept.terms, @schedule.terms].all(terms => source_count >= terms.min_sources)
      or (@before.allows_small_batch(source)
        and [kept.terms, @schedule.terms].all(
          terms => confirmed_at < (@now - terms.long_wait).round_down(kept.period)
        ))
  })
}
