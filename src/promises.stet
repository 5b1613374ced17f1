// What a release promises its sources, in terms of the stored rows. Only proofs use this, and it
// shares no function with the code that it judges.
import ./release { Schedule }
import ./state { State, SubmissionKey }

// What's released is fair, and nothing that could fairly be released stays behind.
pub spec fn is_round(before: State, after: State, schedule: Schedule, now: Moment) -> Bool {
  (identical(after, before) or is_fair_release(before, after, schedule, now))
    and leaves_nothing_due(before, after, schedule, now)
}

// No batch has changed, and nor has any submission but those of `user_id`.
pub spec fn releases_nothing(before: State, after: State, user_id: Str) -> Bool {
  identical(after.batches, before.batches) and every key: SubmissionKey {
    key.0 == user_id or identical(after.submissions.row(key), before.submissions.row(key))
  }
}

// Rules 1, 2, 4 and 5: one batch is added, of confirmed files that the terms let out together.
pub spec fn is_fair_release(before: State, after: State, schedule: Schedule, now: Moment) -> Bool {
  any keys: List<SubmissionKey> {
    any id: Text {
      moves_to_batch(before, after, keys, id) and meets_terms(before, keys, schedule, now)
    }
  }
}

// Whether the submissions at `keys`, and no others, were removed, and their files became the
// documents of the only new batch, once each and unchanged.
pub spec fn moves_to_batch(before: State, after: State, keys: [SubmissionKey], id: Text) -> Bool {
  batch = after.batches.row(id) else return false
  before.batches.row(id) is none
    and after.batches.differs_only_at(before.batches, id)
    and keys.all_distinct(key => key)
    and batch.documents.size == keys.size
    and every at, key in keys {
      before.submissions.row(key) is some(submission)
        and submission.confirmed_at is not none
        and submission.file == batch.documents[at]
    }
    and every key: SubmissionKey {
      after.submissions.row(key) == if keys.has(key) { none } else { before.submissions.row(key) }
    }
}

pub spec fn meets_terms(
  state: State,
  keys: [SubmissionKey],
  schedule: Schedule,
  now: Moment,
) -> Bool {
  has_enough_sources(keys, schedule)
    or every key in keys { may_go_alone(state, key, schedule, now) }
}

pub spec fn has_enough_sources(keys: [SubmissionKey], schedule: Schedule) -> Bool {
  SpecSet.of(keys.map(key => key.0)).size() >= schedule.terms.min_sources
}

// Whether a submission's source allows a small batch, and the long wait has passed since the first
// round that was due after they confirmed it.
pub spec fn may_go_alone(
  state: State,
  key: SubmissionKey,
  schedule: Schedule,
  now: Moment,
) -> Bool {
  state.sources.row(key.0)?.allows_small_batch == true
    and state.submissions.row(key)?.confirmed_at is some(confirmed_at)
    and now - (confirmed_at.round_down(schedule.period) + schedule.period)
      >= schedule.terms.long_wait
}

// Counting from a round cuts nobody's wait short.
pub proof fn wait_is_never_short(
  state: State,
  key: SubmissionKey,
  schedule: Schedule,
  now: Moment,
) {
  claim if may_go_alone(state, key, schedule, now) {
    state.submissions.row(key)?.confirmed_at is some(confirmed_at)
      and now - confirmed_at >= schedule.terms.long_wait
  }
}

// Rule 5: whatever the terms would have let out together has gone.
pub spec fn leaves_nothing_due(
  before: State,
  after: State,
  schedule: Schedule,
  now: Moment,
) -> Bool {
  every keys: List<SubmissionKey> {
    if is_due(before, keys, schedule, now) {
      every key in keys { after.submissions.row(key) is none }
    }
  }
}

pub spec fn is_due(state: State, keys: [SubmissionKey], schedule: Schedule, now: Moment) -> Bool {
  every key in keys { is_held(state, key) } and meets_terms(state, keys, schedule, now)
}

pub spec fn is_held(state: State, key: SubmissionKey) -> Bool {
  state.submissions.row(key) is some(submission) and submission.confirmed_at is not none
}

pub proof fn count_no_more(few: [Text], many: [Text]) {
  claim if every source in few { many.has(source) } {
    SpecSet.of(few).size() <= SpecSet.of(many).size()
  }

  if every source in few { many.has(source) } {
    pigeonhole(SpecSet.of(few).keys(), source => source, SpecSet.of(many).keys())
  }
}
