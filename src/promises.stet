// What a release promises its sources, in terms of the stored rows. Only proofs use this, and it
// shares no function with the code that it judges.
import ./release { Promise, Schedule }
import ./state { State, Submission, SubmissionKey }

// What's released is fair, and nothing that could fairly be released stays behind.
pub spec fn is_round(before: State, after: State, schedule: Schedule, now: Moment) -> Bool {
  (identical(after, before) or is_fair_release(before, after, schedule, now))
    and leaves_nothing_due(before, after, schedule, now)
}

// No batch has changed, and nor has any held submission but those of `user_id`, except to get a
// kind that it lacked.
pub spec fn releases_nothing(before: State, after: State, user_id: Str) -> Bool {
  identical(after.batches, before.batches) and every key: SubmissionKey {
    key.0 == user_id
      or identical(after.submissions.row(key), before.submissions.row(key))
      or (after.submissions.row(key) is some(submission)
        and before.submissions.row(key) == Submission { ..submission, kind: none })
      or (not is_held(before, key) and after.submissions.row(key) is none)
  }
}

// Rules 1, 2, 4 and 5: one batch is added, of confirmed files that the terms let out together.
pub spec fn is_fair_release(before: State, after: State, schedule: Schedule, now: Moment) -> Bool {
  any keys: List<SubmissionKey> {
    any id: Text {
      moves_to_batch(before, after, keys, id) and meets_terms(before, keys, schedule, now)
    }
  }
}

// Whether the submissions at `keys`, and no others, were removed, and their files became the
// documents of the only new batch, once each and unchanged.
pub spec fn moves_to_batch(before: State, after: State, keys: [SubmissionKey], id: Text) -> Bool {
  batch = after.batches.row(id) else return false
  before.batches.row(id) is none
    and after.batches.differs_only_at(before.batches, id)
    and keys.all_distinct(key => key)
    and batch.documents.size == keys.size
    and every at, key in keys {
      before.submissions.row(key) is some(submission)
        and submission.confirmed_at is not none
        and submission.file == batch.documents[at].file
        and submission.kind == batch.documents[at].kind
    }
    and every key: SubmissionKey {
      after.submissions.row(key) == if keys.has(key) { none } else { before.submissions.row(key) }
    }
}

pub spec fn meets_terms(
  state: State,
  keys: [SubmissionKey],
  schedule: Schedule,
  now: Moment,
) -> Bool {
  every key in keys {
    has_enough_sources(state, key, count_sources(keys), schedule)
      or may_go_alone(state, key, schedule, now)
  }
}

pub spec fn count_sources(keys: [SubmissionKey]) -> Int {
  SpecSet.of(keys.map(key => key.0)).size()
}

// The settings at a submission's confirmation, or in data without terms, at the first opening.
pub spec fn promise_to(state: State, key: SubmissionKey) -> Promise? {
  submission = state.submissions.row(key) else return none
  submission.promise else state.first_opening?.promise
}

pub spec fn has_enough_sources(
  state: State,
  key: SubmissionKey,
  source_count: Int,
  schedule: Schedule,
) -> Bool {
  promise_to(state, key) is some(kept)
    and source_count >= kept.terms.min_sources
    and source_count >= schedule.terms.min_sources
}

// Whether a submission's source allows a small batch, and both the promised long wait and the
// present one have passed since the first round that was due when they confirmed it.
pub spec fn may_go_alone(
  state: State,
  key: SubmissionKey,
  schedule: Schedule,
  now: Moment,
) -> Bool {
  confirmed_at = state.submissions.row(key)?.confirmed_at else return false
  kept = promise_to(state, key) else return false
  waited = now - (confirmed_at.round_down(kept.period) + kept.period)
  state.sources.row(key.0)?.allows_small_batch == true
    and waited >= kept.terms.long_wait
    and waited >= schedule.terms.long_wait
}

// Rule 1: whatever the settings are now, nothing goes out on weaker terms than it was promised, and
// counting from a round cuts nobody's wait short.
pub proof fn promise_is_kept(state: State, keys: [SubmissionKey], schedule: Schedule, now: Moment) {
  require meets_terms(state, keys, schedule, now)
  claim every key in keys {
    promise_to(state, key) is some(kept)
      and (count_sources(keys) >= kept.terms.min_sources
        or (state.sources.row(key.0)?.allows_small_batch == true
          and state.submissions.row(key)?.confirmed_at is some(confirmed_at)
          and now - confirmed_at >= kept.terms.long_wait))
  }

  // A batch that's below the operator's minimum needs everyone's consent.
  claim count_sources(keys) >= schedule.terms.min_sources
    or every key in keys { state.sources.row(key.0)?.allows_small_batch == true }
}

// Rule 5: whatever the terms would have let out together has gone.
pub spec fn leaves_nothing_due(
  before: State,
  after: State,
  schedule: Schedule,
  now: Moment,
) -> Bool {
  every keys: List<SubmissionKey> {
    if is_due(before, keys, schedule, now) {
      every key in keys { after.submissions.row(key) is none }
    }
  }
}

pub spec fn is_due(state: State, keys: [SubmissionKey], schedule: Schedule, now: Moment) -> Bool {
  every key in keys { is_held(state, key) } and meets_terms(state, keys, schedule, now)
}

pub spec fn is_held(state: State, key: SubmissionKey) -> Bool {
  state.submissions.row(key) is some(submission) and submission.confirmed_at is not none
}

pub proof fn count_no_more(few: [Text], many: [Text]) {
  claim if every source in few { many.has(source) } {
    SpecSet.of(few).size() <= SpecSet.of(many).size()
  }

  if every source in few { many.has(source) } {
    pigeonhole(SpecSet.of(few).keys(), source => source, SpecSet.of(many).keys())
  }
}
