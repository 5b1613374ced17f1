// Reads and changes a source's own rows of submissions. Each route of submissions.stet calls just
// one of these `_own` functions, and privacy.stet proves that they don't depend on other sources.
import error
import json { Json }
import ./promises
import ./release { Schedule, Terms }
import ./state { FirstOpening, State, Submission }

pub const max_submissions_per_source = 100

pub type Status = draft | held

// Only a held submission has terms.
pub data SubmissionView is Json {
  id: Text,
  status: Status,
  size: Int,
  has_warnings: Bool,
  min_sources: Int? = none,
  long_wait_seconds: Int? = none,
}

fn draft_view(id: Str, draft: Submission) -> SubmissionView {
  SubmissionView {
    id,
    status: :draft,
    size: draft.file.blob.size,
    has_warnings: draft.has_warnings,
  }
}

fn view(
  id: Str,
  submission: Submission,
  first_opening: FirstOpening?,
  present: Terms,
) -> SubmissionView {
  if submission.confirmed_at is none { return draft_view(id, submission) }
  terms = submission.kept_promise(first_opening).own_terms(present)
  SubmissionView {
    ..draft_view(id, submission),
    status: :held,
    min_sources: terms.min_sources,
    long_wait_seconds: terms.long_wait.seconds(),
  }
}

pub fn add_own(edit state: State, source: Str, id: Str, draft: Submission) -> SubmissionView {
  if state.submissions.count_under(source) >= max_submissions_per_source {
    fail error.conflict("This token has too many unreleased submissions.", code: "over_quota")
  }

  state.submissions.insert((source, id), draft)
  draft_view(id, draft)
}

pub data SubmissionList is Json { submissions: List<SubmissionView> }

pub fn list_own(state: State, source: Str, present: Terms) -> SubmissionList {
  // It has just the source's own rows, in the order of their ids, so no other row affects it.
  claim every shown in result.submissions {
    state.submissions.row((source, shown.id)) is some(submission)
      and shown == view(shown.id, submission, state.first_opening, present)
  }

  claim every id: Text {
    if state.submissions.row((source, id)) is not none {
      any shown in result.submissions { shown.id == id }
    }
  }

  claim every at in 1..result.submissions.size {
    result.submissions[at - 1].id < result.submissions[at].id
  }

  own = state.submissions.all().under(source).to_list()
  SubmissionList {
    submissions: own.map(
      ((key, submission)) => view(key.1, submission, state.first_opening, present)
    ),
  }
}

fn own_submission(state: State, source: Str, id: Str) -> Submission {
  state.submissions.get((source, id)) else fail error.new(
    404,
    "There's no such submission. If it was held, it may have been released.",
    code: "not_found",
  )
}

pub fn confirm_own(
  edit state: State,
  source: Str,
  id: Str,
  accepts_warnings: Bool,
  schedule: Schedule,
  now: Moment,
) -> SubmissionView {
  // A source can confirm their own draft whatever others have sent, but has to accept any warnings.
  claim if (old state).submissions.row((source, id)) is some(was) {
    succeeds == (was.confirmed_at is not none or accepts_warnings or not was.has_warnings)
  } else {
    fails
  }

  // Once they're told that it's held, it is, and their other submissions are as they were.
  claim if succeeds { promises.is_held(state, (source, id)) }
  claim state.submissions.differs_only_at(old state.submissions, (source, id))

  var submission = own_submission(state, source, id)
  if submission.confirmed_at is none {
    if submission.has_warnings and not accepts_warnings {
      fail error.conflict(
        "This file has warnings. Withdraw it, or send accepts_warnings.",
        code: "has_warnings",
      )
    }

    submission.confirmed_at = now
    submission.promise = schedule.promise()
    state.submissions.put((source, id), submission)
  }

  view(id, submission, state.first_opening, schedule.terms)
}

pub fn withdraw_own(edit state: State, source: Str, id: Str) {
  // A source can always withdraw what hasn't been released, and loses nothing else by it.
  claim succeeds == ((old state).submissions.row((source, id)) is not none)
  claim state.submissions.row((source, id)) is none
  claim state.submissions.differs_only_at(old state.submissions, (source, id))

  _ = own_submission(state, source, id)
  state.submissions.remove((source, id))
}
