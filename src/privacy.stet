// Proves that what a reporter or a source is sent doesn't depend on what's kept from them. Nothing
// calls this code.
import error
import ./promises
import ./release { Schedule }
import ./reporters
import ./state { Source, State, Submission, SubmissionKey }
import ./submission_rows { SubmissionView, add_own, confirm_own, withdraw_own }

type Outcome<T> = replied(T) | refused(error.Error)

fn outcome<T>(reply: fn() -> T fails error.Error) -> Outcome<T> {
  :replied(reply() catch refusal { return :refused(refusal) })
}

// ## What reporters are sent

// Rules 3 and 4: two boxes with the same batches give reporters the same replies and refusals,
// whatever their sources, drafts and held submissions. Add a line for each new route.
pub fn reporters_see_only_batches(
  a: State,
  edit b: State,
  cursor: Str,
  id: Str,
  name: Str,
) -> ProofOnly<Bool> fails nothing {
  claim result

  b.batches = copy a.batches
  pages = (reporters.batch_page(a, cursor), reporters.batch_page(b, cursor))
  contents =
    (outcome(() => reporters.batch_contents(a, id)), outcome(() => reporters.batch_contents(b, id)))
  downloads = (
    outcome(() => reporters.find_download(a, id, name)),
    outcome(() => reporters.find_download(b, id, name)),
  )
  proof_only(
    identical(pages.0, pages.1)
      and identical(contents.0, contents.1)
      and identical(downloads.0, downloads.1)
  )
}

// ## What a source is sent

// Each route with which a source reads or changes the stored data. Add a case for each new one.
// The list of submissions has claims of its own, on `submission_rows.list_own`.
pub type SourceCall =
  | show_choice
  | upload(id: Text, draft: Submission)
  | confirm(id: Text, accepts_warnings: Bool, schedule: Schedule, now: Moment)
  | withdraw(id: Text)

type SourceReply = choice(Source) | submission(SubmissionView) | empty

fn reply_to(edit state: State, source: Str, call: SourceCall) -> SourceReply {
  match call {
    :show_choice => :choice(state.caller(source))
    :upload(id, draft) => :submission(add_own(edit state, source, id, draft))
    :confirm(id, accepts_warnings, schedule, now) =>
      :submission(confirm_own(edit state, source, id, accepts_warnings, schedule, now))
    :withdraw(id) => {
      withdraw_own(edit state, source, id)
      :empty
    }
  }
}

// Rule 4: adding, changing or removing another source's submission, and setting their choice, makes
// no difference to a source's reply or refusal.
pub fn sources_see_only_their_own(
  edit a: State,
  edit b: State,
  source: Str,
  call: SourceCall,
  other: SubmissionKey,
  others_submission: Submission?,
  others_choice: Source,
) -> ProofOnly<Bool> fails nothing {
  claim result

  if other.0 == source { return proof_only(true) }
  b = copy a
  b.sources.put(other.0, others_choice)
  if others_submission is some(submission) {
    b.submissions.put(other, submission)
  } else {
    b.submissions.remove(other)
  }

  first = outcome(() => reply_to(edit a, source, call))
  second = outcome(() => reply_to(edit b, source, call))
  proof_only(identical(first, second))
}

// ## What a round releases

// The stored data, with the keys of all that it holds.
pub data DropBox { state: State, held: List<SubmissionKey> }

spec fn DropBox.lists_all_held(self) -> Bool {
  every key: SubmissionKey { @held.has(key) == promises.is_held(@state, key) }
}

// Whether two boxes' held submissions pair up: each has been confirmed in time for the same round,
// under the same settings and choice, and shares its token with the same others. The tokens, the
// ids, the times within a round, the drafts and the earlier batches may all differ.
pub spec fn look_alike(a: DropBox, b: DropBox) -> Bool {
  a.lists_all_held()
    and b.lists_all_held()
    and same_grouping(a.held.map(key => key.0), b.held.map(key => key.0))
    and every at, key in a.held {
      other = b.held[at]
      a.state.sources.row(key.0)?.allows_small_batch
          == b.state.sources.row(other.0)?.allows_small_batch
        and a.state.submissions.row(key)?.confirmed_at is some(one)
        and b.state.submissions.row(other)?.confirmed_at is some(another)
        and promises.promise_to(a.state, key) is some(kept)
        and promises.promise_to(b.state, other) == kept
        and one.round_down(kept.period) == another.round_down(kept.period)
    }
}

spec fn same_grouping(a: [Text], b: [Text]) -> Bool {
  a.size == b.size and every i in 0..a.size {
    every j in 0..i { (a[i] == a[j]) == (b[i] == b[j]) }
  }
}

// Rule 3: a round releases the same submissions from two boxes that look alike.
pub proof fn alike_boxes_release_alike(
  a: DropBox,
  a_after: State,
  b: DropBox,
  b_after: State,
  schedule: Schedule,
  now: Moment,
) {
  require look_alike(a, b)
  require promises.is_round(a.state, a_after, schedule, now),
    promises.is_round(b.state, b_after, schedule, now)
  claim every at, key in a.held {
    (a_after.submissions.row(key) is none) == (b_after.submissions.row(b.held[at]) is none)
  }

  releases_no_less(a, a_after, b, b_after, schedule, now)
  releases_no_less(b, b_after, a, a_after, schedule, now)
}

// The partners of what `a` releases may go out together, so `b` doesn't leave them behind.
proof fn releases_no_less(
  a: DropBox,
  a_after: State,
  b: DropBox,
  b_after: State,
  schedule: Schedule,
  now: Moment,
) {
  require look_alike(a, b)
  require promises.is_round(a.state, a_after, schedule, now),
    promises.is_round(b.state, b_after, schedule, now)
  claim every at, key in a.held {
    if a_after.submissions.row(key) is none { b_after.submissions.row(b.held[at]) is none }
  }

  prove every keys: List<SubmissionKey> {
    if promises.is_due(a.state, keys, schedule, now) {
      every at, key in a.held {
        if keys.has(key) { b_after.submissions.row(b.held[at]) is none }
      }
    }
  } by {
    partners_go_out(a, b, b_after, keys, schedule, now)
  }
}

proof fn partners_go_out(
  a: DropBox,
  b: DropBox,
  b_after: State,
  keys: [SubmissionKey],
  schedule: Schedule,
  now: Moment,
) {
  require look_alike(a, b), promises.is_due(a.state, keys, schedule, now)
  require promises.leaves_nothing_due(b.state, b_after, schedule, now)
  claim every at, key in a.held {
    if keys.has(key) { b_after.submissions.row(b.held[at]) is none }
  }

  places = places_of(keys, a.held)
  (own, partners) = (places.map(at => a.held[at]), places.map(at => b.held[at]))
  prove every key in keys { own.has(key) }
  promises.count_no_more(keys.map(key => key.0), own.map(key => key.0))
  same_grouping_counts_alike(own.map(key => key.0), partners.map(key => key.0))
  prove promises.is_due(b.state, partners, schedule, now)
}

spec fn places_of(keys: [SubmissionKey], held: [SubmissionKey]) -> [Int] {
  claim result.size <= held.size
  claim every at in result { 0 <= at < held.size and keys.has(held[at]) }
  claim every at, key in held {
    if keys.has(key) { result.has(at) }
  }

  last = held.last() else return []
  earlier = places_of(keys, held[..held.size - 1])
  if keys.has(last) { earlier + [held.size - 1] } else { earlier }
}

proof fn same_grouping_counts_alike(a: [Text], b: [Text]) {
  require same_grouping(a, b)
  claim SpecSet.of(a).size() == SpecSet.of(b).size()

  if a.size > 0 {
    last = a.size - 1
    same_grouping_counts_alike(a[..last], b[..last])
    prove a[..last].has(a[last]) == b[..last].has(b[last])
  }
}
