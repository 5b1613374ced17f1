// Deletes the drafts and forgets the tokens that nobody has used, so that a flood of them doesn't
// fill the server for good. Each call does a part that's small enough for one change.
import ./release { Schedule }
import ./state { no_first_round, State }

// Returns whether there may be more to delete.
pub fn delete_drafts(edit state: State, schedule: Schedule, now: Moment) -> Bool {
  keys = state.submissions
    .all_by(it => it.drafts)
    .after(skipped_round(state, schedule, now))
    .through(now - schedule.keep_unused)
    .limit(schedule.sweep_size)
    .keys()
  for key in keys { state.submissions.remove(key) }
  keys.size == schedule.sweep_size
}

// Returns the cursor to go on from, if there are more. It's needed because old tokens that are in
// use stay in the index, and there may be any number of them.
pub fn forget_tokens(edit state: State, cursor: Str, schedule: Schedule, now: Moment) -> Text? {
  page = state.sources
    .all_by(it => it.first_round)
    .after(skipped_round(state, schedule, now))
    .through(now - schedule.keep_unused)
    .page(cursor, schedule.sweep_size, (id, _) => some(copy id))
  for id in page.items {
    if not state.has_expired(state.sources.get(id)?.first_round, schedule, now) {
      panic("the page has only expired tokens")
    }

    if state.submissions.count_under(id) == 0 { state.sources.remove(id) }
  }

  page.next
}

// Rows from data without terms come first in each index, and are skipped until they've expired.
fn skipped_round(state: State, schedule: Schedule, now: Moment) -> Moment? {
  if state.has_expired(none, schedule, now) { none } else { no_first_round }
}
