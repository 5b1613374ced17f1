import server/attachments
import server/saved_state
import ./state { FirstOpening, Source, Submission }
import ./submission_rows { max_submissions_per_source }

const now = Moment.from_seconds(1_800_000_000)

const strictest = Schedule {
  period: 24h,
  terms: Terms { min_sources: 100, long_wait: 720h },
  keep_unused: 720h,
}

with settings.Given = settings.give(strictest)

// Each source has as many as they may, and their ids are next to each other, so that every part of
// the box has as few sources as it can.
fn box_with(count: Int) -> State {
  var state = State {
    first_opening: FirstOpening { promise: strictest.promise(), first_round: now },
  }

  held = Submission {
    file: attachments.fake_file("memo"),
    kind: :txt,
    has_warnings: false,
    confirmed_at: now,
    promise: strictest.promise(),
  }

  for n in 0..count {
    source = "{n / max_submissions_per_source}"
    state.sources.put(source, Source { allows_small_batch: false })
    state.submissions.insert((source, n.zero_pad(5)), held)
  }

  state
}

test "a round empties a box of any size, in batches of under 20,000, even at the highest minimum" {
  set_time_limit(120s)
  (count, sizes) =
    each((19_999, "[19999]"), (20_000, "[10000, 10000]"), (30_001, "[10000, 10000, 10001]"))

  var state = box_with(count), tx = saved_state.fake_tx("", now)
  begin_round(edit state, edit tx)
  while state.unfinished_rounds.all().keys() is [id, ..] { resume_round(edit state, edit tx, id) }
  expect "{state.batches.all().values().map(batch => batch.documents.size).sorted()}" == sizes
}
