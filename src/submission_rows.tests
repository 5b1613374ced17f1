import server/attachments

const now = Moment.from_seconds(1_800_000_000)

const schedule = Schedule {
  period: 24h,
  terms: Terms { min_sources: 3, long_wait: 72h },
  keep_unused: 72h,
}

fn new_draft() -> Submission {
  Submission { file: attachments.fake_file("memo"), has_warnings: false }
}

test "someone who floods the box can't tell when another source confirms" {
  var state = State {}
  held = Submission { ..new_draft(), confirmed_at: now }
  for n in 0..9_999 { state.submissions.insert(("{n / 100}", "{n}"), held) }
  for source in ["ann", "eve"] { _ = add_own(edit state, source, "memo", new_draft()) }

  if each(false, true) {
    _ = confirm_own(edit state, "ann", "memo", false, schedule, now)
  }

  expect confirm_own(edit state, "eve", "memo", false, schedule, now).status == :held
}
