const now = Moment.from_seconds(1_800_000_000)

fn new_draft() -> Submission {
  Submission { file: attachments.fake_file("memo"), has_warnings: false }
}

// A full box is the exception in `privacy.sources_see_only_their_own`, so this keeps it narrow.
test "the box is full at 10,000 held submissions, and drafts don't count" {
  var state = State {}
  held = Submission { ..new_draft(), confirmed_at: now }
  for n in 0..9_999 {
    expect not is_full(state)
    state.submissions.insert(("{n / 100}", "{n}"), held)
  }

  for id in ["a", "b"] { _ = add_own(edit state, "ann", id, new_draft()) }
  expect confirm_own(edit state, "ann", "a", false, now).status == :held
  expect confirm_own(edit state, "ann", "b", false, now) fails error.Error { status: 409, .. }
  expect confirm_own(edit state, "ann", "a", false, now).status == :held

  withdraw_own(edit state, "0", "0")
  expect confirm_own(edit state, "ann", "b", false, now).status == :held
}

test "someone who floods the box can't tell when another source confirms" {
  var state = State {}
  held = Submission { ..new_draft(), confirmed_at: now }
  for n in 0..9_999 { state.submissions.insert(("{n / 100}", "{n}"), held) }
  for source in ["ann", "eve"] { _ = add_own(edit state, source, "memo", new_draft()) }

  if each(false, true) { _ = confirm_own(edit state, "ann", "memo", false, now) }
  expect confirm_own(edit state, "eve", "memo", false, now).status == :held
}
