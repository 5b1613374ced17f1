// These tests fill the disk. slow/full_memory.py fills memory, which a scene has no limit on.
import sim
import server/scenarios { anonymous, checkpoint, main_host, start, stored_rows, wait }
import ./scenes {
  count_submissions, draft, new_source, pass_midnight, pass_midnights_to, released, with_small_box,
  submit, upload, with_server,
}

with scenarios

fn take_tokens_until_full() {
  while anonymous().post("/tokens", "").status() == 201 {}
  expect anonymous().post("/tokens", "").status() == 507
}

test "a disk that tokens have filled stops no round, and has room again once they expire" {
  set_time_limit(120s)
  with_server(() => {
    start(["KEEP_UNUSED=1d"])
    for name in ["ann", "bo", "cy"] { submit(new_source(name), name) }
    main_host().edit_disk(disk => { disk.free_bytes = 3_000_000 })
    take_tokens_until_full()

    pass_midnight()
    expect released() == [["ann", "bo", "cy"]]
    pass_midnight()
    wait(1m)
    submit(new_source("di"), "di")
  })
}

type Kilobytes = Int where 0 <= it <= 200

// An upload of each size is repeated until it's refused, and tokens then take what's left.
type Sizes = List<Kilobytes> where it.size <= 2

test "whatever has filled the disk, rounds release and expire, and uploads then work" (
  sizes: Sizes,
) {
  set_time_limit(120s)
  with_server(() => {
    start(["KEEP_UNUSED=1d"])
    for name in ["ann", "bo", "cy"] { submit(new_source(name), name) }
    flooders = sizes.map(_ => new_source("eve"))
    main_host().edit_disk(disk => { disk.free_bytes = 3_000_000 })
    for at, size in sizes {
      while upload(flooders[at], "x".repeat(size * 1_000)).status() == 201 {}
    }

    take_tokens_until_full()
    since = checkpoint()
    pass_midnight()
    expect released() == [["ann", "bo", "cy"]]
    pass_midnight()
    wait(1m)
    expect not since.was_logged("stuck")
    expect stored_rows("sources") == [] and stored_rows("submissions") == []
    submit(new_source("di"), "di")
  })
}

// In the small box, six submissions from one token are a flood that can't be released.
test "a release that keeps failing doesn't stop the expiry that may make room for it" {
  sim.allow_panics(100)  // The release is tried again and again.
  with_small_box(() => {
    (ann, eve) = (new_source("ann"), new_source("eve"))
    for _ in 0..6 { submit(ann, "memo") }
    _ = draft(eve, "abandoned")
    since = checkpoint()
    pass_midnights_to("2027-03-04")
    expect since.was_logged("release is stuck") and count_submissions(ann) == 6
    expect eve.get("/source").status() == 401
  })
}
