// These tests fill the disk. slow/full_memory.py fills memory, which a scene has no limit on.
import server/scenarios { anonymous, main_host, start, wait }
import ./scenes { new_source, pass_midnight, released, submit, with_server }

with scenarios

fn take_tokens_until_full() {
  while anonymous().post("/tokens", "").status() == 201 {}
  expect anonymous().post("/tokens", "").status() == 507
}

test "a disk that tokens have filled stops no round, and has room again once they expire" {
  set_time_limit(120s)
  with_server(() => {
    start(["KEEP_UNUSED=1d"])
    for name in ["ann", "bo", "cy"] { submit(new_source(name), name) }
    main_host().edit_disk(disk => { disk.free_bytes = 3_000_000 })
    take_tokens_until_full()

    pass_midnight()
    expect released() == [["ann", "bo", "cy"]]
    pass_midnight()
    wait(1m)
    submit(new_source("di"), "di")
  })
}
