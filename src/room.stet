// Keeps room for a round. The store only refuses a write once there's too little left to release a
// large batch, or on a full disk, to record that a flood has expired.
import error
import io
import runtime
import semaphore { Semaphore }
import settings
import tasks
import ./state { database }

// Releasing the largest batch takes about 45 MB.
const round_memory = 64 << 20

// With what the runtime allows beyond two thirds of memory, this fits the uploads that have a turn.
const unpacking_memory = 96 << 20

// With less, the largest upload, which takes up to 210 MB, may not fit once a flood has expired.
const least_memory = 512 << 20

pub fn check_memory_limit() {
  if runtime.read(:memory_limit) is some(limit) and limit < least_memory {
    fail settings.invalid(
      "STET_MEMORY",
      "has to be at least 512M, so that it can recover from a flood",
    )
  }
}

// Call this before adding a row that anyone may add.
pub fn check() {
  if is_memory_short() {
    fail error.new(507, "the rest of memory is kept for rounds", code: "memory")
  }

  if is_disk_short() {
    fail error.new(507, "the rest of the disk is kept for rounds", code: "full")
  }
}

// The runtime stops a large task from three quarters of the limit on. Going by two thirds also
// leaves room for every draft to be confirmed, which makes its row larger.
fn is_memory_short() -> Bool {
  limit = runtime.read(:memory_limit) else return false
  runtime.read(:memory_long_lived) is some(used)
    and used > limit / 3 * 2 - round_memory - unpacking_memory
}

// The store needs twice its own size to record that its rows are removed, and to rewrite itself.
fn is_disk_short() -> Bool {
  folder = io.Folder.open_to_read(database.upload_folder().path)
  store_size = folder.list().filter(entry => entry.stat.kind is :file).sum(entry => entry.stat.size)

  // Some file systems don't say.
  Disk.free_space(folder.into_handle()) is :ok(free) and free < 2 * store_size
}

// A file of a few kilobytes can unpack to 64 MiB, so a handful at once would take a round's memory.
// Those that unpack to more than this take turns. Others never wait for one, or hold anyone up.
pub const max_unpacked_without_turn = 4 << 20

const max_wait_for_turn = 45s

pub locked port Turns = Semaphore

pub fn turns() -> Semaphore {
  Semaphore.new(max(2, (runtime.read(:memory_limit) else 0) >> 30))
}

pub fn in_turn<R>(unpack: fn() -> R fails error.Error) -> R {
  semaphore.with_permit(Turns, max_wait_for_turn, unpack) catch tasks.CancelReason(_) {
    fail error.unavailable(code: "busy")
  }
}
