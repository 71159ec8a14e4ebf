// Shares the server's memory among drills, so that one that's under way isn't starved by a
// newcomer.
import runtime
import server/slots
import ./grid { Shape }

const max_wait = 5s

// A cell's terrain, time and count in the index of water take 20 bytes. The rest is for the front,
// which can hold every cell.
const bytes_per_cell = 64

// A full quota of open queries, their answers and 16 MiB of unread commands take about 36 MiB, and
// a full quota of zones and a full backlog 9 more. The rest keeps a full server under half of its
// memory, above which a connection stops reading ahead.
const bytes_for_queries = 64 << 20

pub type Rejection = too_large | full

// Runs the drill once there's room for it, and keeps that room until it ends.
pub fn admit<E>(shape: Shape, run_drill: fn() fails E) fails E | Rejection {
  limit = runtime.read(:memory_limit) else Size.max_items()
  memory = Size.of(limit) else panic("the memory limit isn't a size")
  for_all_drills = Size(memory / 4 * 3)
  for_one_address = Size(memory / 2)
  bytes = shape.cell_count() * bytes_per_cell + bytes_for_queries
  if bytes > for_one_address { fail Rejection.too_large }

  _ = slots.run_when_free_by_size(
    "drills",
    bytes,
    for_all_drills,
    max_wait,
    for_one_address,
    () => {
      run_drill()
      true
    },
  ) else fail Rejection.full
}
