// How long the server waits for a console or a shutdown, and the listener's options.
import runtime
import tasks
import server/listener

// A console's system can report its reading in steps of 360 KB, which take six minutes at 1 KB/s.
pub const unread_output_timeout = 10m

pub const idle_drill_timeout = 1h

// After SIGTERM, a drill ends itself by then. The listener stops a busy one 0.6 s before
// `shutdown_timeout`, and may reset its connection without a reason.
const shutdown_grace = 9s

pub const options: listener.Options = listener.Options {
  files_per_connection: 0,
  read_timeout: 60s,
  write_timeout: unread_output_timeout,
  request_read_timeout: 10m,  // A grid that trickles in can't keep its room in memory forever.
  // After an error, the listener drops input for up to four times this long. So a console that's
  // sending a grid has its ten minutes to finish, and can then read the reason.
  close_wait: 150s,
  shutdown_timeout: 10s,
  limits: tasks.Limits { cpu: :per_slice(10s), memory: 512 << 20 },
}

pub fn is_out_of_time() -> Bool {
  runtime.read(:since_sigterm_ms) is some(ms) and Duration.from_ms(ms) >= shutdown_grace
}
