// Cutting a map short. Once the server has read a source that it will accept, every earlier `times`
// with no reply is refused as `revised`, so that the source doesn't wait for the old wave.
//
// 1. While a `times` has no reply, the backlog reads far ahead, and stops at such a source
//    (`is_cut_by`). It then `cuts_map` until that source has run, and turns leave the wave alone.
// 2. The next turn starts by refusing any `times` that the drill owes (`cut_owed_times`).
// 3. Each `times` in the backlog is refused in its place, and the other commands run as usual
//    (`reply_or_cut`).
part of backlog

// A source is seen from this many commands before it, which is nearly four of the tallest maps.
const lookahead = 16_000

const revised_line = "refused times revised\n"

// True if a `times` has been read and has no reply yet.
fn Backlog.is_in_map(self, drill: Drill) -> Bool { @times_count > 0 or drill.owes_times() }

// True if the command, which has just been read, cuts a map short.
fn Backlog.is_cut_by(self, command: Command, drill: Drill) -> Bool {
  command is :source(corner, opposite)
    and @is_in_map(drill)
    and drill.accepts_source(corner, opposite)
}

pub fn Backlog.cuts_map(self) -> Bool { @end is :cutting_source }

// Returns the refusal of the `times` that the drill owes, or nothing if there's none to cut short.
pub fn Backlog.cut_owed_times(self, edit drill: Drill) -> Text {
  proved require @agrees_with(drill)
  claim if (old drill).owes_times() and @has_revision(old drill) {
    drill.has_dropped_times(old drill) and result == "refused times revised\n"
  } else {
    identical(drill, old drill) and result == ""
  }

  if not @cuts_map() or not drill.owes_times() { return "" }
  drill.drop_times()
  revised_line
}

// Returns what to send at once for the command that has just been taken from the backlog.
pub fn Backlog.reply_or_cut(self, command: Command, edit drill: Drill) -> Text {
  proved require not drill.owes_times()
  proved require if command is :times(_) { @cuts_map() == @has_revision(drill) }

  // A `times` is revised just when an accepted source is behind it, and no other reason applies.
  claim if command is :times(row)
      and (old drill).times_refusal(row) is none
      and @has_revision(old drill) {
    identical(drill, old drill) and result == "refused times revised\n"
  } else {
    lines.carries_out(command, old drill, drill, result.bytes)
  }

  if command is :times(row) and @cuts_map() and drill.accepts_times(row) { return revised_line }
  protocol.reply_to(command, edit drill)
}

spec fn is_revision(command: Command, drill: Drill) -> Bool {
  command is :source(corner, opposite) and drill.source_refusal(corner, opposite) is none
}

// It holds a source that the drill will accept.
pub spec fn Backlog.has_revision(self, drill: Drill) -> Bool {
  any i in 0..@commands.size { is_revision(@commands[i], drill) }
}

// It cuts a map short only for a source that will be accepted, and always does if one is behind a
// `times` that has no reply.
pub spec fn Backlog.agrees_with(self, drill: Drill) -> Bool {
  if @cuts_map() {
    @commands.size > 0 and is_revision(@commands[@commands.size - 1], drill)
  } else {
    every i in 0..@commands.size {
      if is_revision(@commands[i], drill) {
        not drill.owes_times() and every j in 0..i { @commands[j] is not :times(_) }
      }
    }
  }
}
