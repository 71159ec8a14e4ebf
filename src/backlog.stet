// The commands that have been read but not yet run. While a `times` has no reply, the server reads
// far ahead, to see whether a source is coming that cuts it short.
import ./drill { Drill }
import ./lines
import ./pacing { commands_per_turn }
import ./protocol { BadInput, Command }

// A source is seen from this many commands before it, which is nearly four of the tallest maps.
const lookahead = 16_000

// Nothing more is read behind a bad line, or behind a source that cuts a map short until it has
// run.
type End = open | cutting_source | bad_line(BadInput)

// It can't be copied, since going back to a copy would lose commands or run them twice.
pub unique type Backlog {
  pub readonly commands: Deque<Command> = Deque(),
  times_count: Size = 0,
  end: End = :open,
}
  claim @times_count == @commands.count(command => command is :times(_))

spec fn is_revision(command: Command, drill: Drill) -> Bool {
  command is :source(corner, opposite) and drill.source_refusal(corner, opposite) is none
}

// It holds a source that the drill will accept.
pub spec fn Backlog.has_revision(self, drill: Drill) -> Bool {
  any i in 0..@commands.size { is_revision(@commands[i], drill) }
}

// It cuts a map short only for a source that will be accepted, and always does if one is behind a
// `times` that has no reply.
pub spec fn Backlog.agrees_with(self, drill: Drill) -> Bool {
  if @cuts_map() {
    @commands.size > 0 and is_revision(@commands[@commands.size - 1], drill)
  } else {
    every i in 0..@commands.size {
      if is_revision(@commands[i], drill) {
        not drill.owes_times() and every j in 0..i { @commands[j] is not :times(_) }
      }
    }
  }
}

pub fn Backlog.new() -> Backlog {
  claim result.is_empty() and not result.cuts_map()

  Backlog {}
}

pub fn Backlog.is_empty(self) -> Bool { @commands.is_empty() and @end is :open }

pub fn Backlog.cuts_map(self) -> Bool { @end is :cutting_source }

fn Backlog.ends_in_source(self) -> Bool { @commands.last() is some(:source(_, _)) }

// True if a `times` has been read and has no reply yet.
fn Backlog.is_in_map(self, drill: Drill) -> Bool { @times_count > 0 or drill.owes_times() }

pub fn Backlog.wants_more(self, drill: Drill) -> Bool {
  @end is :open
    and if @is_in_map(drill) {
      @commands.size < commands_per_turn + lookahead
    } else {
      @commands.size < commands_per_turn and not @ends_in_source()
    }
}

pub fn Backlog.add(edit self, line: [u8], drill: Drill) {
  proved require @wants_more(drill), @agrees_with(drill)
  claim @agrees_with(drill)
  claim @commands.size == (old @commands).size + Int(lines.is_command_line(line))
  claim every i in 0..(old @commands).size { @commands[i] == (old @commands)[i] }
  claim if lines.is_command_line(line) {
    lines.gives_command(line, @commands[@commands.size - 1]) and @end is not :bad_line(_)
  } else {
    @end is :bad_line(_)
  }

  command = protocol.parse_command(line) catch bad { return @add_bad_line(bad) }
  if command is :source(corner, opposite)
      and @is_in_map(drill)
      and drill.accepts_source(corner, opposite) {
    @end = :cutting_source
  }

  if command is :times(_) { @times_count += 1 }
  @commands.push_back(command)
}

pub fn Backlog.add_bad_line(edit self, take bad: BadInput) { @end = :bad_line(bad) }

// Takes the oldest command. A bad line fails in its turn, after the commands before it.
pub fn Backlog.next(edit self) -> Command fails BadInput {
  claim succeeds == ((old @commands).size > 0)
  claim if succeeds {
    result == (old @commands)[0]
      and @commands.size == (old @commands).size - 1
      and (every i in 0..@commands.size { @commands[i] == (old @commands)[i + 1] })
      and @cuts_map() == ((old self).cuts_map() and @commands.size > 0)
  }

  command = @commands.pop_front() else {
    :bad_line(bad) = @end else panic("the backlog is empty")
    fail bad
  }

  if command is :times(_) { @times_count -= 1 }
  if @cuts_map() and @commands.is_empty() { @end = :open }
  command
}
