// The commands that have been read but not yet run.
part cutting

import ./drill { Drill }
import ./lines
import ./pacing { commands_per_turn }
import ./protocol { BadInput, Command }

// Nothing more is read behind a bad line, or behind a source that cuts a map short until it has
// run.
type End = open | cutting_source | bad_line(BadInput)

// It can't be copied, since going back to a copy would lose commands or run them twice.
pub unique type Backlog {
  pub readonly commands: Deque<Command> = Deque(),
  times_count: Size = 0,
  end: End = :open,
}
  claim @times_count == @commands.count(command => command is :times(_))

pub fn Backlog.new() -> Backlog {
  claim not result.has_next() and not result.cuts_map()

  Backlog {}
}

// A bad line counts, though it isn't a command, since it still has to fail in its turn.
pub fn Backlog.has_next(self) -> Bool { not @commands.is_empty() or @end is :bad_line(_) }

fn Backlog.ends_in_source(self) -> Bool { @commands.last() is some(:source(_, _)) }

pub fn Backlog.wants_more(self, drill: Drill) -> Bool {
  @end is :open
    and if @is_in_map(drill) {
      @commands.size < commands_per_turn + lookahead
    } else {
      @commands.size < commands_per_turn and not @ends_in_source()
    }
}

pub fn Backlog.add(edit self, line: [u8], drill: Drill) {
  proved require @wants_more(drill), @agrees_with(drill)
  claim @agrees_with(drill)
  claim @commands.size == (old @commands).size + Int(lines.is_command_line(line))
  claim every i in 0..(old @commands).size { @commands[i] == (old @commands)[i] }
  claim if lines.is_command_line(line) {
    lines.gives_command(line, @commands[@commands.size - 1]) and @end is not :bad_line(_)
  } else {
    @end is :bad_line(_)
  }

  command = protocol.parse_command(line) catch bad { return @add_bad_line(bad) }
  if @is_cut_by(command, drill) { @end = :cutting_source }
  if command is :times(_) { @times_count += 1 }
  @commands.push_back(command)
}

pub fn Backlog.add_bad_line(edit self, take bad: BadInput) { @end = :bad_line(bad) }

// Takes the oldest command. A bad line fails in its turn, after the commands before it.
pub fn Backlog.next(edit self) -> Command fails BadInput {
  claim succeeds == ((old @commands).size > 0)
  claim if succeeds {
    result == (old @commands)[0]
      and @commands.size == (old @commands).size - 1
      and (every i in 0..@commands.size { @commands[i] == (old @commands)[i + 1] })
      and @cuts_map() == ((old self).cuts_map() and @commands.size > 0)
  }

  command = @commands.pop_front() else {
    :bad_line(bad) = @end else panic("the backlog is empty")
    fail bad
  }

  if command is :times(_) { @times_count -= 1 }
  if @cuts_map() and @commands.is_empty() { @end = :open }
  command
}
