// What the protocol's lines mean, written from README.md. Only claims use these definitions. They
// call none of the code that they judge, and spell out its limits again.
import ./drill { Answer, Bulletin, Drill, Position, Progress, Refusal, Times, area_between }
import ./grid { Shape, Terrain, is_terrain_at }
import ./protocol { Command }
import ./wave { Landfall, Outcome, Reading }
import ./zones { Forecast }

// True if the word is a whole number in this range.
spec fn is_number_in(word: [u8], low: Int, high: Int) -> Bool {
  parsed_int(word) is some(number) and low <= number <= high
}

pub spec fn is_shape_line(line: [u8]) -> Bool {
  words = line.word_list()
  words.size == 4
    and words[0] == "grid"
    and is_number_in(words[1], 1, 4096)
    and is_number_in(words[2], 1, 4096)
    and is_number_in(words[3], 1, 100_000)
    and (parsed_int(words[1]) else 0) * (parsed_int(words[2]) else 0) <= 4_194_304
}

pub spec fn gives_shape(line: [u8], shape: Shape) -> Bool {
  words = line.word_list()
  words.size == 4
    and parsed_int(words[1]) == shape.columns
    and parsed_int(words[2]) == shape.rows
    and parsed_int(words[3]) == shape.cell_meters
}

pub spec fn is_depth(word: [u8]) -> Bool { is_number_in(word, -12_000, 12_000) }

pub spec fn is_row_line(line: [u8], columns: Int) -> Bool {
  words = line.word_list()
  words.size == columns and every word in words { is_depth(word) }
}

pub spec fn gives_terrain(word: [u8], terrain: Terrain) -> Bool {
  parsed_int(word) is some(depth) and is_terrain_at(depth, terrain)
}

pub spec fn gives_row(line: [u8], row: [Terrain]) -> Bool {
  words = line.word_list()
  words.size == row.size and every i, terrain in row { gives_terrain(words[i], terrain) }
}

spec fn is_coordinate(word: [u8]) -> Bool { is_number_in(word, -(1 << 63), (1 << 63) - 1) }

pub spec fn is_name(word: [u8]) -> Bool {
  word.size <= 64
    and word.utf8() is some(text)
    and every char in text.chars { not char.is_unsafe_to_print() and not char.is_space() }
}

pub spec fn is_command_line(line: [u8]) -> Bool {
  is_utf8(line) and match line.word_list() {
    ["source", a, b, c, d] =>
      is_coordinate(a) and is_coordinate(b) and is_coordinate(c) and is_coordinate(d)
    ["ask", name, column, row] => is_name(name) and is_coordinate(column) and is_coordinate(row)
    ["watch", name, a, b, c, d] => is_name(name)
      and is_coordinate(a)
      and is_coordinate(b)
      and is_coordinate(c)
      and is_coordinate(d)
    ["unwatch", name] => is_name(name)
    ["times", row] => is_coordinate(row)
    ["status"] => true
    else => false
  }
}

spec fn gives_position(column: [u8], row: [u8], position: Position) -> Bool {
  parsed_int(column) == position.column and parsed_int(row) == position.row
}

pub spec fn gives_command(line: [u8], command: Command) -> Bool {
  words = line.word_list()
  match command {
    :source(corner, opposite) => words is ["source", a, b, c, d]
      and gives_position(a, b, corner)
      and gives_position(c, d, opposite)
    :ask(name, at) =>
      words is ["ask", word, column, row] and word == name.bytes and gives_position(column, row, at)
    :watch(name, corner, opposite) => words is ["watch", word, a, b, c, d]
      and word == name.bytes
      and gives_position(a, b, corner)
      and gives_position(c, d, opposite)
    :unwatch(name) => words is ["unwatch", word] and word == name.bytes
    :times(row) => words is ["times", word] and parsed_int(word) == row
    :status => words is ["status"]
  }
}

// A time in microseconds, as seconds with three places. It's rounded down.
spec fn seconds_text(micros: Int) -> [u8] {
  milliseconds = micros / 1000
  signed_decimal(milliseconds / 1000) + "." + zero_padded(milliseconds % 1000, 3)
}

spec fn answer_text(name: [u8], revision: Int, outcome: Outcome) -> [u8] {
  match outcome {
    :arrives(time) =>
      "arrival " + name + " " + signed_decimal(revision) + " " + seconds_text(time) + "\n"
    :unreachable => "unreachable " + name + " " + signed_decimal(revision) + "\n"
  }
}

// One line for each of the answer's queries, and nothing else.
pub spec fn answers_text(answer: Answer) -> [u8] {
  answer.names.flat_map(name => answer_text(name.bytes, answer.revision, answer.outcome))
}

// The new time less the last one, both as printed.
pub spec fn change_text(previous: Landfall?, time: Int) -> [u8] {
  some(:at(_, last)) = previous else return "new"
  now = time / 1000
  before = last / 1000
  if now >= before {
    "+" + seconds_text(1000 * (now - before))
  } else {
    "-" + seconds_text(1000 * (before - now))
  }
}

pub spec fn forecast_text(forecast: Forecast) -> [u8] {
  subject = forecast.name.bytes + " " + signed_decimal(forecast.revision)
  match forecast.landfall {
    :at(cell, time) => "landfall "
      + subject
      + " "
      + seconds_text(time)
      + " "
      + signed_decimal(cell.column)
      + " "
      + signed_decimal(cell.row)
      + " "
      + change_text(forecast.previous, time)
      + "\n"
    :nowhere => "no-landfall " + subject + "\n"
  }
}

// One line for each forecast, and straight after them any `complete`.
pub spec fn bulletin_text(bulletin: Bulletin) -> [u8] {
  forecasts = bulletin.forecasts.flat_map(forecast => forecast_text(forecast))
  revision = bulletin.completed else return forecasts
  forecasts + "complete " + signed_decimal(revision) + "\n"
}

pub spec fn reading_text(reading: Reading) -> [u8] {
  match reading {
    :land => "land"
    :water(:arrives(time)) => seconds_text(time)
    :water(:unreachable) => "unreachable"
  }
}

pub spec fn times_text(times: Times) -> [u8] {
  words = times.readings.map(reading => reading_text(reading)).join(" ")
  "times " + signed_decimal(times.row) + " " + signed_decimal(times.revision) + " " + words + "\n"
}

pub spec fn progress_text(progress: Progress) -> [u8] {
  answers = if progress.answer is some(answer) { answers_text(answer) } else { [] }
  row = if progress.times is some(times) { times_text(times) } else { [] }
  answers + bulletin_text(progress.bulletin) + row
}

spec fn refusal_text(why: Refusal) -> [u8] {
  match why {
    :off_grid => "off-grid"
    :on_land => "on-land"
    :too_many => "too-many"
    :name_taken => "name-taken"
    :no_shore => "no-shore"
    :no_source => "no-source"
    :unknown => "unknown"
  }
}

spec fn counts_text(drill: Drill) -> [u8] {
  signed_decimal(drill.revision) + " " + signed_decimal(drill.open_count) + "\n"
}

// The command takes the drill from `before` to `after`, and `reply` is what the console is told.
// src/cutting.stet has the one exception, which is a `times` that's cut short.
pub spec fn carries_out(command: Command, before: Drill, after: Drill, reply: [u8]) -> Bool {
  match command {
    :source(corner, opposite) => if before.source_refusal(corner, opposite) is some(why) {
      identical(after, before) and reply == "refused source " + refusal_text(why) + "\n"
    } else {
      after.is_revision_of(before, corner, opposite) and reply == "revision " + counts_text(after)
    }
    :ask(name, at) => if before.query_refusal(at) is some(why) {
      identical(after, before)
        and reply == "refused ask " + name.bytes + " " + refusal_text(why) + "\n"
    } else if before.has_calculated(at) {
      identical(after, before) and any answer: Answer {
        before.answers_query(answer, name, at) and reply == answers_text(answer)
      }
    } else {
      after.has_opened(before, name, at) and reply == ""
    }
    :watch(name, corner, opposite) => if before.zone_refusal(name, corner, opposite) is some(why) {
      identical(after, before)
        and reply == "refused watch " + name.bytes + " " + refusal_text(why) + "\n"
    } else {
      any bulletin: Bulletin {
        after.has_watched(before, name, area_between(corner, opposite), bulletin)
          and reply == "watching " + name.bytes + "\n" + bulletin_text(bulletin)
      }
    }
    :unwatch(name) => if before.zones.by_name.has(name) {
      any bulletin: Bulletin {
        after.has_unwatched(before, name, bulletin)
          and reply == "unwatched " + name.bytes + "\n" + bulletin_text(bulletin)
      }
    } else {
      identical(after, before) and reply == "refused unwatch " + name.bytes + " unknown\n"
    }
    :times(row) => if before.times_refusal(row) is some(why) {
      identical(after, before) and reply == "refused times " + refusal_text(why) + "\n"
    } else if before.is_times_due(row) {
      identical(after, before) and any times: Times {
        times.row == row and before.stands_by_times(times) and reply == times_text(times)
      }
    } else {
      after.has_started_times(before, row) and reply == ""
    }
    :status => identical(after, before) and reply == "status " + counts_text(after)
  }
}
