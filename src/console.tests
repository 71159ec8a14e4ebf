// A console that judges the server only by the lines that it sends and reads, as README.md has
// them.
import ./model { Place }

pub type Width = Int where 1 <= it <= 100_000

pub type Name = Int where 0 <= it < 4

pub type Action =
  | ask(Place, Place)
  | ask_twice(Place, Place)
  | source(Place, Place, Place, Place)
  | watch(Name, Place, Place, Place, Place)
  | unwatch(Name)
  | times(Place)
  | status

// A command's reply. If it's a row, or ends in a count of open queries, `asked` is how many had
// been accepted by then. If it accepts a zone, `shore` is that zone's.
type Reply { start: Text, asked: Int? = none, shore: Set<(Int, Int)> = Set(), row: Row? = none }

// `end` is where the `times` line that asked for it ends in the input.
type Row { number: Int, end: Int }

// `last_millis` is the time in its last forecast, if that had one.
type Zone { shore: Set<(Int, Int)>, is_waiting: Bool = true, last_millis: Int? = none }

// `revision` is the latest one when the query was sent.
type Query { place: (Int, Int), revision: Int }

pub type Script {
  depths: List<List<Int>>,
  width: Width,
  pub readonly input: Text,
  replies: List<Reply> = [Reply { start: "ready" }],
  queries: Map<Text, Query> = Map(),
  watched: Set<Text> = Set(),
  times: List<Map<(Int, Int), F64>> = [],  // What the model says of each revision.
  source_ends: List<Int> = [],             // Where each accepted source's line ends in the input.
}

pub fn Script.new(depths: List<List<Int>>, width: Width, actions: [Action]) -> Script {
  rows = depths.map(row => row.map(depth => "{depth}").join(" ") + "\n").join("")
  var script = Script {
    depths,
    width,
    input: "grid {depths[0].size} {depths.size} {width}\n{rows}",
  }

  for i, action in actions {
    match action {
      :ask(x, y) => script.ask("q{i}", script.place(x, y))
      :ask_twice(x, y) => for name in ["a{i}", "b{i}"] { script.ask(name, script.place(x, y)) }
      :source(x1, y1, x2, y2) => script.source(script.place(x1, y1), script.place(x2, y2))
      :watch(name, x1, y1, x2, y2) =>
        script.watch("q{name}", script.place(x1, y1), script.place(x2, y2))
      :unwatch(name) => script.unwatch("q{name}")
      :times(y) => script.read_times(script.place(0, y).1)
      :status => {
        script.input.add("status\n")
        script.replies.push(Reply {
          start: "status {script.times.size}",
          asked: script.queries.size,
        })
      }
    }
  }

  script
}

// A place on the grid, or just past its edge.
fn Script.place(self, x: Place, y: Place) -> (Int, Int) {
  (x % (@depths[0].size + 1), y % (@depths.size + 1))
}

fn Script.is_off_grid(self, place: (Int, Int)) -> Bool {
  place.0 >= @depths[0].size or place.1 >= @depths.size
}

fn Script.ask(edit self, name: Str, place: (Int, Int)) {
  @input.add("ask {name} {place.0} {place.1}\n")
  if @is_off_grid(place) {
    @replies.push(Reply { start: "refused ask {name} off-grid" })
  } else if @depths[place.1][place.0] <= 0 {
    @replies.push(Reply { start: "refused ask {name} on-land" })
  } else {
    @queries[name] = Query { place, revision: @times.size }
  }
}

fn Script.source(edit self, a: (Int, Int), b: (Int, Int)) {
  @input.add("source {a.0} {a.1} {b.0} {b.1}\n")
  first = (min(a.0, b.0), min(a.1, b.1))
  last = (max(a.0, b.0), max(a.1, b.1))
  times = model.arrivals(@depths, first, last, @width)
  if @is_off_grid(last) {
    @replies.push(Reply { start: "refused source off-grid" })
  } else if times.is_empty() {
    @replies.push(Reply { start: "refused source on-land" })
  } else {
    @times.push(times)
    @source_ends.push(@input.size)
    @replies.push(Reply { start: "revision {@times.size}", asked: @queries.size })
  }
}

fn Script.watch(edit self, name: Str, a: (Int, Int), b: (Int, Int)) {
  @input.add("watch {name} {a.0} {a.1} {b.0} {b.1}\n")
  if @is_off_grid(a) or @is_off_grid(b) {
    @replies.push(Reply { start: "refused watch {name} off-grid" })
  } else if @watched.has(name) {
    @replies.push(Reply { start: "refused watch {name} name-taken" })
  } else if model.shore(@depths, a, b).is_empty() {
    @replies.push(Reply { start: "refused watch {name} no-shore" })
  } else {
    @watched.add(name)
    @replies.push(Reply { start: "watching {name}", shore: model.shore(@depths, a, b) })
  }
}

fn Script.unwatch(edit self, name: Str) {
  @input.add("unwatch {name}\n")
  @replies.push(Reply {
    start: if @watched.swap_remove(name) {
      "unwatched {name}"
    } else {
      "refused unwatch {name} unknown"
    },
  })
}

fn Script.read_times(edit self, row: Int) {
  @input.add("times {row}\n")
  @replies.push(
    if row >= @depths.size {
      Reply { start: "refused times off-grid" }
    } else if @times.is_empty() {
      Reply { start: "refused times no-source" }
    } else {
      Reply {
        start: "times {row} {@times.size}",
        asked: @queries.size,
        row: Row { number: row, end: @input.size },
      }
    }
  )
}

// True if an accepted source was sent behind the `times`, with no pause between them.
fn Script.is_cut_short(self, row: Row, pauses: [Int]) -> Bool {
  @source_ends.any(end => end > row.end and not pauses.any(at => row.end <= at < end))
}

// Checks all that the server sent. Replies come in order, and answers and forecasts may come
// between them. `pauses` are the places in the input where the console waited for its replies.
pub fn Script.check(self, output: Str, pauses: [Int]) {
  var answered = Set<Text>(), replied = 0, revision = 0
  var zones = Map<Text, Zone>(), is_complete_owed = false
  for line in output.lines() {
    words = line.words().list()
    was_waiting = has_waiting(zones)
    if is_complete_owed {
      expect line == "complete {revision}"
    } else if words[0] is "landfall" | "no-landfall" {
      @check_forecast(line, revision, edit zones[words[1]])
    } else if words[0] is "arrival" | "unreachable" {
      query = @queries[words[1]]
      expect answered.add(words[1])
      expect revision >= query.revision
      if @times[revision - 1].get(query.place) is some(seconds) {
        expect line == "arrival {words[1]} {revision} {words[3]}"
        expect is_rounded_from(words[3], seconds, @width)
      } else {
        expect line == "unreachable {words[1]} {revision}"
      }
    } else {
      Reply { start, asked, shore, row } = @replies[replied]
      if row is some(wanted) and @is_cut_short(wanted, pauses) {
        expect line == "refused times revised"
      } else if row is some(wanted) {
        expect line == "{start} {words[3..].join(" ")}"
        @check_row(wanted.number, revision, words[3..])
        expect asked == answered.size and not was_waiting
      } else {
        expect line == if asked is some(count) { "{start} {count - answered.size}" } else { start }
      }

      replied += 1
      if words[0] == "watching" { zones[words[1]] = Zone { shore } }
      if words[0] == "unwatched" { zones.swap_remove(words[1]) }
      if words[0] == "revision" {
        revision += 1
        for _, edit zone in zones { zone.is_waiting = true }
      }
    }

    is_complete_owed = revision > 0 and was_waiting and not has_waiting(zones)
  }

  expect replied == @replies.size
  expect answered.size == if revision == 0 { 0 } else { @queries.size }
  expect not is_complete_owed and (revision == 0 or not has_waiting(zones))
}

fn Script.check_row(self, row: Int, revision: Int, words: [Str]) {
  expect words.size == @depths[row].size
  for column, word in words {
    if @times[revision - 1].get((column, row)) is some(seconds) {
      expect is_rounded_from(word, seconds, @width)
    } else {
      expect word == if @depths[row][column] <= 0 { "land" } else { "unreachable" }
    }
  }
}

fn has_waiting(zones: Map<Text, Zone>) -> Bool { zones.any((_, zone) => zone.is_waiting) }

fn Script.check_forecast(self, line: Str, revision: Int, edit zone: Zone) {
  expect zone.is_waiting
  zone.is_waiting = false
  words = line.words().list()
  times = @times[revision - 1]
  first = model.first_arrival(times, zone.shore) else {
    expect line == "no-landfall {words[1]} {revision}"
    zone.last_millis = none
    return
  }

  place = (number(words[4]), number(words[5]))
  millis = number(words[3].replace(".", ""))
  change: Text = match zone.last_millis {
    none => "new"
    some(last) => (if millis < last { "" } else { "+" }) + (F64(millis - last) / 1000.0).to_fixed(3)
  }

  expect line == "landfall {words[1]} {revision} {words[3]} {place.0} {place.1} {change}"
  expect is_rounded_from(words[3], first, @width)
  expect zone.shore.has(place) and is_rounded_from(words[3], times[place], @width)
  zone.last_millis = millis
}

fn number(word: Str) -> Int { word.to_int() else panic("not a number") }

// A time is never late. It's early by under a millisecond, and for each of at most 35 steps, by a
// microsecond and a nanosecond a meter.
fn is_rounded_from(printed: Str, seconds: F64, width: Width) -> Bool {
  early = seconds - (printed.to_float() else panic("not a time"))
  -1e-9 <= early < 1e-3 + 35.0 * (1e-6 + 1.4142e-9 * F64(width))
}
