// A console that judges the server only by the lines that it sends and reads, as README.md has
// them.
import ./model { Place }

pub type Width = Int where 1 <= it <= 100_000

pub type Action =
  | ask(Place, Place)
  | ask_twice(Place, Place)
  | source(Place, Place, Place, Place)
  | status

// A line that's owed at once. If it ends in a count of open queries, `asked` is how many had been
// accepted by then.
type Reply { start: Text, asked: Int? = none }

// `revision` is the latest one when the query was sent.
type Query { place: (Int, Int), revision: Int }

pub type Script {
  depths: List<List<Int>>,
  width: Width,
  pub readonly input: Text,
  replies: List<Reply> = [Reply { start: "ready" }],
  queries: Map<Text, Query> = Map(),
  times: List<Map<(Int, Int), F64>> = [],  // What the model says of each revision.
}

pub fn Script.new(depths: List<List<Int>>, width: Width, actions: [Action]) -> Script {
  rows = depths.map(row => row.map(depth => "{depth}").join(" ") + "\n").join("")
  var script = Script {
    depths,
    width,
    input: "grid {depths[0].size} {depths.size} {width}\n{rows}",
  }

  for i, action in actions {
    match action {
      :ask(x, y) => script.ask("q{i}", script.place(x, y))
      :ask_twice(x, y) => for name in ["a{i}", "b{i}"] { script.ask(name, script.place(x, y)) }
      :source(x1, y1, x2, y2) => script.source(script.place(x1, y1), script.place(x2, y2))
      :status => {
        script.input.add("status\n")
        script.replies.push(Reply {
          start: "status {script.times.size}",
          asked: script.queries.size,
        })
      }
    }
  }

  script
}

// A place on the grid, or just past its edge.
fn Script.place(self, x: Place, y: Place) -> (Int, Int) {
  (x % (@depths[0].size + 1), y % (@depths.size + 1))
}

fn Script.is_off_grid(self, place: (Int, Int)) -> Bool {
  place.0 >= @depths[0].size or place.1 >= @depths.size
}

fn Script.ask(edit self, name: Str, place: (Int, Int)) {
  @input.add("ask {name} {place.0} {place.1}\n")
  if @is_off_grid(place) {
    @replies.push(Reply { start: "refused ask {name} off-grid" })
  } else if @depths[place.1][place.0] <= 0 {
    @replies.push(Reply { start: "refused ask {name} on-land" })
  } else {
    @queries[name] = Query { place, revision: @times.size }
  }
}

fn Script.source(edit self, a: (Int, Int), b: (Int, Int)) {
  @input.add("source {a.0} {a.1} {b.0} {b.1}\n")
  first = (min(a.0, b.0), min(a.1, b.1))
  last = (max(a.0, b.0), max(a.1, b.1))
  times = model.arrivals(@depths, first, last, @width)
  if @is_off_grid(last) {
    @replies.push(Reply { start: "refused source off-grid" })
  } else if times.is_empty() {
    @replies.push(Reply { start: "refused source on-land" })
  } else {
    @times.push(times)
    @replies.push(Reply { start: "revision {@times.size}", asked: @queries.size })
  }
}

// Checks all that the server sent. Replies come in order, and answers may come between them.
pub fn Script.check(self, output: Str) {
  var answered = Set<Text>(), replied = 0, revision = 0
  for line in output.lines() {
    words = line.words().list()
    if words[0] is "arrival" | "unreachable" {
      query = @queries[words[1]]
      expect answered.add(words[1])
      expect revision >= query.revision
      if @times[revision - 1].get(query.place) is some(seconds) {
        expect line == "arrival {words[1]} {revision} {words[3]}"
        expect is_rounded_from(words[3], seconds, @width)
      } else {
        expect line == "unreachable {words[1]} {revision}"
      }
    } else {
      Reply { start, asked } = @replies[replied]
      expect line == if asked is some(count) { "{start} {count - answered.size}" } else { start }
      replied += 1
      if words[0] == "revision" { revision += 1 }
    }
  }

  expect replied == @replies.size
  expect answered.size == if revision == 0 { 0 } else { @queries.size }
}

// A time is never late. It's early by under a millisecond, and for each of at most 35 steps, by a
// microsecond and a nanosecond a meter.
fn is_rounded_from(printed: Str, seconds: F64, width: Width) -> Bool {
  early = seconds - (printed.to_float() else panic("not a time"))
  -1e-9 <= early < 1e-3 + 35.0 * (1e-6 + 1.4142e-9 * F64(width))
}
