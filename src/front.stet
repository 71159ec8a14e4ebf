// The bookkeeping of a wavefront: when each cell is due, and which of them comes next.
import ./grid { Cell, Micros, Shape }

// A `due` time is the best one found so far, and may still improve. A `reached` time is final.
pub type Mark = unseen | due(Micros) | reached(Micros)

pub data Visit { time: Micros, cell: Cell }

pub type Front {
  pub readonly shape: ProofOnly<Shape>,
  marks: List<List<Mark>>,
  visits: Heap<Visit>,  // When a due time improves, the later visit stays here, and is skipped.
}
  claim @marks.size == @shape.rows and every row in @marks { row.size == @shape.columns }
  claim is_heap(@visits.items(), is_earlier)
  claim every visit in @visits.items() { is_due_by(mark_in(@marks, visit.cell), visit.time) }
  claim every cell: Cell {
    if mark_in(@marks, cell) is :due(time) { @visits.items().has(Visit { time, cell }) }
  }

fn is_earlier(a: Visit, b: Visit) -> Bool { a.time < b.time }

spec fn mark_in(marks: [List<Mark>], cell: Cell) -> Mark {
  if cell.row < marks.size and cell.column < marks[cell.row].size {
    marks[cell.row][cell.column]
  } else {
    :unseen
  }
}

pub spec fn Front.mark_at(self, cell: Cell) -> Mark { mark_in(@marks, cell) }

pub spec fn Front.visit_count(self) -> Int { @visits.size }

pub spec fn Front.unreached_count(self) -> Int {
  claim result >= 0

  @marks.sum(row => row.count(mark => mark is not :reached(_)))
}

// True if the cell has been reached, or will be by this time.
pub spec fn is_due_by(mark: Mark, deadline: Int) -> Bool {
  mark is :reached(_) or (mark is :due(time) and time <= deadline)
}

pub fn Front.new(shape: Shape) -> Front {
  claim every cell: Cell { result.mark_at(cell) is :unseen }
  claim result.shape == shape
  claim result.visit_count() == 0 and result.unreached_count() == shape.columns * shape.rows

  Front {
    shape: proof_only(shape),
    marks: List.filled(shape.rows, List.filled(shape.columns, Mark.unseen)),
    visits: Heap(),
  }
}

pub fn Front.mark(self, cell: Cell) -> Mark {
  proved require cell.column < @shape.columns and cell.row < @shape.rows
  claim result == @mark_at(cell)

  @marks[cell.row][cell.column]
}

pub fn Front.is_empty(self) -> Bool {
  claim result == (@visit_count() == 0)
  claim if result {
    every cell: Cell { @mark_at(cell) is not :due(_) }
  }

  @visits.is_empty()
}

// Makes the cell due at this time, unless the wave is known to get there as soon.
pub fn Front.offer(edit self, cell: Cell, time: Micros) {
  proved require cell.column < @shape.columns and cell.row < @shape.rows
  claim @shape == old @shape
  claim @mark_at(cell)
    == if is_due_by((old self).mark_at(cell), time) { (old self).mark_at(cell) } else { :due(time) }
  claim every other: Cell {
    other == cell or @mark_at(other) == (old self).mark_at(other)
  }

  claim @unreached_count() == (old self).unreached_count()
  claim @visit_count() <= (old self).visit_count() + 1

  is_improvement = match @marks[cell.row][cell.column] {
    :unseen => true
    :due(best) => time < best
    :reached(_) => false
  }

  if is_improvement {
    @marks[cell.row][cell.column] = :due(time)
    @visits.push(Visit { time, cell }, is_earlier)
  }
}

// Marks the cell that's due first as reached. Returns none if it only dropped an outdated visit, or
// if the front is empty.
pub fn Front.reach_next(edit self) -> Visit? {
  claim @shape == old @shape
  claim every cell: Cell {
    if result is some(visit) and visit.cell == cell {
      (old self).mark_at(cell) == :due(visit.time) and @mark_at(cell) == :reached(visit.time)
    } else {
      @mark_at(cell) == (old self).mark_at(cell)
    }
  }

  claim every cell: Cell {
    if result is some(visit) and (old self).mark_at(cell) is :due(time) { visit.time <= time }
  }

  claim @visit_count() == max((old self).visit_count() - 1, 0)
  claim @unreached_count() == (old self).unreached_count() - Int(result is not none)

  visit = try @visits.pop(is_earlier)
  if @marks[visit.cell.row][visit.cell.column] is :reached(_) { return none }
  @marks[visit.cell.row][visit.cell.column] = :reached(visit.time)
  visit
}
