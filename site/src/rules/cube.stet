// Counts trips for every three starts at once. Those are 884,736 counts, which is too many to visit
// for each trip. So a trip only marks where its part in them changes, and the marks are added up at
// the end.
import ./closure { Slot, slot_count }

// From this slot on, something is higher or lower.
pub data Step { slot: Slot, by: Int }

pub spec fn level(steps: [Step], slot: Slot) -> Int {
  steps.sum(step => if step.slot <= slot { step.by } else { 0 })
}

pub type Line = List<Int> where it.size == slot_count
pub type Plane = List<Line> where it.size == slot_count
pub type Cube = List<Plane> where it.size == slot_count

fn empty_line() -> Line { List.filled(slot_count, 0) }

fn empty_plane() -> Plane { List.filled(slot_count, empty_line()) }

pub fn empty() -> Cube {
  claim every a: Slot, b: Slot, c: Slot { count_at(result, a, b, c) == 0 }

  List.filled(slot_count, empty_plane())
}

// What the marks come to, for three slots.
pub spec fn count_at(marks: Cube, a: Slot, b: Slot, c: Slot) -> Int {
  marks[..a + 1].sum(plane => count_in_plane(plane, b, c))
}

spec fn count_in_plane(marks: Plane, b: Slot, c: Slot) -> Int {
  marks[..b + 1].sum(line => count_in_line(line, c))
}

spec fn count_in_line(marks: Line, c: Slot) -> Int { marks[..c + 1].sum() }

pub fn mark(edit marks: Cube, first: [Step], second: [Step], third: [Step]) {
  claim every a: Slot, b: Slot, c: Slot {
    count_at(marks, a, b, c)
      == count_at(old marks, a, b, c) + level(first, a) * level(second, b) * level(third, c)
  }

  for done, step in first {
    invariant every a: Slot, b: Slot, c: Slot {
      count_at(marks, a, b, c)
        == count_at(old marks, a, b, c)
          + level(first[..done], a) * level(second, b) * level(third, c)
    }

    spec before = marks
    mark_plane(edit marks[step.slot], step.by, second, third)
    prove every a: Slot, b: Slot, c: Slot {
      count_at(marks, a, b, c)
        == count_at(before, a, b, c)
          + if step.slot <= a { step.by * level(second, b) * level(third, c) } else { 0 }
    }
  }
}

fn mark_plane(edit marks: Plane, weight: Int, second: [Step], third: [Step]) {
  claim every b: Slot, c: Slot {
    count_in_plane(marks, b, c)
      == count_in_plane(old marks, b, c) + weight * level(second, b) * level(third, c)
  }

  for done, step in second {
    invariant every b: Slot, c: Slot {
      count_in_plane(marks, b, c)
        == count_in_plane(old marks, b, c) + weight * level(second[..done], b) * level(third, c)
    }

    spec before = marks
    mark_line(edit marks[step.slot], weight * step.by, third)
    prove every b: Slot, c: Slot {
      count_in_plane(marks, b, c)
        == count_in_plane(before, b, c)
          + if step.slot <= b { weight * step.by * level(third, c) } else { 0 }
    }
  }
}

fn mark_line(edit marks: Line, weight: Int, third: [Step]) {
  claim every c: Slot {
    count_in_line(marks, c) == count_in_line(old marks, c) + weight * level(third, c)
  }

  for step in third { marks[step.slot] += weight * step.by }
}

pub fn counts(marks: Cube) -> Cube {
  claim every a: Slot, b: Slot, c: Slot { result[a][b][c] == count_at(marks, a, b, c) }

  var planes = List<Plane>(), so_far: Plane = empty_plane()
  for done, plane in marks {
    invariant planes.size == done
    invariant every b: Slot, c: Slot {
      so_far[b][c] == marks[..done].sum(earlier => count_in_plane(earlier, b, c))
    }

    invariant every a: Slot, b: Slot, c: Slot {
      if a < done { planes[a][b][c] == count_at(marks, a, b, c) }
    }

    add_plane(edit so_far, plane)
    planes.push(so_far)
  }

  planes
}

fn add_plane(edit counts: Plane, marks: Plane) {
  claim every b: Slot, c: Slot {
    counts[b][c] == (old counts)[b][c] + count_in_plane(marks, b, c)
  }

  var so_far: Line = empty_line()
  for done, line in marks {
    invariant every c: Slot {
      so_far[c] == marks[..done].sum(earlier => count_in_line(earlier, c))
    }

    invariant every b: Slot, c: Slot {
      counts[b][c] == (old counts)[b][c] + if b < done { count_in_plane(marks, b, c) } else { 0 }
    }

    add_line(edit so_far, line)
    add_each(edit counts[done], so_far)
  }
}

fn add_line(edit counts: Line, marks: Line) {
  claim every c: Slot { counts[c] == (old counts)[c] + count_in_line(marks, c) }

  var so_far = 0
  for c, mark in marks {
    so_far += mark
    counts[c] += so_far
  }
}

fn add_each(edit counts: Line, more: Line) {
  claim every c: Slot { counts[c] == (old counts)[c] + more[c] }

  for c in 0..slot_count { counts[c] += more[c] }
}
