// Counts trips for every three starts at once. Those are 884,736 counts, which is too many to visit
// for each trip. So a trip only marks where its part in them changes, and the marks are added up at
// the end.
import ./closure { Slot, slot_count }

// From this slot on, something is higher or lower.
pub data Step { slot: Slot, by: Int }

pub spec fn level(steps: [Step], slot: Slot) -> Int {
  steps.sum(step => if step.slot <= slot { step.by } else { 0 })
}

pub type Line = List<Int> where it.size == slot_count
pub type Plane = List<Line> where it.size == slot_count
pub type Cube = List<Plane> where it.size == slot_count

fn empty_line() -> Line { List.filled(slot_count, 0) }

fn empty_plane() -> Plane { List.filled(slot_count, empty_line()) }

pub fn empty() -> Cube {
  claim every a: Slot, b: Slot, c: Slot { count_at(result, a, b, c) == 0 }

  List.filled(slot_count, empty_plane())
}

// What the marks come to, for three slots.
pub spec fn count_at(marks: Cube, a: Slot, b: Slot, c: Slot) -> Int {
  marks[..a + 1].sum(plane => count_in_plane(plane, b, c))
}

spec fn count_in_plane(marks: Plane, b: Slot, c: Slot) -> Int {
  marks[..b + 1].sum(line => count_in_line(line, c))
}

spec fn count_in_line(marks: Line, c: Slot) -> Int { marks[..c + 1].sum() }

pub fn mark(edit marks: Cube, first: [Step], second: [Step], third: [Step]) {
  claim every a: Slot, b: Slot, c: Slot {
    count_at(marks, a, b, c)
      == count_at(old marks, a, b, c) + level(first, a) * level(second, b) * level(third, c)
  }

  for step in first { mark_plane(edit marks[step.slot], step.by, second, third) }
}

fn mark_plane(edit marks: Plane, weight: Int, second: [Step], third: [Step]) {
  for step in second { mark_line(edit marks[step.slot], weight * step.by, third) }
}

fn mark_line(edit marks: Line, weight: Int, third: [Step]) {
  for step in third { marks[step.slot] += weight * step.by }
}

pub fn counts(marks: Cube) -> Cube {
  claim every a: Slot, b: Slot, c: Slot { result[a][b][c] == count_at(marks, a, b, c) }

  var planes = List<Plane>(), so_far: Plane = empty_plane()
  for plane in marks {
    add_plane(edit so_far, plane)
    planes.push(so_far)
  }

  planes
}

fn add_plane(edit counts: Plane, marks: Plane) {
  var so_far: Line = empty_line()
  for b, line in marks {
    add_line(edit so_far, line)
    for c in 0..slot_count { counts[b][c] += so_far[c] }
  }
}

fn add_line(edit counts: Line, marks: Line) {
  var so_far = 0
  for c, mark in marks {
    so_far += mark
    counts[c] += so_far
  }
}
