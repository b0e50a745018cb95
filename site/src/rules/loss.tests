import ./closure { Slot }
import ./samples { steady_trip }

// It reaches ab at 23:30, bc at 23:48 and cd at 00:11. Their shares are 184, 227 and 142 cents.
fn lost(closed: [Stretch], slot: Slot) -> Int {
  car = steady_trip(:car, :anchor_bay, :dunmere, at: (23, 30))
  of_trip(car, closed, Period { slot, hours: 1 })
}

test "a trip loses the share of the stretch that it finds closed, and of the rest of its route" {
  expect [Stretch.ab, :bc, :cd].map(it => lost([it], 94)) == [184 + 227 + 142, 227 + 142, 142]
}

test "a trip leaves once, at the first stretch that's closed when it gets there" {
  expect lost([:cd, :bc], 94) == 227 + 142
  expect lost([:ab, :bc, :cd], 0) == 142

  // The rest of its route is lost, even where the road would have opened again.
  expect lost([:ab, :cd], 91) == 184 + 227 + 142
}

test "a trip that isn't disturbed loses nothing" {
  expect lost([:bc], 0) == 0 and lost([:ab], 90) == 0
  expect lost([:cb, :de], 94) == 0 and lost([], 94) == 0
}
