test "a day has 20,000 tickets, numbered in the order that they entered" {
  day = tickets(1)
  expect day.map(ticket => ticket.number) == List.filled_by(20_000, i => i + 1)
  expect day.map(ticket => ticket.entered) == day.map(ticket => ticket.entered).sorted()
  expect day == tickets(1)
}

test "every vehicle drives at a believable speed" {
  for ticket in tickets(1) {
    km_per_hour = trip.Trip(ticket).meters() * 3600 / ticket.seconds / 1000
    expect 55 <= km_per_hour <= 125
  }
}

test "the night ferry's trucks leave the port together" {
  from_port = tickets(1).filter(ticket => ticket.entry == :anchor_bay and ticket.vehicle == :truck)
  expect from_port.count(ticket => clock.hour_of(ticket.entered) == 1) > 250
  expect from_port.count(ticket => clock.hour_of(ticket.entered) == 3) < 20
}

// 18.4 km at 9 cents is 165 cents, and at 27 it's 496, before the entry fee of 60.
expect toll(:car, 18_400) == 225
expect toll(:truck, 18_400) == 560
