fn names(entry: Junction, exit: Junction) -> Text {
  route(entry, exit).map(stretch => stretch.name).join(" ")
}

expect names(:anchor_bay, :greypass) == "ab bc cd de ef fg"
expect names(:greypass, :dunmere) == "gf fe ed"
expect names(:inkwell, :jetfield) == "ih hj"
expect names(:millrace, :jetfield) == "mk ke ed dc ch hj"
expect names(:dunmere, :dunmere) == ""

test "the motorway has no loops" {
  // Every junction can be reached, so one more road would have to close a loop.
  expect Stretch.all.size == 2 * (Junction.all.size - 1)
}

test "each stretch is named for its ends, and is as long as the other side of its road" {
  for stretch in Stretch.all {
    expect stretch.name.upper_ascii() == "{stretch.from.letter}{stretch.to.letter}"
    expect route(stretch.to, stretch.from).map(back => back.meters) == [stretch.meters]
  }
}

expect with_other_sides([:cd, :ab, :dc]) == [:cd, :dc, :ab, :ba]
expect with_other_sides([]) == []
