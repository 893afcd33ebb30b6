test "the flows are the differences of the levels" {
  var rebuilder = Rebuilder.new([0, -2, -3])
  rebuilder.add_row([:water, :water], [7, 7, -3])
  rebuilder.add_row([:land, :habitat], [7, 7, -3])
  expect rebuilder.finish() == Model {
    terrain: [[:water, :water], [:land, :habitat]],
    eastward: [[7, 9, 0], [0, 0, 0]],
    northward: [[2, 1], [0, 10], [0, 10]],
  }
}

test "a land cell with any one corner out of level is refused" {
  var corners: List<Level> = [5, 5, 5, 5]
  corners[each(0..4)] = 6
  var rebuilder = Rebuilder.new(corners[..2])
  expect rebuilder.add_row([:land], corners[2..]) fails FloodedLand {}
}
