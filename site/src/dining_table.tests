const eastward = Table { front: Vector(500.0, 100.0), facing: Vector(1.0, 0.0) }

expect seats(0) == [:head, :foot, :left(0), :right(0)]
expect seats(1) == [:head, :foot, :left(0), :right(0), :left(1), :right(1)]

test "the carriers stand at the two ends" {
  expect eastward.back() == Vector(386.0, 100.0)
  expect eastward.player() == Vector(516.0, 100.0) and eastward.uncle() == Vector(370.0, 100.0)
}

test "a leaf lengthens the table about its middle" {
  longer = eastward.with_leaf() else panic("there are leaves to spare")
  expect longer.length() == 154.0 and longer.middle() == eastward.middle()
  expect Table { ..eastward, leaves: most_leaves }.with_leaf() is none
}

test "a table with one more leaf, and its carriers, fit in its elbow room" (leaves: Leaves) {
  shorter = Table { ..eastward, leaves }
  longer = shorter.with_leaf() else return
  room = shorter.elbow_room()
  for part in longer.parts() {
    for end in [part.spine.from, part.spine.to] {
      expect room.spine.distance_to(end) + part.radius <= room.radius
    }
  }
}
