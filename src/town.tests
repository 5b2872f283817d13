fn two_streets() -> Town {
  Town.new([
    Street { name: "West", plan: "TTT\n.,#\n998" },
    Street { name: "East", plan: "oO\n+:\naa" },
  ])
}

test "streets are laid end to end" {
  town = two_streets()
  expect town.width() == 5
  expect town.street_at(2).name == "West" and town.street_at(3).name == "East"
  expect town.ground(Point { x: 1, y: 1 }) == :gap and town.ground(Point { x: 4, y: 1 }) == :slot
}

test "a cell is as high as its column, and a high cobble is one higher" {
  town = two_streets()
  expect [0, 1, 2, 3, 4].map(x => town.tile(Point { x, y: 0 }).height) == [9, 9, 8, 10, 11]
}

test "everything beyond the plans is the town's edge" (x: Int, y: Int) {
  if not (0 <= x < 5 and 0 <= y < 2) { expect two_streets().ground(Point { x, y }) == :edge }
}

test "home is under the middle of the table" { expect two_streets().home() == Point { x: 1, y: 0 } }

test "no two kinds of ground share a mark" {
  expect Set.of(Ground.all.map(ground => ground.mark)).size == Ground.all.size
}
