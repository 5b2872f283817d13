import ./streets

test "there are twelve landmarks: five streets, the sea, five streets and the table" {
  town = streets.seaside_town()
  expect List.filled_by(14, passed => after(town, passed)).filter_map(each => each?.title(town))
    == [
      "Market Road", "Fountain Square", "Bakery Alley", "Harbor Steps", "The Beach", "The sea",
      "Harbor Steps", "Bakery Alley", "Fountain Square", "Market Road", "The Cafe Terrace",
      "The table",
    ]
}

// Otherwise a night could be won without passing every landmark, and some would have no target.
test "the surf can only be reached from the last street, and the table is in the first" {
  town = streets.seaside_town()
  for cell in town.cells_of(:surf) {
    expect town.is_in_street(cell.x - 3, town.streets.size - 1)  // A foot reaches three cells.
  }

  expect town.cells_of(:under_table).all(cell => town.is_in_street(cell.x, 0))
}
