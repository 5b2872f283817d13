// The places that a night passes, in order, on the way to the sea and back.
import ./town { Town }

// A street is given by its position in the town's `streets`.
pub type Landmark = street(Size) | sea | home

// Returns the landmark that comes after this many others, or none after the table.
pub fn after(town: Town, passed: Size) -> Landmark? {
  // The night starts in the first street, and turns back in the last.
  last = town.streets.size - 1
  if passed < last { return :street(passed + 1) }
  if passed == last { return :sea }
  if passed <= 2 * last { return :street(2 * last - passed) }
  if passed == 2 * last + 1 { :home } else { none }
}

pub fn Landmark.title(self, town: Town) -> Text {
  match self {
    :street(index) => town.streets[index].name
    :sea => "The sea"
    :home => "The table"
  }
}
