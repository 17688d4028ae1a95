// An array that doesn't have one item for each cell was made for some other mask, so using it would
// put values in the wrong cells.
pub data WrongSize { expected: Size, found: Size }

WrongSize is Shown {
  fn text(self) -> Text {
    "expected an array of {@expected} items, but it has {@found}"
  }
}

pub fn check_size(found: Size, expected: Size) fails WrongSize {
  if found != expected { fail WrongSize { expected, found } }
}
