import ./digits { Digits }

// Writes digits as the board shows them, with a space for each dark place.
pub fn text_of(digits: Digits) -> Text {
  cells = digits.places.map(place => if place is some(n) { "{n}" } else { " " })
  separator = if digits.separator is :colon { ":" } else { "." }
  "{cells[0]}{cells[1]}{separator}{cells[2]}{cells[3]}"
}
