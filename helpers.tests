import ./digits { Digits }
import ./tenths { Clocks }

// Writes digits as the board shows them, with a space for each dark place.
pub fn text_of(digits: Digits) -> Text {
  cells = digits.places.map(place => if place is some(n) { "{n}" } else { " " })
  separator = if digits.separator is :colon { ":" } else { "." }
  "{cells[0]}{cells[1]}{separator}{cells[2]}{cells[3]}"
}

pub fn shot_text(clocks: Clocks) -> Text {
  if clocks.display().shot is some(shown) { text_of(shown) } else { "blank" }
}
