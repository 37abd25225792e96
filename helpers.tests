import arrays
import ./digits { Digits }

// Writes digits as the board shows them, with a space for each dark place.
pub fn text_of(digits: Digits) -> Text {
  [a, b, c, d] = arrays.map(digits.places, place => if place is some(n) { "{n}" } else { " " })
  "{a}{b}{if digits.separator is :colon { ":" } else { "." }}{c}{d}"
}
