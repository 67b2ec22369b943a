// How thin paper can be and still survive being cut and folded.
import ./measures { CardSize, margin }

// These are rules of thumb for card stock and a craft knife.
pub const flimsy_under_mm = 4
pub const sturdy_from_mm = 9
pub const most_widths_long = 6

claim every size: CardSize { margin * size.square_mm >= sturdy_from_mm }

// The measures are in squares.
pub fn is_too_thin(width: Int, length: Int, size: CardSize) -> Bool {
  width_mm = width * size.square_mm
  width_mm < flimsy_under_mm or (width_mm < sturdy_from_mm and length > most_widths_long * width)
}
