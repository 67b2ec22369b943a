// The card's measures, counted in squares. One cell of the painting is one square of paper.

pub const columns = 31
pub const rows = 17
pub const max_depth = 8

// Plain paper is left on each side of the painting, enough that it's never a thin strip itself.
pub const margin = 3
pub const sheet_width = columns + 2 * margin

// A point of the building ends up at its height plus its depth from the spine when the card is
// shut, so each half is just long enough to hide the tallest, deepest tower.
pub const half_length = rows + max_depth
pub const sheet_length = 2 * half_length

// How far a cell stands out from the back of the card.
pub type Depth = Int where 0 <= it <= max_depth

// The largest still prints on A4 or US Letter.
pub table CardSize | label: Str | square_mm: Int {
  small            | "Small"    | 3
  medium           | "Medium"   | 4
  large            | "Large"    | 5
}
