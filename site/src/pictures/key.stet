// Lays out the key that's printed under the card, as one row of marks and their labels.
part of drawing

// Letters are the same size on every card, so these are in millimeters. The marks' middle is
// measured down from the card's edge, and the labels' baseline down from that.
pub const text_mm = 2.4
const key_height_mm = 6
const middle_mm = 4.5
const baseline_mm = 0.8

// The font isn't known, so this allows more than a usual letter takes.
const letter_mm = 0.71 * text_mm

// Dashes repeat by the square, so these are in squares.
const sample_squares = 2.0
const gap_squares = 0.5
const indent_squares = sample_squares + gap_squares

pub type Mark = line(Line) | waste

pub data KeyEntry { mark: Mark, path: Text, label: Text, label_x: F64, label_y: F64 }

// A sample of each line, and then a patch of waste if the card has any.
pub fn Drawing.key(self) -> List<KeyEntry> {
  y = F64(@bounds.length()) + @squares(middle_mm)
  label_y = y + @squares(baseline_mm)
  var entries = Line.all.map(line => {
    x = @squares(start_mm(line))
    KeyEntry {
      mark: :line(line),
      path: "M{x} {y}h{sample_squares}",
      label: line.label,
      label_x: x + indent_squares,
      label_y,
    }
  })

  if not @has_waste() { return entries }
  side = @squares(text_mm)
  entries.push(KeyEntry {
    mark: :waste,
    path: "M{@patch_x().round_to(4)} {(y - side / 2.0).round_to(4)}h{side}v{side}h-{side}z",
    label: waste_label,
    label_x: @waste_label_x(),
    label_y,
  })

  entries
}

// It has room for the waste's entry, whether or not that's there.
fn Drawing.key_width_mm(self) -> Int {
  (@waste_label_x() * F64(@size.square_mm) + label_mm(waste_label)).ceil().to_int()
    else panic("the key has no width")
}

// The lines' entries are evenly spaced, with room for the longest label on the largest card.
fn start_mm(line: Line) -> F64 { F64(Int(line)) * spacing_mm }

const spacing_mm = (indent_squares * F64(CardSize.large.square_mm)).ceil()
  + (Line.all.map(line => label_mm(line.label).ceil()).max() else 0.0)

// The patch comes where the last line's label has ended.
fn Drawing.patch_x(self) -> F64 {
  last = Line.all[Line.all.size - 1]
  indent_squares + @squares(start_mm(last) + label_mm(last.label).ceil())
}

fn Drawing.waste_label_x(self) -> F64 { (@patch_x() + @squares(text_mm) + gap_squares).round_to(4) }

fn label_mm(label: Str) -> F64 { F64(label.char_count()) * letter_mm }
