// A painting as text, for saving and for links. Each cell is one letter or digit, and they go up
// each column in turn.
import ../card/measures { Depth, columns, rows }
import ../card/painting { Ink, Painting }

// Saved paintings and old links depend on these letters.
table first_letter(ink: Ink) -> u8 {
  :blank  => '0'
  :window => 'a'
  :arch   => 'j'
  :round  => 'A'
}

fn read_letter(letter: u8) -> (Depth, Ink)? {
  for ink in Ink.all {
    if Depth.of(Int(letter) - first_letter(ink)) is some(depth) { return (depth, ink) }
  }

  none
}

pub fn encode(painting: Painting) -> Text {
  var code = ""
  for column in 0..columns {
    for row in 0..rows {
      code.push(first_letter(painting.inks[column][row]) + u8(painting.depths[column][row]))
    }
  }

  code
}

pub fn decode(code: Str) -> Painting? {
  if code.size != columns * rows { return none }

  var painting = Painting {}
  for at, letter in code.bytes {
    (depth, ink) = try read_letter(letter)
    painting.depths[at / rows][at % rows] = depth
    painting.inks[at / rows][at % rows] = ink
  }

  painting
}
