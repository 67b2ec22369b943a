// A painting as text, for saving and for links. Each cell is one letter or digit, and they go up
// each column in turn.
import ../card/measures { Depth, columns, rows }
import ../card/painting { Ink, Painting }

// Saved paintings and old links depend on these letters.
table first_letter(ink: Ink) -> u8 {
  :blank   => '0'
  :window  => 'a'
  :arch    => 'j'
  :round   => 'A'
  :opening => 'J'
}

fn read_letter(letter: u8) -> (Depth, Ink)? {
  claim if result is some((depth, ink)) { letter == first_letter(ink) + depth }
  claim every ink: Ink {
    every depth: Depth {
      if letter == first_letter(ink) + depth { result == (depth, ink) }
    }
  }

  for ink in Ink.all {
    if Depth.of(Int(letter) - first_letter(ink)) is some(depth) { return (depth, ink) }
  }

  none
}

spec fn spells(code: Str, painting: Painting) -> Bool {
  code.size == columns * rows and every column in 0..columns {
    every row in 0..rows { spells_cell(code, painting, column, row) }
  }
}

spec fn spells_cell(code: Str, painting: Painting, column: Int, row: Int) -> Bool {
  require code.size == columns * rows and 0 <= column < columns and 0 <= row < rows

  code[column * rows + row]
    == first_letter(painting.inks[column][row]) + painting.depths[column][row]
}

pub fn encode(painting: Painting) -> Text {
  claim spells(result, painting)

  var code = ""
  for column in 0..columns {
    for row in 0..rows {
      code.push(first_letter(painting.inks[column][row]) + u8(painting.depths[column][row]))
    }
  }

  code
}

pub fn decode(code: Str) -> Painting? {
  claim if result is some(painting) { spells(code, painting) }
  claim every painting: Painting {
    if spells(code, painting) { result == painting }
  }

  if code.size != columns * rows { return none }

  var painting = Painting {}
  for at, letter in code.bytes {
    invariant every column in 0..columns {
      every row in 0..rows {
        column * rows + row >= at or spells_cell(code, painting, column, row)
      }
    }

    prove every meant: Painting {
      if spells(code, meant) { spells_cell(code, meant, at / rows, at % rows) }
    }

    (depth, ink) = try read_letter(letter)
    painting.depths[at / rows][at % rows] = depth
    painting.inks[at / rows][at % rows] = ink
  }

  painting
}

// Saving a painting, or sharing it, loses nothing.
pub proof fn reads_back(painting: Painting) { claim decode(encode(painting)) == painting }
