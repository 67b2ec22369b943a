// Buildings to start from.
import ../card/measures { Depth, columns }
import ../card/painting { Cell, Ink, Painting }
import ./stroke { mirrored }

pub table Example | label: Str    | drawing: Str {
  cathedral       | "Cathedral"   | cathedral_drawing
  castle          | "Castle"      | castle_drawing
  tower           | "Deco tower"  | tower_drawing
  harbor          | "Harbor town" | harbor_drawing
}

// Each line of a drawing has a row's depths and then its ink. If it's narrower than the grid, it's
// the left half of a symmetrical building.
pub fn Example.painting(self) -> Painting {
  var painting = Painting {}
  for row, line in @drawing.lines().reversed() {
    (depths, some(inks)) = line.cut(' ') else panic("an example's line has no ink")
    for column, mark in depths.bytes {
      cell = Cell { column, row }
      for place in [cell, if depths.size < columns { mirrored(cell) } else { cell }] {
        painting.set_depth(place, Depth(mark.to_digit(10) else 0))
        painting.set_ink(place, ink_for(inks[column]))
      }
    }
  }

  painting
}

table ink_for(mark: u8) -> Ink {
  '#'  => :window
  'n'  => :arch
  'o'  => :round
  else => :blank
}

const cathedral_drawing = """
  .........2...... ................
  .........2...... ................
  ........333..... .........n......
  ........333..... .........n......
  .......44444...3 ................
  .......44444..33 ........n.n.....
  .......44444.333 ........n.n....o
  .......555553333 ................
  .......555554444 .........o......
  ......2555554444 .............n.n
  ..1..22555554444 ........n.n..n.n
  .111222555554444 ..o.....n.n.....
  3333333555554466 ................
  3333333666666666 .n.n.n.........n
  3333333666666666 .n.n.n...n..n..n
  3333333666777777 .........n......
  4444447777778888 ................
  """

const castle_drawing = """
  ...............1 ................
  ..............11 ................
  .............111 ...............o
  ............2222 ................
  ............2222 .............n.n
  ...2......2.2222 .............n.n
  ..222....2222222 ................
  .22222...3333333 ..........#.....
  .42424...3333333 .............#.#
  .44444...3333333 ..........#.....
  .44444...3335353 ...n............
  .555553.33335555 ...n............
  .555554444445555 ...............o
  .555554444446666 ..#.#...........
  .555554444446666 .......n.n....nn
  .666666666666666 ..............nn
  7777777777777888 ................
  """

const tower_drawing = """
  ...............1 ................
  ...............1 ................
  ..............22 ...............n
  .............333 ................
  .............333 ..............n.
  ............4444 ..............n.
  ...111......4444 ................
  ...111....224455 ....#........#.n
  .11111....224455 ...........#.#.n
  .11111..22224455 ..#.#......#.#.n
  .11111..33334455 .............#.n
  2222211133334455 .#.#..#..#.#.#.n
  2222211133335566 .........#.#....
  2222244444445566 .#.#...........o
  2222244444445566 ......#.#.#.....
  3333366666667777 ..............nn
  3333366666667777 .#.#..n.n.n...nn
  """

const harbor_drawing = """
  ..........................2.... ...............................
  .........................222... ...............................
  .........................333... .........................###...
  ..........1..............333... ...............................
  .........111.............333... ..........o...............n....
  .........111.............333... ...............................
  ..2......111.....2.......444... ..........n....................
  .222...2.111....222......444... ..o..............o........n....
  22222.222111.3.22222.....444... .......#.......................
  222223333311333222221111.444... .#.#.........#..#.#............
  444443333333333344441111.555... ......#.#............#.#..n....
  444443333355555344441111.555... .#.#.............##............
  4444455555555555444433333555... ...........#.#.................
  44444555555555556666333366666.. ..n...n.n.............#...n....
  66666666666666666666666666666.. ...............................
  7777777777777788877777777777777 ..nn..nn..nn.......nn..nn..nn..
  """
