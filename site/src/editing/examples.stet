// Buildings to start from.
import ../card/measures { Depth, columns }
import ../card/painting { Cell, Ink, Painting }
import ./stroke { mirrored }

pub table Example | label: Str    | drawing: Str {
  cathedral       | "Cathedral"   | cathedral_drawing
  castle          | "Castle"      | castle_drawing
  tower           | "Deco tower"  | tower_drawing
  harbor          | "Harbor town" | harbor_drawing
  gatehouse       | "Gatehouse"   | gatehouse_drawing
}

// Each line of a drawing has a row's depths and then its ink. If it's narrower than the grid, it's
// the left half of a symmetrical building.
pub fn Example.painting(self) -> Painting {
  var painting = Painting {}
  for row, line in @drawing.lines().reversed() {
    (depths, some(inks)) = line.cut(' ') else panic("an example's line has no ink")
    for column, mark in depths.bytes {
      cell = Cell { column, row }
      for place in [cell, if depths.size < columns { mirrored(cell) } else { cell }] {
        painting.set_depth(place, Depth(mark.to_digit(10) else 0))
        painting.set_ink(place, ink_for(inks[column]))
      }
    }
  }

  painting
}

table ink_for(mark: u8) -> Ink {
  '#'  => :window
  'n'  => :arch
  'o'  => :round
  'x'  => :opening
  else => :blank
}

const cathedral_drawing = """
  .........2...... ................
  .........2...... ................
  ........333..... .........n......
  ........333..... .........n......
  .......44444...3 ................
  .......44444..33 ........n.n.....
  .......44444.333 ........n.n....o
  .......555553333 ................
  .......555554444 .........o......
  ......2555554444 .............n.n
  .....22555554444 ........n.n..n.n
  ..22222555554444 ........n.n..n.n
  .333333555554466 ................
  .333333666666666 ...n.n........nn
  .333333666666666 ...n.n...n....nn
  .333333666666666 .........n....nn
  4444447777778888 ................
  """

const castle_drawing = """
  ...............1 ................
  ..............11 ................
  .............111 ...............o
  ............2222 ................
  ............2222 .............n.n
  ...2......2.2222 .............n.n
  ..222....2222222 ................
  .22222...3333333 ..........#.....
  .42424...3333333 .............#.#
  .44444...3333333 ..........#.....
  .44444...3335353 ...n............
  .55555...3335555 ................
  .555554444445555 ...n...........o
  .555554444446666 ...n...#.#......
  .555554444446666 ..............nn
  .666666666666666 ..............nn
  7777777777777888 ................
  """

const tower_drawing = """
  ...............1 ................
  ...............1 ................
  ..............22 ...............o
  .............333 ................
  .............333 ..............n.
  ............4444 ................
  ...111......4444 .............#..
  ...111....224455 ....#........#.n
  .11111....224455 ...........#.#.n
  .11111..22224455 ..#.#......#.#.n
  .11111..33334455 .............#.n
  2222211133334455 .#.#..#..#.#.#.n
  2222211133335566 .........#.#....
  2222244444445566 .#.#...........o
  2222244444445566 ......#.#.#.....
  3333366666667777 ..............nn
  3333366666667777 .#.#..n.n.n...nn
  """

const harbor_drawing = """
  ...........................2... ...............................
  ..........................222.. ...............................
  ..........................333.. ..........................###..
  ...........1..............333.. ...............................
  ..........111.............333.. ...........o...............n...
  ..........111.............333.. ...............................
  ..2.......111.....2.......444.. ...........n...................
  .222...3..111....222......444.. ..o........n......o........n...
  22222.333.111...22222.....444.. ...............................
  2222233333111333222221111.444.. .#.#...o.........#.#..##.......
  4444433333111333444441111.555.. ...............................
  4444433333555555444441111.555.. .#.#..#.#..#.#...#.#.......n...
  4444455555555555444443333355555 ......................#.#......
  4444455555555555444443333355555 ..n...n.n...n.....n........n...
  6666666666666666666666666666666 ...............................
  7777777777777888887777777777777 ..nn..nn..nn.......nn..nn..nn..
  """

const gatehouse_drawing = """
  ................ ................
  ................ ................
  .....33.33...... ................
  .....33333...... ................
  .....33333...... .......x........
  .....33333.22.22 .......x........
  .....33333222222 ................
  .....55555222222 ............x..x
  .....55555222222 .......x....x..x
  .....55555444444 .......x........
  22.2255555444444 ................
  2222255555444444 ..............xx
  2222255555444444 .......x.....xxx
  2222255555444444 ..x....x.....xxx
  2222255555444444 ..x..........xxx
  2222266666444444 .............xxx
  3333366666444444 .............xxx
  """
