test "a crooked strip lies across the strips from its leftmost paper to its rightmost" {
  paper = [(6, 20), (5, 20), (7, 21), (6, 21)].map(((strip, slot)) => Spot { strip, slot })
  expect ThinStrip { shape: :crooked, paper }.strips() == Run { from: 5, to: 8 }
}
