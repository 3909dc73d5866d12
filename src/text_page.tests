import ./design_file

test "a grid shows its walls, its clues and which way each rise goes" {
  design = design_file.parse("""
    grid 2x3 digits 12
    regions
      a a b
      a b b
    rise r1c1 r1c2 r2c2 r2c1
    rise r2c1 r1c1
    """)
  expect grid(design, [12, none, none, none, none, 3]).lines() == [
    "     1   2   3",
    "   +-------+---+",
    " 1 |12 < . | . |",
    "   | v +-^-+   |",
    " 2 | . > .   3 |",
    "   +---+-------+",
  ]
}
