import ./design_file

test "a rise's sign points at the smaller digit" {
  design = design_file.parse("grid 2x2 digits 2")
  expect rise_sign(design, Rise { low: 0, high: 1 }, is_moved: false)
    .text()
    .contains("M74 52L66 46L74 40")
  expect rise_sign(design, Rise { low: 2, high: 0 }, is_moved: false)
    .text()
    .contains("M40 66L46 74L52 66")
}

test "a picture shows the answer only when it's given one" {
  design = design_file.parse("grid 1x2 digits 9")
  puzzle = svg(design, [], [7, none], none).into_text()
  expect puzzle.contains(">7</text>") and not puzzle.contains(">9</text>")
  expect svg(design, [], [7, none], [7, 9]).text().contains(">9</text>")
}

test "an outline meets itself at an inner corner" {
  design = design_file.parse("grid 2x2 digits 9\ncage 9 r1c1 r2c1 r2c2")
  drawing = sum_outline(design, outline.sum_outlines(design)[0])
  expect drawing.text().contains("M66 74L66 26") and drawing.text().contains("M66 74L114 74")
}

test "a region without walls is tinted" {
  tinted = shading(design_file.parse("grid 2x2 digits 2\nrows\nregion r2c1"))
  expect tinted.size == 1 and tinted[0].text().contains("M22 70h48v48h-48z")
}

test "a fifth region doesn't have the tint of the first" {
  design = design_file.parse("grid 3x3 digits 3\ndiagonals\nregion r1c2\nregion r2c1\nregion r2c3")
  expect shading(design).count(part => part.text().contains(tints[0])) == 1
}

test "the cell where the diagonals cross has both of their tints, side by side" {
  design = design_file.parse(
    "grid 9x9 digits 9\nrows\ncolumns\nboxes 3x3\ndiagonals\nregion r3c4-r3c6 r4c3 r5c3 r6c3 r4c5 r5c4"
  )
  [yellow, blue, green] = shading(design).map(part => part.into_text()) else panic("three tints")
  expect yellow.contains("M166 166h48v48h-48zM214 214h24v48h-24z")
  expect blue.contains("M262 166h48v48h-48zM238 214h24v48h-24z")
  expect green.count("h48v48h-48z") == 8
}

fn without_digits(design: Design) -> Html {
  svg(design, outline.sum_outlines(design), List.filled(design.cell_count(), none), none)
}

test "a sign moves clear of a total of 100" {
  design = design_file.parse("grid 3x5 digits 16\ncage 100 r2c2-r3c5\nrise r2c2 r1c2")
  picture = without_digits(design).into_text()
  expect picture.contains(`<rect x="72" y="72" width="23" height="12"`)
  expect picture.contains(`<circle cx="106" cy="70" r="9"`)
}

test "a sign and a total that don't meet stay where they are" {
  design = design_file.parse("grid 4x4 digits 4\ncage 5 r2c1 r3c1\nrise r1c1 r2c1")
  expect without_digits(design).text().contains("""
    <rect x="24" y="72" width="9" height="12" fill="#fff"/>
    <text x="25" y="82" font-size="11">5</text><circle cx="46" cy="70" r="9" fill="#fff"/>
    <path d="M52 74L46 66L40 74" fill="none" stroke="#000" stroke-width="2"/>
    """)
}
