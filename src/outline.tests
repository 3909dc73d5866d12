import ./design_file

test "only sums that are in one piece and apart are outlined" {
  design = design_file.parse("""
    grid 2x3 digits 9
    sum 5 r1c1 r2c2
    sum 6 r1c1 r1c3 r1c2
    sum 7 r1c3 r2c3
    cage 8 r2c1 r2c2
    """)
  expect sum_outlines(design).map(each => each.sum.total) == [6, 8]
}

test "a page has a zigzag only if a sum that isn't a cage is outlined" {
  has_one = ["sum 5 r1c1", "sum 5 r1c1 r1c2\nrows", "sum 5 r1c1 r1c2\ncage 5 r1c2 r1c1"]
  has_none = ["sum 5 r1c1 r2c2", "cage 5 r1c1 r1c2\nsum 5 r1c2 r2c2"]
  for rules in has_one[..] + has_none {
    drawn = sum_outlines(design_file.parse("grid 2x2 digits 9\n{rules}"))
    expect drawn.any(each => not each.is_dashed) == has_one.has(rules)
  }
}

fn crowding_count(rules: Str) -> Size {
  sum_outlines(design_file.parse("grid 3x5 digits 16\n{rules}"))[0].crowding_signs.size
}

test "a sign crowds a total only from the top side of its cell, and only if that's 100 or more" {
  on_top = each("rise r1c2 r2c2", "rise r2c2 r1c2")
  elsewhere = each("rise r2c1 r2c2", "rise r2c2 r3c2", "rise r1c3 r2c3")
  expect crowding_count("cage 100 r3c5-r2c2\n{on_top}") == 1
  expect crowding_count("cage 99 r3c5-r2c2\n{on_top}") == 0
  expect crowding_count("cage 100 r3c5-r2c2\n{elsewhere}") == 0
}
