import ./design_file
import ./plain

test "a cell sees each cell of its regions once, and not itself" {
  geometry = Geometry.new(design_file.parse("grid 4x4 digits 4\nrows\nboxes 2x2\nregion r1c1 r4c4"))
  expect geometry.peers[0] == [1, 2, 3, 4, 5, 15]
  expect geometry.sees(15, 0) and not geometry.sees(0, 8) and not geometry.sees(0, 0)
  expect geometry.all_see_each_other([0, 1, 5]) and not geometry.all_see_each_other([0, 2, 5])
  expect geometry.full_regions == [0, 1, 2, 3, 4, 5, 6, 7]
}

test "the table of combinations has the plain ones, in their order" {
  geometry = Geometry.new(design_file.parse("grid 1x9 digits 9\nsum ? r1c1-r1c9"))
  for size in 0..=10 {
    for total in -1..=100 {
      expect geometry.combinations(size, total) == plain.combinations(0x1ff, size, total)
    }
  }
}
