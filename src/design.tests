// Two rows of three. The top row is a region, the left column adds up to 4, and the last two rise.
fn sample() -> Design {
  Design {
    rows: 2,
    columns: 3,
    top_digit: 3,
    regions: [Region { kind: :row, name: "row 1", cells: [0, 1, 2] }],
    sums: [Sum { cells: [0, 3], total: 4 }],
    rises: [Rise { low: 4, high: 5 }],
  }
}

test "a solution keeps every kind of rule" {
  expect sample().is_solved_by([2, 1, 3, 2, 1, 2])
  expect not sample().is_solved_by([2, 1, 2, 2, 1, 2])  // A digit repeats.
  expect not sample().is_solved_by([2, 1, 3, 3, 1, 2])  // The sum is off.
  expect not sample().is_solved_by([2, 1, 3, 2, 2, 2])  // A tie isn't a rise.
  expect not sample().is_solved_by([2, 1, 4, 2, 1, 2])  // There's no digit 4.
  expect not sample().is_solved_by([2, 1, 3, 2, 1])
}

test "an open sum takes its total from the filled grid" {
  settled = Design { ..sample(), open_sums: [[1, 2, 5]] }.with_totals([2, 1, 3, 2, 1, 2])
  expect settled.sums == sample().sums + [Sum { cells: [1, 2, 5], total: 6 }]
  expect settled.open_sums.is_empty()
}

test "a region or a sum has different cells of the grid" {
  expect sample().is_well_formed()
  faulty: List<List<Cell>> = [[1, 1], [0, 6]]
  for cells in faulty {
    expect not Design { ..sample(), open_sums: [cells] }.is_well_formed()
    expect not Design { ..sample(), sums: [Sum { cells, total: 4 }] }.is_well_formed()
    region = Region { kind: :listed, name: "region 1", cells }
    expect not Design { ..sample(), regions: [region] }.is_well_formed()
  }

  expect not Design { ..sample(), top_digit: 2 }.is_well_formed()
}

test "neighbors share a side" {
  expect sample().are_neighbors(0, 1) and sample().are_neighbors(4, 1)
  expect not sample().are_neighbors(2, 3) and not sample().are_neighbors(0, 4)
}

expect sample().cell_name(5) == "r2c3"

test "partners are the cells that the symmetry carries onto each other" {
  expect sample().partners(4) == [4]
  expect Design { ..sample(), symmetry: :half_turn }.partners(4) == [1, 4]
  mirrored = Design { ..sample(), symmetry: :mirror }
  expect mirrored.partners(5) == [3, 5] and mirrored.partners(4) == [4]
  turned = Design { rows: 4, columns: 4, top_digit: 4, symmetry: :quarter_turn }
  expect turned.partners(7) == [1, 7, 8, 14]
}
