import ./design_file
import ./geometry { Geometry }
import ./request { Request }

test "however the cores take turns, each puzzle is what it is alone, up to the first failure" {
  design = design_file.parse("grid 4x4 digits 4\nrows\ncolumns\ncage ? r1c1 r2c2")
  request = Request { seed: 1, grade: :medium, max_attempts: each(1, 50), trial_guesses: 1 }
  workshop = Workshop.new(design, Geometry.new(design), request)
  expected = List.filled_by(9, at => setter.draft_alone(workshop, 5 + at))
  needed = (expected.find_where(ending => ending is :failed(_)) else 8) + 1
  simulate(() => { expect draft(workshop, 5, 9, 3) == expected[..needed] })
}

test "a core gets no more than its share at once, and none after a failure" {
  var queue = Queue { piles: [7], end_number: 20, most_held: 2 }
  expect queue.hand_out(0, 0) == 7 and queue.hand_out(0, 1) == 8
  expect queue.hand_out(0, 2) is none and queue.hand_out(0, 1) == 9
  expect queue.end() == 20
  for failed in [8, 9] {
    queue.stop_after(failed)
    expect queue.end() == 9
  }

  expect queue.hand_out(0, 0) is none
}

test "a busy core leaves the others their early puzzles, until it has none of its own" {
  var queue = Queue { piles: [1, 2, 3], end_number: 8, most_held: 9 }
  expect List.filled_by(4, held_count => queue.hand_out(0, held_count)) == [1, 4, 7, 2]
  expect queue.hand_out(1, 0) == 3
}
