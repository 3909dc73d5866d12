import ./design_file
import ./geometry { Geometry }
import ./setter { Request }
import ./solver_rules { Rules }
import ./sweep_plan { Plan }

fn alone(workshop: Workshop, number: Int) -> Ending {
  var next: Int? = number
  workshop.confirm(workshop.draft((_, _) => next.take())[0])
}

test "however the cores take turns, each puzzle is what it is alone, up to the first failure" {
  design = design_file.parse("grid 4x4 digits 4\nrows\ncolumns\ncage ? r1c1 r2c2")
  geometry = Geometry.new(design)
  (rules, plan) = (Rules.new(design, geometry), Plan.new(design, geometry))
  request = Request { seed: 1, grade: :medium, max_attempts: each(1, 50), trial_guesses: 1 }
  workshop = Workshop.new(design, rules, plan, request)
  expected = List.filled_by(9, at => alone(workshop, 5 + at))
  needed = (expected.find_where(ending => ending is :failed(_)) else 8) + 1
  simulate(() => {
    endings = draft(workshop, 5, 9, 3)
    expect endings.size >= needed and endings == expected[..endings.size]
  })
}

test "a core gets no more than its share at once, and none after a failure" {
  var queue = Queue { next: 7, end: 20, most_held: 2 }
  expect queue.hand_out(0, false) == 7 and queue.hand_out(1, false) == 8
  expect queue.hand_out(2, false) is none and queue.hand_out(1, false) == 9
  expect queue.hand_out(0, true) is none and queue.hand_out(0, false) is none
}
