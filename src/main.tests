// What the tests in command/ share. They run the real main on a simulated machine, and each file
// there has one subject.
import random
import server/scenarios { CommandResult, run_command }
import ./plain

pub const small = "grid 4x4 digits 4\ntitle Small\nrows\ncolumns\nboxes 2x2\n"
pub const one_sum = "grid 1x2 digits 3\nsum ? r1c1 r1c2"

pub const sum_and_cage =
  "grid 4x4 digits 4\nrows\ncolumns\nsum ? r1c1 r1c2 r2c2\ncage ? r3c3 r3c4 r4c4"

// Adds a drawing, from a mark for each cell and a space between rows.
pub fn with_clues(design: Str, rows: Str) -> Text {
  lines = rows.words().map(row => row.char_list().map(mark => "{mark}").join(" "))
  "{design}\nclues\n{lines.join("\n")}\n"
}

pub fn with_tool(scene: fn()) {
  scenarios.run(main, autostart: false, files: [("small", small)], scene)
}

pub fn refusal(exit_code: u8, message: Str) -> CommandResult {
  CommandResult { exit_code, stderr: "setter: {message}\n" }
}

pub fn no_new_puzzle(number: Int) -> Text {
  "found no new puzzle for no. {number}. --attempts tries more grids"
}

// Expects a run to print just what the smaller count does, and then to stop with the message.
pub fn expect_stop(design: Str, options: Str, count: Int, printed_count: Int, message: Str) {
  for look in ["", " --html", " --no-answers"] {
    smaller = run_command("- {options} -n {printed_count}{look}", input: design)
    expect smaller.exit_code == 0
    expect run_command("- {options} -n {count}{look}", input: design)
      == CommandResult { ..refusal(1, message), stdout: smaller.stdout }
  }
}

pub fn puzzles_of(design: Str, options: Str) -> List<Text> {
  puzzles_in(run_command("- {options} --no-answers", input: design).stdout)
}

// Each puzzle of a run with --no-answers, as its rows and then its totals, such as "1. .. =4".
fn puzzles_in(pages: Str) -> List<Text> {
  var puzzles = List<Text>()
  for line in pages.lines() {
    if line.contains(", no. ") {
      expect line.contains(", no. {puzzles.size + 1} (seed ")
      puzzles.push("")
    } else if line.cut('|') is (label, some(row)) and not label.is_blank() {
      puzzles[puzzles.size - 1].add(" " + row.replace(" ", "").replace("|", ""))
    } else if line.cut_text(" = ") is (_, some(total)) {
      puzzles[puzzles.size - 1].add(" =" + total.trim_suffix("."))
    }
  }

  puzzles.map(puzzle => copy puzzle.trim())
}

// With such small grids and limits, many runs stop short, and for each of the reasons.
pub fn random_run(seed: u32) -> (Text, Request) {
  var rng = random.stream(seed, each(0..5))
  design = plain.random_design_text(edit rng, rng.between(2, 4))
  grade: Grade? = if rng.chance(0.7) { rng.choice(Grade.all[..3]) } else { none }
  max_guesses = rng.choice([4, 6, 1000]) else 0
  (design, Request { seed, grade, max_attempts: rng.between(1, 4), max_guesses })
}

pub fn options_for(request: Request) -> Text {
  grade = if request.grade is some(wanted) { " -g {wanted.name}" } else { "" }
  "--seed {request.seed} --attempts {request.max_attempts} --guesses {request.max_guesses}{grade}"
}
