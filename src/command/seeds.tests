// Which puzzles a seed gives.
import server/scenarios { run_command }
import /src/main { puzzles_of, with_tool }
import /src/plain

test "a seed gives the same puzzles, with or without answers, and however many follow"
    with scenarios {
  with_tool(() => {
    bare = run_command("small --seed 5 --no-answers").stdout
    three = run_command("small --seed 5 -n 3").stdout
    expect not bare.contains("Answer") and bare.starts_with("Small, no. 1 (seed 5)")
    expect three.starts_with(bare) and three.count("Answer") == 3 and three.contains("no. 3 ")
    expect run_command("small -n 2 --stats").stderr.starts_with("2 puzzles, 32 trial solves, ")
  })
}

test "seed 7 gives two known expert puzzles" with scenarios {
  with_tool(() => {
    expect puzzles_of(plain.classic, "--grade expert --count 2 --seed 7") == [
      ".9..3.... ......51. .31.469.. 85....... ........8 ...5....1 7..6.23.. .2......4 ..93...6.",
      ".8.1...5. ....3547. .43.8..2. 2....7.3. ..4...... 91...4... 72.....9. ..9...5.. ......6..",
    ]
  })
}

test "a book's easy killers don't have the totals of its harder ones" with scenarios {
  with_tool(() => {
    [easy, harder] = ["easy", each("medium", "hard")].map(grade => {
      puzzles = puzzles_of(plain.sample("killer.txt"), "--seed 7 -n 10 -g {grade}")
      Set.of(puzzles.map(puzzle => copy puzzle.cut('=').1))
    }) else panic("there are two runs")

    expect easy.size == 10 and harder.size == 10 and easy.intersection(harder).size == 0
  })
}
