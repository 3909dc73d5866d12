import ./digits { Digit }
import ./draft { Draft }

// A book of 10,000 pages that has some already, and has then left out some repeats.
fn book_with(page_count: Int, left_out: Int, attempts: Int) -> Book {
  var book = Book.new(10_000, attempts)
  for source in 0..page_count + left_out {
    page = min(source, page_count - 1)
    solution: List<Digit> = List.filled_by(4, place => (page >> (4 * place)) % 16 + 1)
    expect book.extend([:found(Draft.new(List.filled(4, none), solution), 0)]) is none
  }

  book
}

test full_batch {
  1    => 2048
  81   => 2048
  144  => 1024
  256  => 512
  1024 => 256
}

test "a first batch has as many puzzles as the attempts, or one for each core" {
  expect batch_size(book_with(0, 0, 1000), 81, 4) == 1000
  expect batch_size(book_with(0, 0, 1), 81, 4) == 4
}

test "a batch grows with the pages so far, until it's full" {
  expect batch_size(book_with(30, 0, 1), 81, 4) == 60
  expect batch_size(book_with(3000, 0, 1), 81, 4) == 2048
}

test "repeats shrink a batch as the run nears a stop" {
  expect batch_size(book_with(1, 90, 100), 81, 4) == 10
}

test "the last batch has just the missing puzzles, and one more for each repeat in a row" {
  expect batch_size(book_with(9999, 0, 1000), 81, 4) == 1
  expect batch_size(book_with(9999, 20, 1000), 81, 4) == 21
}

test most_held {
  100, 4 => 19
  20, 4  => 3
  4, 4   => 1
}
