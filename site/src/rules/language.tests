import ./fixtures { small_board, timed }

test "a moved phrase keeps its length, and the silences stay in their order" {
  language = timed([(500, 1500), (1700, 3700), (4700, 7700)])
  moved = language.with_phrase_moved(small_board(), 2, 0)
  expect moved == timed([(3700, 4700), (5700, 7700), (500, 3500)])
}

test "a move is refused if parting the overlaps would pass the hour" {
  language = timed([(0, 2_000_000), (0, 2_000_000)])
  expect language.with_phrase_moved(small_board(), 1, 0) is none
}
