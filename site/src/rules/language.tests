import ./fixtures { Few, Seed, small_board, timed }

test "a moved phrase keeps its length, and the silences stay in their order" {
  language = timed([(500, 1500), (1700, 3700), (4700, 7700)])
  moved = language.with_phrase_moved(small_board(), 2, 0)
  expect moved == timed([(3700, 4700), (5700, 7700), (500, 3500)])
}

test "a move is refused if parting the overlaps would pass the hour" {
  language = timed([(0, 2_000_000), (0, 2_000_000)])
  expect language.with_phrase_moved(small_board(), 1, 0) is none
}

test "a move is undone by moving back, once any overlaps have been parted" (
  seed: Seed,
  from: Few,
  to: Few,
) {
  board = seed.board()
  count = seed.language().timed_phrases(board).size
  if count == 0 { return }
  parted = seed.language().with_phrase_moved(board, 0, 0) else panic("it's well within the hour")
  moved = parted.with_phrase_moved(board, from % count, to % count) else panic("it's no longer")
  expect moved.with_phrase_moved(board, to % count, from % count) == parted
}
