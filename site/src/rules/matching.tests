import ./fixtures { small_board, timed }
import ./language { Adjustment }
import ./timeline

// Photo 1-3 s, Pay 5-7 s and Send 7-9 s, of 10 s.
fn straight() -> Timeline {
  timeline.build(small_board(), timed([(1000, 4000), (5000, 7000), (7000, 9000)]))
}

// Pay 0-1 s, Send 4-6 s and Photo 8-10 s, of 14 s.
fn reordered() -> Timeline {
  var language = timed([(8000, 13_000), (0, 3000), (4000, 7000)])
  language.adjustments[2] = Adjustment { length: 1000 }
  timeline.build(small_board(), language)
}

test "a moment of an action matches that moment wherever the action has moved to" {
  expect matching_time(straight(), 1500, reordered()) == 8500
  expect matching_time(reordered(), 8500, straight()) == 1500
}

test "halfway through an action matches halfway through a shortened one" {
  expect matching_time(straight(), 6001, reordered()) == 500
}

test "halfway through a still matches halfway through a longer one" {
  expect matching_time(reordered(), 12_001, straight()) == 3999
}

test "a still that the other language doesn't have holds its last frame there" {
  expect matching_time(reordered(), each(1000, 3999), straight()) == 6999
}

test "the wait before the first action matches that action's first frame" {
  expect matching_time(straight(), 0, reordered()) == 8000
}

test "last stills that are extended to one time match from end to end, however late that is" {
  end = each(20_000, 1_000_000_000_000)
  other = timeline.build(small_board(), timed([(0, 2000), (2000, 4000), (4000, 6000)]))
  (from, to) = (straight().extended_to(end), other.extended_to(end))
  expect [9000, end / 2 + 4500, end].map(time => matching_time(from, time, to))
    == [6000, end / 2 + 3000, end]
}
