test "times are read as people write them" {
  expect parse("4") == 4000 and parse(" 4.5 ") == 4500 and parse("4,25") == 4250
  expect parse(".5") == 500 and parse("1:02.5") == 62_500 and parse("2.345678") == 2345
  expect parse("60:00") == max_time
}

test "anything else is refused" {
  expect parse(each("", ".", "-1", "1e3", "soon", "1.2.3", "1.234x", "1:60", "1:", ":5")) is none
  expect parse(each("3600.001", "9223372036854775807", "9223372036854775807:00")) is none
}

test "seconds that are written read back the same" (time: Time) {
  expect parse(seconds(time)) == time
}

expect seconds(4000) == "4.0" and seconds(4050) == "4.05" and seconds(7) == "0.007"
expect clock(0) == "0:00.0" and clock(62_590) == "1:02.5"
