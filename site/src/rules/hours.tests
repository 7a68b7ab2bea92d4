test "hours are read as people write them" {
  expect read_hours(each("7.5", " 7.50 ", "7:30", "7.5h", "7.5 Hrs", "7.5 hours")) == 7_50
  expect read_hours(".25") == 25
  expect read_hours("40") == 40_00
}

test "hours that can't be read exactly are never rounded or guessed" {
  expect read_hours(each("7:20", "7.333", "7:3", "7:60", "7,5", "all day", "", "h")) is none
}

test "a figure reads back as it was written" (hours: Hours) {
  expect read_hours(figure(hours)) == hours
  expect read_hours(in_words(hours)) == hours
}

expect figure(1040_50) == "1,040.50"
expect in_words(100_00) == "100 hours"
expect in_words(1_00) == "1 hour"
expect in_words(0) == "0 hours"
