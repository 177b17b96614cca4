test "a second of the day is read as a watch shows it" {
  expect time_of_day(13 * hour + 5 * minute + 9) == time.TimeOfDay.of(13, 5, 9)
}

test "a second is the same after it has been a time of day" (second: Second) {
  expect second_of(time_of_day(second)) == second
}
