test "a day runs from midnight to midnight in UTC" (day: Day) {
  midnight = Moment.from_seconds(day * 86_400)
  expect day_of(midnight) == day and day_of(midnight + 24h - 1us) == day
}
