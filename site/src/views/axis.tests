test "an axis's years fill its period, and are few enough to label" (period: Period) {
  runs = years(period)
  expect runs.sum(run => run.size()) == period.size() and runs.size <= max_labeled_years
}
