test "a slim chance isn't rounded to a certainty" {
  expect [0.0, 0.001, 0.086, 0.999, 1.0].map(percent) == [0, 1, 9, 99, 100]
}
