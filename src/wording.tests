test "a tie in a time is rounded to the even digit" {
  expect [500, 501, 1500, 2500, -500, -1500, 999_500].map(micros => in_seconds(micros))
    == ["0.000", "0.001", "0.002", "0.002", "0.000", "-0.002", "1.000"]
}
