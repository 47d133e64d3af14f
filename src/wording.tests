test "lengths of time are written as the owner would type them" {
  expect [500ms, 10s, 1m, 90s, 30m, 2h, 90m, 1h + 5s].map(length)
    == ["500ms", "10s", "1m", "1m30s", "30m", "2h", "1h30m", "1h5s"]
}
