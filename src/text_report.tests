test "a stay is given in days of 24 hours, if it has any" {
  expect [0, 1439, 1440, 8910].map(minutes => stay_text(minutes))
    == ["0h00m", "23h59m", "1d 0h00m", "6d 4h30m"]
}
