test "stars are saved as they always have been" {
  saved = `{"best":{"level 1":3,"street 1":1,"street 42":2}}`
  var progress = Progress()
  progress.record(:level(1), 3)
  progress.record(:street(1), 1)
  progress.record(:street(42), 2)
  expect json.encode(progress) == saved
  expect json.decode<Progress>(saved) == progress
}

test "winning every puzzle in turn leads through the levels and then the streets" {
  var progress = Progress()
  for number in 1..=12 {
    expect progress.first_unsolved() == :level(number)
    progress.record(:level(number), 1)
  }

  for number in 1..=500 {
    expect progress.first_unsolved() == :street(number)
    progress.record(:street(number), 1)
  }

  expect progress.first_unsolved() == :street(1)
}
