test "each pace outward sinks her more than the one before" {
  expect [0, 2, 4, 6, 8].map(paces => sag(60, 8000, paces, paces)) == [0, 2, 19, 66, 158]
}

test "twice the thickness bends a sixteenth as far" {
  expect sag(40, 8000, 8, 8) == 800 and sag(80, 8000, 8, 8) == 50
}

test "the branch runs straight beyond her" {
  expect [4, 6, 8, 10].map(at => sag(40, 8000, 4, at)) == [100, 175, 250, 325]
}

test "a branch bears its limit, and not a gram more" {
  expect bears(60, 8100, 8) and strain_percent(60, 8100, 8) == 100
  expect not bears(60, 8101, 8) and strain_percent(60, 8101, 8) == 101
}
