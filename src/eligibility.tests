test "the limits are met exactly, with no rounding" {
  limits = Limits { minimum: 2, percent: 75 }
  expect limits.shortfall(0, 0) == :too_few and limits.shortfall(1, 0) == :too_few
  expect limits.shortfall(2, 0) is none and limits.shortfall(3, 1) is none
  expect limits.shortfall(2, 1) == :share_too_low and limits.shortfall(749, 250) == :share_too_low
  expect Limits { minimum: 1, percent: 0 }.shortfall(1, 99) is none
  expect Limits { minimum: 1, percent: 100 }.shortfall(99, 1) == :share_too_low
}
