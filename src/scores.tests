test raised {
  0      => 3000
  3000   => 5100
  9997   => 9997
  10_000 => 10_000
}

test borrowed {
  3000, 3000     => 450
  10_000, 10_000 => 5000
  10_000, 1      => 0
  0, 10_000      => 0
}

test faded {
  3000, 0         => 3000
  3000, 1         => 2970
  3000, 2         => 2940
  1, 1            => 0
  10_000, 1 << 50 => 0
}

test "fading in two steps is the same as fading in one" (score: Score, first: u8, second: u8) {
  expect faded(faded(score, first), second) == faded(score, Int(first) + second)
}
