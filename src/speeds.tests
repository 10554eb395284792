fn sample() -> Speeds {
  Speeds {
    measurements: [
      Measurement { gap: 8, speed: 900 },
      Measurement { gap: 12, speed: 1000 },
      Measurement { gap: 32, speed: 600 },
    ],
  }
}

test "a speed is interpolated between its neighbors" {
  expect sample().at(8) == 900.0
  expect sample().at(10) == 950.0
  expect sample().at(12) == 1000.0
  expect sample().at(27) == 700.0
  expect sample().at(32) == 600.0
}

test "no speed is guessed outside the measurements" {
  expect sample().at(each(7.99, 32.01, F64.nan())) is none
}

test "the fastest gap needn't be the narrowest" {
  expect sample().fastest().gap == 12
  expect sample().slowest().gap == 32
}

test "a gap is found from the time that its step takes" {
  expect sample().gaps_taking(0.05, 8) is [gap] and gap.is_near(27, 1e-9)
  expect sample().gaps_taking(each(0.001, 1.0), 8).is_empty()
}
