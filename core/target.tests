import ../tests/toy

test "each width holds its ends, and nothing beyond them" {
  cases: List<(Width, i128, i128)> = [
    (:signed(2), -2, 1),
    (:signed(64), Int.min_value(), Int.max_value()),
    (:unsigned(64), 0, 0xffff_ffff_ffff_ffff),
    (:magnitude(53), -9_007_199_254_740_991, 9_007_199_254_740_991),
  ]

  for (width, low, high) in cases {
    expect width.holds(Range(low, high))
    expect not width.holds(Range(low - 1, high)) and not width.holds(Range(low, high + 1))
  }

  expect Width.unbounded.holds(Range(i128.min_value(), i128.max_value()))
}

test "operands are promoted, and then mixed" {
  expect common_type(toy.like_c(), "u4", "u4") == "i8"
  expect common_type(toy.like_c(), "i4", "u8") == "u8"
  expect common_type(toy.like_c(), "i16", "u8") == "i16"
  expect common_type(toy.strict(), "u4", "u4") == "u4"
  expect common_type(toy.strict(), "i4", "i8") is none
}

test "arithmetic is done in a preferred type, or else in the first that's wide enough" {
  expect arithmetic_type(toy.strict(), [], Range(0, 8)) == "u4"
  expect arithmetic_type(toy.strict(), ["i4", "u16"], Range(0, 8)) == "u16"
  expect arithmetic_type(toy.like_c(), ["u4"], Range(0, 8)) == "i8"
  expect arithmetic_type(toy.strict(), [], Range(-1, 32_768)) is none
}
