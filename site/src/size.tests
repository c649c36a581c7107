test "a length is scaled before it's rounded, and a half goes up" {
  expect Length(0.4).mm_at(400) == 2 and Length(14.1).tenths_at(200) == 282

  // In floats, 110 × 1.15 is just under 126.5.
  expect Length(110.0).mm_at(115) == 127 and Length(14.1).tenths_at(50) == 71
}
