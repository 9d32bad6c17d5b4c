test "a number is rounded to the nearest, and a zero has no sign" {
  expect fixed(-0.00004, 4) == "0.0000"
  expect fixed(-0.0, 4) == "0.0000"
  expect fixed(-0.00006, 4) == "-0.0001"
  expect fixed(181.252 - 181.25, 4) == "0.0020"
  expect fixed(-359.99996, 4) == "-360.0000"
}

test "a half rounds away from zero" {
  expect fixed(-283.03125, 4) == "-283.0313"
  expect fixed(283.03125, 4) == "283.0313"
  expect fixed(0.09375, 4) == "0.0938"
  expect fixed(-0.0078125, 6) == "-0.007813"
}

test "a half that a float can't hold goes to the side that it was stored on" {
  expect fixed(0.00015, 4) == "0.0001"
  expect fixed(0.00025, 4) == "0.0003"
}

test "half a millisecond always rounds up" {
  expect duration_text(0s) == "0.000s"
  expect duration_text(499us) == "0.000s"
  expect duration_text(500us) == "0.001s"
  expect duration_text(500_500us) == "0.501s"  // As a float, this is just under 0.5005.
  expect duration_text(1_000_500us) == "1.001s"
  expect duration_text(each(1_999_500us, 2s)) == "2.000s"
}
