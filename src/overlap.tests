fn span(start: Size, end: Size) -> Hit { Hit { start, end, length: end - start, phrase_index: 0 } }

test "a hit inside a longer one is dropped" {
  expect keep_longest([span(3, 14), span(0, 14), span(0, 22)], 30) == [span(0, 22)]
}

test "the longer hit wins even if it starts later" {
  expect keep_longest([span(0, 8), span(3, 22)], 30) == [span(3, 22)]
}

test "the earlier of two equally long hits wins" {
  expect keep_longest([span(2, 7), span(0, 5)], 30) == [span(0, 5)]
}

test "hits that only touch are both kept, in the line's order" {
  expect keep_longest([span(3, 9), span(0, 3)], 9) == [span(0, 3), span(3, 9)]
}

test "a hit that was dropped hides nothing" {
  expect keep_longest([span(0, 10), span(8, 15), span(13, 18)], 30) == [span(0, 10), span(13, 18)]
}
