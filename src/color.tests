// In these tests, ^ stands for ESC.
fn uncolored(line: Str) -> Text {
  remove_codes(line.replace("^", "\u{1b}")).utf8_lossy().replace("\u{1b}", "^")
}

test "a color code is removed, with nothing in its place" {
  code = each("^[m", "^[K", "^[0m", "^[2K", "^[1;33m", "^[38:5:196m", "^[;:m")
  expect uncolored("{code}al{code}{code}arm{code}") == "alarm"
}

test "nothing else is removed" {
  text = each("", "^", "^[", "^[31", "^[2J", "^[31M", "^[k", "^[?1m", "^[3 1m", "^31m", "[31m")
  expect uncolored(text) == text
  expect uncolored("{text}^[0m") == text
}

test "a code that only appears when another is removed stays" {
  expect uncolored(each("^^[0m[31m", "^[3^[0m1m")) == "^[31m"
}
