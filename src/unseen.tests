test "six characters are dropped, and no other" {
  var dropped = List<Int>()
  for code in 0..=0x10ffff {
    c = Char.of(u32(code)) else continue
    text = visible_text("é{c}a")
    if text == "éa" { dropped.push(code) } else { expect text == "é{c}a" }
  }

  expect dropped == [0xad, 0x200b, 0x200e, 0x200f, 0x2060, 0xfeff]
}

test "bytes that aren't UTF-8 stay beside an unseen character, even part of one" {
  bytes = each(concat([[0xad]]), concat([[0xff]]), concat([[0xe2, 0x80]]))
  expect visible_text(concat(["a", bytes, "\u{200b}b"])) == "a\u{fffd}b"
}
