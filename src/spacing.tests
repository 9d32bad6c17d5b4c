import unicode

test "Unicode's spaces become ordinary ones, and no other character changes" {
  for code in 0..=0x10ffff {
    c = Char.of(u32(code)) else continue
    expect plain_char(c) == if unicode.category(c).label == "Zs" { ' ' } else { c }
  }
}
