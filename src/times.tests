import ./log { at, read }

// Returns the time that's read from a stamp, in microseconds since 1970, or none if it's damaged.
fn micros(stamp: Str) -> Int? {
  log = read("{stamp} drive fault")
  expect log.damaged.is_empty() == (log.mentions[0].time is not none)
  log.mentions[0].time?.micros()
}

const new_year = 1_483_228_800_000_000  // 2017-01-01T00:00:00Z, which followed a leap second

test "a time may have an offset or none, and a space for its T" {
  stamp = each(
    "2027-01-06T23:00:00.25Z",
    "2027-01-07T01:00:00.250000+02:00",
    "2027-01-06T23:00:00.25",
    "  2027-01-06 23:00:00.250",
  )
  expect read("{stamp}\tdrive fault").mentions[0].time == at("2027-01-06T23:00:00.25Z")
}

test "an offset may leave out its colon or its minutes" {
  stamp = each(
    "2017-01-01T02:00:00+02:00",
    "2017-01-01T02:00:00+0200",
    "2017-01-01T02:00:00+02",
    "2017-01-01 05:45:00+0545",
    "2016-12-31T20:30:00-0330",
    "2016-12-31 22:00:00-02",
    "2017-01-01t00:00:00z",
  )
  expect micros(stamp) == new_year
}

test "a malformed offset isn't taken for UTC" {
  offset = each("+", "+2", "+020", "+02:", "+2:00", "+02:60", "+24:00", "+02Z", "UTC")
  expect micros("2017-01-01T00:00:00{offset}") is none
}

test "an offset after a space makes the line damaged, and isn't taken for UTC" {
  expect micros("2017-01-01 00:00:00{each(" ", " \t")}{each("+0200", "-03:30")}") is none
}

test "an offset after a space counts, unless an ASCII letter or digit follows it" {
  offset = each("+0200", "-05:00", "+0001", "-23:59")
  after = each("", "30", " 30")
  for code in 1..0x250 {
    c = Char.of(u32(code)) else panic("it's a character")
    if c == '\n' { continue }

    // A soft hyphen is dropped, so what's after it comes next.
    is_text = c is 'a'..='z' | 'A'..='Z' | '0'..='9' or (c == '\u{ad}' and after == "30")
    expected = if is_text { new_year } else { none }
    expect (c, micros("2017-01-01 00:00:00 {offset}{c}{after}")) == (c, expected)
  }
}

test "every offset but zero counts, and no other four digits do" {
  (sign, colon, after) = (each("+", "-"), each("", ":"), each("", ":", "–x"))
  for hours in 0..=25 {
    for minutes in 0..=61 {
      word = "{sign}{hours.zero_pad(2)}{colon}{minutes.zero_pad(2)}{after}"
      counts = hours < 24 and minutes < 60 and hours + minutes > 0
      expect (word, micros("2017-01-01 00:00:00 {word}") is none) == (word, counts)
      expect (word, micros("2017-01-01 00:00:00Z {word}")) == (word, new_year)
    }
  }
}

test "an offset counts even if it would make a time that can't be" {
  start = each("2016-12-31 23:59:60 +02", "0000-01-01 00:00:00 +02", "9999-12-31 23:00:00 -05")
  expect micros("{start}00{each("", ":")}") is none
}

test "a signed number may start an event where it leaves no doubt about the time" {
  start = each("00:00:00 +12 V", "00:00:00 -5000", "00:00:00 +0000", "00:00:00Z +0200")
  expect micros("2017-01-01 {start}") == new_year
}

test "a leap second is read as the second after it" {
  expect micros("2016-12-31T23:59:59Z") == new_year - 1_000_000
  expect micros(each("2016-12-31T23:59:60Z", "2016-12-31 23:59:60")) == new_year
  expect micros("2016-12-31T23:59:60.25Z") == new_year + 250_000
  expect micros("2017-01-01T01:59:60+02") == new_year
  expect micros("2015-06-30T23:59:60Z") == 1_435_708_800_000_000
}

test "a second 60 is damaged where no leap second can be" {
  stamp = each(
    "2016-12-30T23:59:60Z",
    "2016-12-31T23:58:60Z",
    "2016-12-31T23:59:60+02",
    "2016-12-31T23:59:61Z",
  )
  expect micros(stamp) is none
}

test "digits finer than a microsecond are dropped, and never rounded up" {
  expect micros("2017-01-01T00:00:00.000001Z") == new_year + 1
  expect micros("2017-01-01T00:00:00.0000009Z") == new_year
  expect micros("2017-01-01T00:00:00.123456789012345678901234") == new_year + 123_456
  expect micros("2016-12-31T23:59:59.999999999Z") == new_year - 1
  expect micros("1969-12-31T23:59:59.9999999Z") == -1
}

test "the years 0 to 9999 are read" {
  expect micros("0000-01-01T00:00:00Z") == -62_167_219_200_000_000
  expect micros("9999-12-31T23:59:59.999999Z") == 253_402_300_799_999_999
  expect micros(each("0000-01-01T00:00:00+01", "9999-12-31T23:59:60Z")) is none
}

test "a time by itself is read as it is at the start of a line" {
  date = each("2016-12-31", "2027-02-30", "9999-12-31")
  separator = each("T", "t", " ", "\u{a0}", "\t", "  ")
  clock = each("23:59:59", "23:59:60", "23:59:59.9999999", "23:59")
  offset = each("", "Z", "+02", "-0330", "+05:45", "+2")
  stamp = "{date}{separator}{clock}{offset}"
  expect parse_time(stamp)?.micros() == micros(stamp)
}

test "a time by itself has nothing before or after it" {
  stamp = each("2017-01-01T00:00:00Z", "2017-01-01 00:00:00")
  expect parse_time(stamp)?.micros() == new_year
  expect parse_time(stamp + each(" ", "\n", " +0000", " +0200", " UTC", "\u{1b}[0m")) is none
  expect parse_time(each(" ", "at ", "\u{feff}") + stamp) is none
}
