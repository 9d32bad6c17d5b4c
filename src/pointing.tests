fn parsed(text: Str) -> Record? { parse_record(1, Moment.epoch(), text) }

test "a record holds the commanded state and then the actual one" {
  record = parsed("POINT cmd 180 45.5 -0.25 1e-3\tact  181 +46 0 .5") else panic("it's a record")
  expect record.commanded
    == State { azimuth: 180, elevation: 45.5, azimuth_rate: -0.25, elevation_rate: 0.001 }
  expect record.actual
    == State { azimuth: 181, elevation: 46, azimuth_rate: 0, elevation_rate: 0.5 }
}

test "the error is actual minus commanded" {
  expect parsed("POINT cmd 180 45 0.5 0.25 act 181 43 0.75 -0.25")?.error()
    == State { azimuth: 1, elevation: -2, azimuth_rate: 0.25, elevation_rate: -0.5 }
}

test "an azimuth error doesn't wrap at north" {
  expect parsed("POINT cmd 359.5 0 0 0 act 0.5 0 0 0")?.error().azimuth == -359.0
}

test "a damaged record is recognized, but not read" {
  text = each(
    "POINT",
    "ACU: stow pi2027-01-06T23:00:00Z POINT cmd 1 2 3 4 act 1 2 3 4",
    "ACU: stow pi2027-01-06T23:00:00Z POINT  cmd 1 2 3 4 act 1 2 3 4",
    "ACU: stow pi2027-01-06T23:00:00Z\tPOINT\tcmd\t1\t2\t3\t4\tact\t1\t2\t3\t4",
    "1 2 3 4 act 1 2 3 4",
    "act 0 1e3 -2 +3 .4\tact  1 2 3 4 5 stow",
    "POINT cmd 1 2 3 4 act 1 2 3",
    "POINT cmd 1 2 3 4 act 1 2 3 4 5",
    "POINT act 1 2 3 4 cmd 1 2 3 4",
    "POINT cmd 1 2 3 4 act 1 nan 3 4",
    "POINT cmd 1 2 inf 4 act 1 2 3 4",
    "POINT cmd 1e308 2 3 4 act -1e308 2 3 4",
  )
  expect is_record(text)
  expect parsed(text) is none
}

test "other text isn't a record" {
  expect not is_record(each("", "POINTING lost", "point source", "set POINT"))
}

test "the word act marks a record only with four numbers on each side" {
  text = each(
    "2 3 4 act 1 2 3 4",
    "axes 1 2 3 act 4 5 6 7",
    "1 2 3 4 act 1 2 3",
    "1 2 3 4 act 1 2 3 4V",
    "1 2 3 4 and act 1 2 3 4",
    "1 2 3 4 react 1 2 3 4",
    "1 2 3 4 ACT 1 2 3 4",
    "1,2,3,4 act 1,2,3,4",
  )
  expect not is_record(text)
}

test "POINT cmd marks a record after any character but an ASCII letter" {
  letters = "ABCDEFGHIJKLMNOPQRSTUVWXYZabcdefghijklmnopqrstuvwxyz"
  start = each("", "ACU: ", "SET")
  for code in 0..0x300 {
    before = Char.of(u32(code)) else continue
    text = "{start}{before}POINT cmd 3"
    expect (text, is_record(text)) == (text, not letters.contains("{before}"))
  }
}

test "a SETPOINT cmd doesn't hide another sign of a record" {
  expect is_record(each("SETPOINT cmd 3 POINT cmd", "SETPOINT cmd 1 2 3 4 act 1 2 3 4"))
}

// Returns a record for each error, which it has in both azimuth and elevation.
fn off_by(errors: List<F64>) -> List<Record> {
  errors.map(error => parsed("POINT cmd 0 0 0 0 act {error} {error} 0 0") else panic("it's finite"))
}

test "an azimuth error's size is measured the short way round, and an elevation error's isn't" {
  around = each(359.9, -359.9, 360.1, 720.1, -1079.9, 360.0.ldexp(900))
  records = off_by(each([around, -0.2], [-0.2, around]))
  expect worst_azimuth_error(records) == -0.2
  expect worst_elevation_error(records) == around
}

test "the worst error keeps its sign and its turns" {
  expect worst_azimuth_error(off_by([0.25, -359.5, 0.125])) == -359.5
  expect worst_azimuth_error(off_by([179, -180, 181])) == -180.0
}

test "the first of two errors of the same size is the worst" {
  error = each(0.1, -0.1, 0.3, -0.3, 1e-20, 359.9)
  expect worst_azimuth_error(off_by([error, -error])) == error
  expect worst_elevation_error(off_by([error, -error])) == error
  expect worst_azimuth_error(off_by([359.75, 0.25, -0.25])) == 359.75
}

test "errors are compared before they're rounded" {
  expect worst_azimuth_error(off_by([0.25, -0.25000001])) == -0.25000001
  expect worst_elevation_error(off_by([0.25, -0.25000001])) == -0.25000001
}
