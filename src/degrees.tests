expect read_latitude("45.1234565") == 45.123457
expect read_latitude("-45.1234565") == -45.123457
expect read_latitude("45.12345649999999999999999999") == 45.123456
expect read_latitude("0.0000005") == 0.000001
expect read_longitude("-122.9999996") == -123

test "the range is checked before rounding" {
  sign = each("", "-")
  for excess in ["0000001", "0".repeat(60_000) + "1"] {
    expect read_latitude("{sign}90.{excess}") is none
    expect read_longitude("{sign}180.{excess}") is none
  }

  expect read_latitude("{sign}90.00000000000")?.abs() == 90
  expect read_longitude("{sign}179.99999999999")?.abs() == 180
}

test "an exponent of any size is read" {
  for zero in ["-0", "-0.0000004", "0e99999999999999999999", "9e-99999999999999999999"] {
    expect read_latitude(zero)?.text() == "0.000000"
  }

  expect read_latitude("9E+1") == 90 and read_latitude("455e-1") == 45.5
  expect ["1e2", "1e400", "-1e99999999999999999999"].all(text => read_latitude(text) is none)
}

type Billionths = Int where -200_000_000_000 <= it <= 200_000_000_000
type Shift = Int where 0 <= it <= 9

test "a number is read as whole-number arithmetic says, however it's written" (
  billionths: Billionths,
  shift: Shift,
) {
  rounded = Degrees.from_ratio(billionths, 1_000_000_000, :half_up)
  for text in [decimal.text(billionths, 9), "{decimal.text(billionths, 9 - shift)}e-{shift}"] {
    expect read(text, 90) == if billionths.abs() <= 90_000_000_000 { rounded } else { none }
    expect read(text, 180) == if billionths.abs() <= 180_000_000_000 { rounded } else { none }
  }
}
