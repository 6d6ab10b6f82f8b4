expect read("45.5, -123") == Point { latitude: 45.5, longitude: -123 }
expect read("  +45.1234565  ,-122.9999996 ") == Point { latitude: 45.123457, longitude: -123 }
expect read("-90,180") == Point { latitude: -90, longitude: 180 }

expect read("CN85") == Point { latitude: 45.5, longitude: -123 }
expect read("fn31PR") == Point { latitude: 41.729167, longitude: -72.708333 }
expect read("AA00aa") == Point { latitude: -89.979167, longitude: -179.958333 }
expect read("RR99xx") == Point { latitude: 89.979167, longitude: 179.958333 }

test "anything else is no point" {
  for text in [
    "", ",", "45.5", "45.5,", ",-123", "45.5 -123", "45.5,-123,0", "4 5,0", "45.5,\t-123",
    "91,0", "90.0000001,0", "0,-180.0000001", "NaN,0", "0,inf", "0x10,0", "1_0,0", "45.5N,123W",
    "CN", "CN8", "CN85a", "CN85aa00", "SN85", "CS85", "@N85", "CN8A", "CNA5", "CN85ya", "CN85ay",
    "CN8500", " CN85", " CN85 ", "CN85é", "É85",
  ] {
    expect (text, read(text)) == (text, none)
  }
}

type Subsquares = Int where 0 <= it < 180 * 24

// It counts subsquares from the south pole and from the date line.
test "every locator means the center of its square" (row: Subsquares, column: Subsquares) {
  letters: Str = "abcdefghijklmnopqrstuvwx"
  square =
    "{Char(letters[column / 240])}{Char(letters[row / 240])}{column / 24 % 10}{row / 24 % 10}"
  for (locator, north, east) in [
    (copy square, F64(row / 24) + 0.5, F64(column / 24) + 0.5),
    (
      "{square}{Char(letters[column % 24])}{Char(letters[row % 24])}",
      (F64(row) + 0.5) / 24.0,
      (F64(column) + 0.5) / 24.0,
    ),
  ] {
    center = read(locator) else panic("that's a locator")
    expect (F64(center.latitude) - (north - 90.0)).abs() < 0.0000005
    expect (F64(center.longitude) - (2.0 * east - 180.0)).abs() < 0.0000005
  }
}
