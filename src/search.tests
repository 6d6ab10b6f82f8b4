fn is_refused_for(text: Str, name: Str) -> Bool {
  _ = parse(text, origin: none) catch e { return e.status == 400 and error.field_of(e) == name }
  false
}

test "an unknown field is refused wherever it stands" {
  text = each(
    `power = 50`,
    `50 < power`,
    `output_hz = power`,
    `not power`,
    `power in (1, 2)`,
    `power != null`,
    `false and power = 50`,
    `true or (mode = "fm" and not power = 50)`,
    `power.any()`,
  )
  expect is_refused_for(text, "power")
}

expect is_refused_for(`Band = "2m"`, "Band")
expect is_refused_for(`county.name = "North"`, "county.name")
expect parse(`^band = "2m"`, origin: none) fails error.Error { status: 400, .. }
expect parse(`band =`, origin: none) fails error.Error { status: 400, .. }

test "every field can be named" { _ = parse("{each(Field.all).name} != null", origin: none) }
