import ./band_plan { Offset }

fn pair(output_hz: Frequency, offset_hz: Offset, split: Bool = false) -> Details {
  Details { output_hz, offset_hz, split, location: "Mount Tom", county: "North", mode: :fm }
}

expect approve(pair(146_940_000, -600_000)).input_hz == 146_340_000
expect approve(pair(146_940_000, 600_000)) fails :nonstandard_offset(:mhz146)
expect approve(pair(146_940_000, 0)) fails :nonstandard_offset(:mhz146)
expect approve(pair(146_520_000, -600_000)) fails :no_segment

// The sign changes at 147 MHz.
expect approve(pair(146_999_999, 600_000)) fails :nonstandard_offset(:mhz146)
expect approve(pair(147_000_000, -600_000)) fails :nonstandard_offset(:mhz147)

// A split may have any offset, and lie outside every segment or band.
expect approve(pair(146_940_000, 1_000_000, split: true)).input_hz == 147_940_000
expect approve(pair(146_415_000, 1_000_000, split: true)).band == "2m"
expect approve(pair(70_400_000, 500_000, split: true)).band is none
expect approve(pair(146_940_000, -146_940_000, split: true)) fails :impossible_input
expect approve(pair(band_plan.max_hz, 1, split: true)) fails :impossible_input
