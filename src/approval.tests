import ./band_plan { Offset }

fn pair(output_hz: Frequency, offset_hz: Offset, split: Bool = false) -> Details {
  Details { output_hz, offset_hz, split, location: "Mount Tom", county: "North", mode: :fm }
}

fn is_refused_for(details: Details, fault: Fault) -> Bool {
  _ = approve(details) catch e { return e.status == 422 and first_fault(details) == fault }
  false
}

expect approve(pair(146_940_000, -600_000)).input_hz == 146_340_000
expect is_refused_for(pair(146_940_000, 600_000), :nonstandard_offset(:mhz146))
expect is_refused_for(pair(146_940_000, 0), :nonstandard_offset(:mhz146))
expect is_refused_for(pair(146_520_000, -600_000), :no_segment)

// The sign changes at 147 MHz.
expect is_refused_for(pair(146_999_999, 600_000), :nonstandard_offset(:mhz146))
expect is_refused_for(pair(147_000_000, -600_000), :nonstandard_offset(:mhz147))

// A split may have any offset, and lie outside every segment or band.
expect approve(pair(146_940_000, 1_000_000, split: true)).input_hz == 147_940_000
expect approve(pair(146_415_000, 1_000_000, split: true)).band == "2m"
expect approve(pair(70_400_000, 500_000, split: true)).band is none
expect is_refused_for(pair(146_940_000, -146_940_000, split: true), :impossible_input)
expect is_refused_for(pair(band_plan.max_hz, 1, split: true), :impossible_input)
