// The check of a write against the band plan. Only an Approved can be stored, and only `approve`
// can make one.
import ./band_plan { Frequency, Segment }
import ./repeater { Details }

pub type Approved {
  pub readonly details: Details,
  pub readonly input_hz: Int,
  pub readonly band: Text?,
}
  claim @input_hz == @details.output_hz + @details.offset_hz
  claim @details.split or has_standard_offset(@details)
  // Even a split is listened for on a frequency that exists.
  claim 1 <= @input_hz <= band_plan.max_hz

// The band plan's rule as SPEC.md words it.
spec fn has_standard_offset(details: Details) -> Bool {
  any segment: Segment {
    segment.low_hz <= details.output_hz <= segment.high_hz
      and details.offset_hz == segment.offset_hz
  }
}

pub type Refusal = no_segment | nonstandard_offset(Segment) | impossible_input

pub fn approve(take details: Details) -> Approved {
  claim succeeds
    == if details.split {
      1 <= details.output_hz + details.offset_hz <= band_plan.max_hz
    } else {
      has_standard_offset(details)
    }

  claim if succeeds { result.details == details }

  if not details.split {
    segment = band_plan.segment_of(details.output_hz) else fail Refusal.no_segment
    if details.offset_hz != segment.offset_hz { fail Refusal.nonstandard_offset(segment) }
  }

  input_hz = Frequency.of(details.output_hz + details.offset_hz) else fail Refusal.impossible_input
  band = band_plan.band_of(details.output_hz).map(found => copy found.title)
  Approved { details, input_hz, band }
}
