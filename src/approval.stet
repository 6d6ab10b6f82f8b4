// The check of a write against the band plan, and that it leaves no half of a position. Only an
// Approved can be stored, and only `approve` can make one.
import server/row_ids { Id }
import ./access { Repeaters }
import ./band_plan { Band, Frequency, Segment }
import ./repeater { Details, Repeater }

pub type Approved {
  pub readonly details: Details,
  pub readonly input_hz: Frequency,  // Even a split is listened for on a frequency that exists.
  pub readonly band: Text?,
}
  claim @input_hz == @details.output_hz + @details.offset_hz
  claim @details.split or is_standard(@details.output_hz, @details.offset_hz)
  claim names_band(@band, @details.output_hz)
  claim is_in_hertz(@details.output_hz, @input_hz)
  claim (@details.latitude is none) == (@details.longitude is none)

// The band plan's rule as SPEC.md words it, and the floor that even a split has.
pub spec fn fits_plan(entry: Repeater) -> Bool {
  entry.input_hz == entry.output_hz + entry.offset_hz
    and (entry.split or is_standard(entry.output_hz, entry.offset_hz))
    and names_band(entry.band, entry.output_hz)
    and is_in_hertz(entry.output_hz, entry.input_hz)
}

pub spec fn has_both_coordinates_or_neither(entry: Repeater) -> Bool {
  (entry.latitude is none) == (entry.longitude is none)
}

spec fn is_in_hertz(output_hz: Int, input_hz: Int) -> Bool {
  output_hz >= 28_000_000 and input_hz >= 28_000_000
}

spec fn is_standard(output_hz: Int, offset_hz: Int) -> Bool {
  any segment: Segment {
    segment.low_hz <= output_hz <= segment.high_hz and offset_hz == segment.offset_hz
  }
}

spec fn names_band(title: Text?, output_hz: Int) -> Bool {
  match title {
    some(name) => any band: Band {
      band.title == name and band.low_hz <= output_hz <= band.high_hz
    }
    none => every band: Band { output_hz < band.low_hz or band.high_hz < output_hz }
  }
}

pub type Refusal =
  | no_segment
  | nonstandard_offset(Segment)
  | impossible_input
  | too_low
  | incomplete_position

pub fn approve(take details: Details) -> Approved {
  claim succeeds
    == ((details.latitude is none) == (details.longitude is none)
      and if details.split {
        is_in_hertz(details.output_hz, details.output_hz + details.offset_hz)
          and details.output_hz + details.offset_hz <= band_plan.max_hz
      } else {
        is_standard(details.output_hz, details.offset_hz)
      })

  claim if succeeds { result.details == details }

  if not details.split {
    segment = band_plan.segment_of(details.output_hz) else fail Refusal.no_segment
    if details.offset_hz != segment.offset_hz { fail Refusal.nonstandard_offset(segment) }
  }

  input_hz = Frequency.of(details.output_hz + details.offset_hz) else fail Refusal.impossible_input
  if is_too_low(details) { fail Refusal.too_low }
  if (details.latitude is none) != (details.longitude is none) { fail Refusal.incomplete_position }

  band = band_plan.band_of(details.output_hz).map(found => copy found.title)
  Approved { details, input_hz, band }
}

pub fn is_too_low(details: Details) -> Bool {
  min(details.output_hz, details.output_hz + details.offset_hz) < band_plan.min_hz
}

// The row to store.
pub fn Approved.with_id(self, id: Id<Repeaters>) -> Repeater {
  claim fits_plan(result) and result.id == id and result.details() == @details
  claim has_both_coordinates_or_neither(result)

  Repeater {
    id,
    band: @band,
    output_hz: @details.output_hz,
    input_hz: @input_hz,
    offset_hz: @details.offset_hz,
    split: @details.split,
    tone: @details.tone,
    location: @details.location,
    county: @details.county,
    mode: @details.mode,
    status: @details.status,
    callsign: @details.callsign,
    latitude: @details.latitude?.rounded,
    longitude: @details.longitude?.rounded,
  }
}
