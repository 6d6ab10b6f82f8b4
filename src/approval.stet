// The check of a write against the band plan, and that it leaves no half of a position. Only an
// Approved can be stored, and only `approve` can make one.
import error
import server/row_ids { Id }
import ./access { Repeaters }
import ./band_plan { Band, Frequency, Segment }
import ./repeater { Details, Repeater }

pub type Approved {
  pub readonly details: Details,
  pub readonly input_hz: Frequency,  // Even a split is listened for on a frequency that exists.
  pub readonly band: Text?,
}
  claim @input_hz == @details.output_hz + @details.offset_hz
  claim @details.split or is_standard(@details.output_hz, @details.offset_hz)
  claim names_band(@band, @details.output_hz)
  claim are_at_least_28_mhz(@details.output_hz, @input_hz)
  claim (@details.latitude is none) == (@details.longitude is none)

// The band plan's rule as SPEC.md words it, and the floor that even a split has.
pub spec fn fits_plan(entry: Repeater) -> Bool {
  entry.input_hz == entry.output_hz + entry.offset_hz
    and (entry.split or is_standard(entry.output_hz, entry.offset_hz))
    and names_band(entry.band, entry.output_hz)
    and are_at_least_28_mhz(entry.output_hz, entry.input_hz)
}

pub spec fn has_both_coordinates_or_neither(entry: Repeater) -> Bool {
  (entry.latitude is none) == (entry.longitude is none)
}

spec fn are_at_least_28_mhz(output_hz: Int, input_hz: Int) -> Bool {
  output_hz >= 28_000_000 and input_hz >= 28_000_000
}

spec fn is_standard(output_hz: Int, offset_hz: Int) -> Bool {
  any segment: Segment {
    segment.low_hz <= output_hz <= segment.high_hz and offset_hz == segment.offset_hz
  }
}

spec fn names_band(title: Text?, output_hz: Int) -> Bool {
  match title {
    some(name) => any band: Band {
      band.title == name and band.low_hz <= output_hz <= band.high_hz
    }
    none => every band: Band { output_hz < band.low_hz or band.high_hz < output_hz }
  }
}

// Fails with a 422 that says what to correct.
pub fn approve(take details: Details) -> Approved {
  claim succeeds
    == ((details.latitude is none) == (details.longitude is none)
      and if details.split {
        are_at_least_28_mhz(details.output_hz, details.output_hz + details.offset_hz)
          and details.output_hz + details.offset_hz <= band_plan.max_hz
      } else {
        is_standard(details.output_hz, details.offset_hz)
      })

  claim if succeeds { result.details == details }

  if refusal_of(details) is some(refusal) { fail refusal.as_error() }

  band = band_plan.band_of(details.output_hz).map(found => copy found.title)
  Approved { input_hz: details.output_hz + details.offset_hz, details, band }
}

// The row to store.
pub fn Approved.with_id(self, id: Id<Repeaters>) -> Repeater {
  claim fits_plan(result) and result.id == id and result.details() == @details
  claim has_both_coordinates_or_neither(result)

  Repeater {
    id,
    band: @band,
    output_hz: @details.output_hz,
    input_hz: @input_hz,
    offset_hz: @details.offset_hz,
    split: @details.split,
    tone: @details.tone,
    location: @details.location,
    county: @details.county,
    mode: @details.mode,
    status: @details.status,
    callsign: @details.callsign,
    latitude: @details.latitude?.rounded,
    longitude: @details.longitude?.rounded,
  }
}

// ## Refusals

type Fault =
  | no_segment
  | nonstandard_offset(Segment)
  | impossible_input
  | frequency_too_low
  | incomplete_position

// An entry may have several faults. The first gives the reply its code, and the most urgent its
// sentence.
data Refusal { first: Fault, most_urgent: Fault }

fn refusal_of(details: Details) -> Refusal? {
  first = try first_fault(details)

  // Whatever else is wrong with a frequency that low, its unit is the thing to correct.
  Refusal {
    first,
    most_urgent: if has_low_frequency(details) { :frequency_too_low } else { first },
  }
}

fn first_fault(details: Details) -> Fault? {
  if not details.split {
    segment = band_plan.segment_of(details.output_hz) else return :no_segment
    if details.offset_hz != segment.offset_hz { return :nonstandard_offset(segment) }
  }

  if Frequency.of(details.output_hz + details.offset_hz) is none { return :impossible_input }
  if has_low_frequency(details) { return :frequency_too_low }
  if (details.latitude is none) != (details.longitude is none) { return :incomplete_position }
  none
}

fn has_low_frequency(details: Details) -> Bool {
  min(details.output_hz, details.output_hz + details.offset_hz) < band_plan.min_hz
}

fn Refusal.as_error(self) -> error.Error {
  error.new(422, advice_for(@most_urgent), code: "{code_of(@first)}")
}

table code_of(fault: Fault) -> Literal {
  :no_segment            => "no_segment"
  :nonstandard_offset(_) => "nonstandard_offset"
  :impossible_input      => "impossible_input"
  :frequency_too_low     => "frequency_too_low"
  :incomplete_position   => "incomplete_position"
}

fn advice_for(fault: Fault) -> error.Sentence {
  match fault {
    :frequency_too_low =>
      "The output or the input is below {band_plan.min_hz}, and frequencies are in hertz."
    :no_segment =>
      "No segment of the band plan holds that output. Correct it, or mark the entry split."
    :nonstandard_offset(segment) =>
      "The standard offset there is {segment.offset_hz} Hz. Use it, or mark the entry split."
    :impossible_input => "The output plus the offset isn't a radio frequency."
    :incomplete_position => "An entry needs both a latitude and a longitude, or neither."
  }
}
