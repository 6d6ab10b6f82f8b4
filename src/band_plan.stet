// The amateur bands, and the segments of them that hold repeater outputs. Every range includes both
// of its ends.
import json { Json }

// The lowest band begins here. A lower number was most likely meant in kilohertz or megahertz.
pub const min_hz = 28_000_000

// Radio ends at 3 THz.
pub const max_hz = 3_000_000_000_000

// This goes below `min_hz`, so that entries from before that limit can be read.
pub type Frequency = Int where 1 <= it <= max_hz
pub type Offset = Int where -max_hz <= it <= max_hz

pub table Band | title: Literal | low_hz: Frequency | high_hz: Frequency {
  m10          | "10m"          | 28_000_000        | 29_700_000
  m6           | "6m"           | 50_000_000        | 54_000_000
  m2           | "2m"           | 144_000_000       | 148_000_000
  cm125        | "1.25m"        | 222_000_000       | 225_000_000
  cm70         | "70cm"         | 420_000_000       | 450_000_000
  cm33         | "33cm"         | 902_000_000       | 928_000_000
  cm23         | "23cm"         | 1_240_000_000     | 1_300_000_000
}

pub table Segment | band: Band | low_hz: Frequency | high_hz: Frequency | offset_hz: Offset {
  mhz29           | :m10       | 29_610_000        | 29_700_000         | -100_000
  mhz51           | :m6        | 51_620_000        | 51_980_000         | -500_000
  mhz52           | :m6        | 52_500_000        | 52_980_000         | -500_000
  mhz53           | :m6        | 53_500_000        | 53_980_000         | -500_000
  mhz145          | :m2        | 145_100_000       | 145_500_000        | -600_000
  mhz146          | :m2        | 146_610_000       | 146_999_999        | -600_000
  mhz147          | :m2        | 147_000_000       | 147_390_000        | 600_000
  mhz224          | :cm125     | 223_850_000       | 224_980_000        | -1_600_000
  mhz440          | :cm70      | 440_000_000       | 444_999_999        | 5_000_000
  mhz445          | :cm70      | 445_000_000       | 450_000_000        | -5_000_000
  mhz927          | :cm33      | 927_000_000       | 928_000_000        | -25_000_000
  mhz1282         | :cm23      | 1_282_000_000     | 1_288_000_000      | -12_000_000
}

// No two segments overlap, so a frequency never has two standard offsets.
claim every a: Segment, b: Segment { a == b or a.high_hz < b.low_hz or b.high_hz < a.low_hz }

// A standard offset never has anyone transmit outside the repeater's band.
claim every segment: Segment {
  segment.band.low_hz <= min(segment.low_hz, segment.low_hz + segment.offset_hz)
    and max(segment.high_hz, segment.high_hz + segment.offset_hz) <= segment.band.high_hz
}

pub fn band_of(hz: Frequency) -> Band? {
  claim every band: Band { (result == band) == (band.low_hz <= hz <= band.high_hz) }

  Band.all.first_where(band => band.low_hz <= hz <= band.high_hz)
}

pub fn segment_of(output_hz: Frequency) -> Segment? {
  claim every segment: Segment {
    (result == segment) == (segment.low_hz <= output_hz <= segment.high_hz)
  }

  Segment.all.first_where(segment => segment.low_hz <= output_hz <= segment.high_hz)
}

pub data Published is Json { band: Text, low_hz: Int, high_hz: Int, offset_hz: Int }

// The plan as members see it.
pub fn published() -> List<Published> {
  Segment.all.map(segment => Published {
    band: segment.band.title,
    low_hz: segment.low_hz,
    high_hz: segment.high_hz,
    offset_hz: segment.offset_hz,
  })
}
