test "well-known pairs have their standard offsets" {
  (output_hz, input_hz, band) = each(
    (29_620_000, 29_520_000, "10m"),
    (51_840_000, 51_340_000, "6m"),
    (52_800_000, 52_300_000, "6m"),
    (53_900_000, 53_400_000, "6m"),
    (145_230_000, 144_630_000, "2m"),
    (146_940_000, 146_340_000, "2m"),
    (147_000_000, 147_600_000, "2m"),
    (224_500_000, 222_900_000, "1.25m"),
    (444_975_000, 449_975_000, "70cm"),
    (445_000_000, 440_000_000, "70cm"),
    (927_012_500, 902_012_500, "33cm"),
    (1_285_000_000, 1_273_000_000, "23cm"),
  )
  expect segment_of(output_hz)?.offset_hz == input_hz - output_hz
  expect band_of(output_hz)?.title == band
}

// The simplex calling frequency is in a band, and in no segment.
expect segment_of(146_520_000) is none and band_of(146_520_000) == :m2
expect segment_of(147_390_001) is none
expect band_of(162_550_000) is none

// These two lists are the plan written out a second time, so a number has to be changed in both
// places. Each test tries both ends of every range, and the hertz just outside them.

// The first and the last frequency of each band.
const bands: List<(Int, Int, Text)> = [
  (28_000_000, 29_700_000, "10m"),
  (50_000_000, 54_000_000, "6m"),
  (144_000_000, 148_000_000, "2m"),
  (222_000_000, 225_000_000, "1.25m"),
  (420_000_000, 450_000_000, "70cm"),
  (902_000_000, 928_000_000, "33cm"),
  (1_240_000_000, 1_300_000_000, "23cm"),
]

// The first and the last output of each segment, and then the input that goes with the first.
const segments: List<(Int, Int, Int)> = [
  (29_610_000, 29_700_000, 29_510_000),
  (51_620_000, 51_980_000, 51_120_000),
  (52_500_000, 52_980_000, 52_000_000),
  (53_500_000, 53_980_000, 53_000_000),
  (145_100_000, 145_500_000, 144_500_000),
  (146_610_000, 146_999_999, 146_010_000),
  (147_000_000, 147_390_000, 147_600_000),
  (223_850_000, 224_980_000, 222_250_000),
  (440_000_000, 444_999_999, 445_000_000),
  (445_000_000, 450_000_000, 440_000_000),
  (927_000_000, 928_000_000, 902_000_000),
  (1_282_000_000, 1_288_000_000, 1_270_000_000),
]

expect bands.size == Band.all.size and segments.size == Segment.all.size

test "each band begins and ends where it should" {
  for (first, last, title) in bands {
    expect band_of(first)?.title == title and band_of(last)?.title == title
    expect band_of(first - 1) is none and band_of(last + 1) is none
  }
}

test "each segment begins and ends where it should, and has its standard offset" {
  for (first, last, first_input) in segments {
    segment = segment_of(first) else panic("no segment holds {first}")
    expect segment.offset_hz == first_input - first and segment_of(last) == segment
    expect segment_of(first - 1) != segment and segment_of(last + 1) != segment
  }
}

test "members are shown the plan that's enforced" {
  expect published().map(shown => (shown.low_hz, shown.high_hz, shown.low_hz + shown.offset_hz))
    == segments
  expect published().all(shown => band_of(shown.low_hz)?.title == shown.band)
}
