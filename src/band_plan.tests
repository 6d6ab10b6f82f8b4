test "well-known pairs have their standard offsets" {
  (output_hz, input_hz, band) = each(
    (29_620_000, 29_520_000, "10m"),
    (51_840_000, 51_340_000, "6m"),
    (52_800_000, 52_300_000, "6m"),
    (53_900_000, 53_400_000, "6m"),
    (145_230_000, 144_630_000, "2m"),
    (146_940_000, 146_340_000, "2m"),
    (147_000_000, 147_600_000, "2m"),
    (224_500_000, 222_900_000, "1.25m"),
    (444_975_000, 449_975_000, "70cm"),
    (445_000_000, 440_000_000, "70cm"),
    (927_012_500, 902_012_500, "33cm"),
    (1_285_000_000, 1_273_000_000, "23cm"),
  )
  expect segment_of(output_hz)?.offset_hz == input_hz - output_hz
  expect band_of(output_hz)?.title == band
}

// The simplex calling frequency is in a band, and in no segment.
expect segment_of(146_520_000) is none and band_of(146_520_000) == :m2
expect segment_of(147_390_001) is none
expect band_of(162_550_000) is none
