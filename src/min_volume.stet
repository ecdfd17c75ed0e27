// The least water that a pond has to hold to be listed.

pub type Liters = Int where 0 <= it <= 1_000_000_000_000

type CubicMeters = Decimal(3)

pub data MinVolume { liters: Liters }

pub MinVolume is Shown {
  fn text(self) -> Text { CubicMeters.units(@liters).text() }
}

pub MinVolume is FromText {
  misfit = "must be from 0 to 1000000000, in digits with at most three after a point"

  fn read(text: Str) -> MinVolume? {
    (whole, after_point) = text.cut('.')
    fraction = after_point else "0"
    if whole.is_empty() or not (1 <= fraction.size <= 3) { return none }
    liters = try "{whole}{fraction.pad_end(3, '0')}".parse_digits(10)
    MinVolume { liters: try Liters.of(liters) }
  }
}

test "a volume is read exactly" {
  cases: List<(Text, Liters)> = [
    ("0", 0),
    ("0.001", 1),
    ("0.04", 40),
    ("1.5", 1500),
    ("12", 12_000),
    ("{"0".repeat(40)}7.010", 7010),
    ("999999999.999", 999_999_999_999),
    ("1000000000.000", 1_000_000_000_000),
  ]
  for (text, liters) in cases { expect MinVolume.read(text) == MinVolume { liters } }
}

test "any other spelling, or too large a volume, is refused" {
  misspelled = ["", ".", "1.", ".5", "0.0005", "1.0000", "1.2.3", "1..", "1,5", "1_000", "١"]
  not_digits = ["-1", "-0", "+1", "1.+5", "1e3", "1.e3", "0x10", "inf", " 1", "1 ", "1\n", "1m3"]
  too_large = ["1000000000.001", "1000000001", "18446744073709551.617", "9".repeat(40)]
  for text in misspelled { expect MinVolume.read(text) is none }
  for text in not_digits { expect MinVolume.read(text) is none }
  for text in too_large { expect MinVolume.read(text) is none }
}

test "every volume reads back from its text" (volume: MinVolume) {
  expect MinVolume.read(volume.text()) == volume
}
