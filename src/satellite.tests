import random { Rng }
import ./samples { sample_case }
import ./standing { assess }

// No two of these are the same band. They differ in a letter, in spaces inside, in other blanks, or
// in the case of what isn't one of the letters A to Z.
const bands: List<Text> = [
  "",
  "ku",
  "ka",
  "k u",
  "k  u",
  "ku\t",
  "\nku",
  "ku\u{a0}",
  "\u{212a}u",
  "é",
  "É",
  "k[",
  "k\{",
]

// The band, perhaps with some capitals, and perhaps with spaces at either end.
fn spelling(edit rng: Rng, band: Str) -> Text {
  letters =
    band.bytes.map(byte => if byte is 'a'..='z' and rng.below(6) == 0 { byte - 32 } else { byte })
  before = " ".repeat(max(rng.below(12) - 9, 0))
  after = " ".repeat(max(rng.below(12) - 9, 0))
  before + letters.utf8_lossy() + after
}

test "a case is refused just when it spells a band in two ways, and both are given" (seed: u64) {
  var rng = random.new(seed)
  for _ in 0..50 { try_random_bands(edit rng) }
}

fn try_random_bands(edit rng: Rng) {
  var case = sample_case([])
  case.satellite.spares.clear()
  meant = case.satellite.transponders.map(_ => rng.below(bands.size))
  written = meant.map(band => spelling(edit rng, bands[band]))
  for at, band in written { case.satellite.transponders[at].band = band }

  var slips = List<Text>()
  for second in 0..written.size {
    for first in 0..second {
      if meant[first] == meant[second] and written[first] != written[second] {
        slips.push("\"{written[first]}\" and \"{written[second]}\"")
      }
    }
  }

  if slips.is_empty() {
    expect assess(case).loss.lost == 0
  } else {
    expect assess(case) fails flaw and slips.any(slip => flaw.message().contains(slip))
  }
}
