// A short way to write a log, like "A B C", and an image's barcodes, like "A", "B+C" or "?" for
// none. team.tests says how to write a whole pass, with its files.
import ./names { EnvelopeNumber }

pub fn log_of(text: Str) -> List<EnvelopeNumber> { text.words().map(word => number(word)) }

pub fn barcodes_of(image: Str) -> List<EnvelopeNumber> {
  if image == "?" { [] } else { image.split('+').map(word => number(word)) }
}

fn number(word: Str) -> EnvelopeNumber {
  EnvelopeNumber.of(word) else panic("not an envelope number")
}
