// A short way to write a pass in a test. A log is like "A B C". Images are like "A ? B+C", where ?
// has no readable barcode and B+C has two.
import ./names { EnvelopeNumber }

pub fn log_of(text: Str) -> List<EnvelopeNumber> { text.words().map(word => number(word)) }

pub fn barcodes_of(image: Str) -> List<EnvelopeNumber> {
  if image == "?" { [] } else { image.split('+').map(word => number(word)) }
}

fn number(word: Str) -> EnvelopeNumber {
  EnvelopeNumber.of(word) else panic("not an envelope number")
}
