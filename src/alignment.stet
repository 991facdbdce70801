// Finds the places on which all the best alignments of a pass's images with its log agree.
//
// An alignment pairs images with log entries, one to one and keeping both in order. An image with a
// readable barcode can only be paired with that envelope, and one without can be paired with any.
// The best alignments match the most barcodes and, among those, pair the most images.
import ./names { EnvelopeNumber }

// The most entries in one log, and the most images in one pass.
pub const max_pass_size = 2_000

// The barcodes that could be read on one image.
pub type Barcodes = List<EnvelopeNumber>

// One matched barcode outweighs all the unlabeled images that a pass can have.
const barcode_worth = max_pass_size + 1

fn can_pair(barcodes: Barcodes, envelope: EnvelopeNumber) -> Bool {
  barcodes.is_empty() or barcodes.has(envelope)
}

fn worth(barcodes: Barcodes) -> Int {
  if barcodes.is_empty() { 1 } else { barcode_worth }
}

// For each image, returns the index of the log entry that every best alignment pairs it with, or
// none if they disagree or leave it out. It takes time and memory for each image times each entry.
pub fn certain_places(log: [EnvelopeNumber], images: [Barcodes]) -> List<Int?> {
  require log.size <= max_pass_size and images.size <= max_pass_size

  after = suffix_scores(log, images)
  best = after[0][0]
  var places = List<Int?>(), before = List.filled(log.size + 1, 0)
  for i, barcodes in images {
    places.push(only_place(log, barcodes, before, after[i + 1], best))
    before = next_prefix_scores(log, barcodes, before)
  }

  places
}

// Returns the one entry that an image can be paired with in an alignment that scores `best`, unless
// another such alignment leaves it out. `before[j]` is the best score of the earlier images against
// `log[..j]`, and `after[j]` is that of the later ones against `log[j..]`.
fn only_place(
  log: [EnvelopeNumber],
  barcodes: Barcodes,
  before: [Int],
  after: [Int],
  best: Int,
) -> Int? {
  for j in 0..log.size + 1 {
    if before[j] + after[j] >= best { return none }
  }

  var place: Int? = none
  for j, envelope in log {
    if before[j] + worth(barcodes) + after[j + 1] >= best and can_pair(barcodes, envelope) {
      if place is not none { return none }
      place = j
    }
  }

  place
}

// Given the best scores of some images against each `log[..j]`, returns them with one more image.
fn next_prefix_scores(log: [EnvelopeNumber], barcodes: Barcodes, without: [Int]) -> List<Int> {
  var row = List.filled(log.size + 1, 0)
  for j, envelope in log {
    unpaired = max(row[j], without[j + 1])
    paired = if can_pair(barcodes, envelope) { without[j] + worth(barcodes) } else { 0 }
    row[j + 1] = max(unpaired, paired)
  }

  row
}

// `result[i][j]` is the best score of `images[i..]` against `log[j..]`.
fn suffix_scores(log: [EnvelopeNumber], images: [Barcodes]) -> List<List<Int>> {
  var rows = List.filled(images.size + 1, List.filled(log.size + 1, 0))
  for i in reverse 0..images.size { rows[i] = next_suffix_scores(log, images[i], rows[i + 1]) }
  rows
}

// Given the best scores of some images against each `log[j..]`, returns them with one more in
// front.
fn next_suffix_scores(log: [EnvelopeNumber], barcodes: Barcodes, without: [Int]) -> List<Int> {
  var row = List.filled(log.size + 1, 0)
  for j in reverse 0..log.size {
    unpaired = max(row[j + 1], without[j])
    paired = if can_pair(barcodes, log[j]) { without[j + 1] + worth(barcodes) } else { 0 }
    row[j] = max(unpaired, paired)
  }

  row
}
