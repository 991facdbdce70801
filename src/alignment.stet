// Finds the places on which all the best alignments of a pass's images with its log agree.
//
// An alignment pairs images with log entries, one to one and keeping both in order. An image with a
// readable barcode can only be paired with that envelope, and one without can be paired with any.
// The best alignments match the most barcodes and, among those, pair the most images.
part proofs/alignment

import ./names { EnvelopeNumber }

// The most entries in one log, and the most images in one pass.
pub const max_pass_size = 2_000

// The barcodes that could be read on one image.
pub type Barcodes = List<EnvelopeNumber>

// `places[i]` is the index of the log entry that image i is paired with, if any.
pub spec fn is_alignment(log: [EnvelopeNumber], images: [Barcodes], places: [Int?]) -> Bool {
  places.size == images.size
    and (every i in 0..places.size {
      if places[i] is some(j) {
        0 <= j < log.size and (images[i].size == 0 or images[i].has(log[j]))
      }
    })
    and (every i in 0..places.size {
      every later in i + 1..places.size {
        if places[i] is some(j) and places[later] is some(k) { j < k }
      }
    })
}

// How many of the images from `first` on are paired, of those that have a barcode or of the others.
pub spec fn paired(images: [Barcodes], places: [Int?], first: Int, has_barcode: Bool) -> Int {
  decreases images.size - first

  if first < 0 or first >= images.size or first >= places.size { return 0 }
  counts = places[first] is not none and (images[first].size > 0) == has_barcode
  paired(images, places, first + 1, has_barcode) + if counts { 1 } else { 0 }
}

pub spec fn is_better(images: [Barcodes], a: [Int?], b: [Int?]) -> Bool {
  paired(images, a, 0, true) > paired(images, b, 0, true)
    or (paired(images, a, 0, true) == paired(images, b, 0, true)
      and paired(images, a, 0, false) > paired(images, b, 0, false))
}

pub spec fn is_best(log: [EnvelopeNumber], images: [Barcodes], places: [Int?]) -> Bool {
  is_alignment(log, images, places) and every other: List<Int?> {
    if is_alignment(log, images, other) { not is_better(images, other, places) }
  }
}

// Every best alignment pairs image i with log entry j.
pub spec fn is_certain(log: [EnvelopeNumber], images: [Barcodes], i: Int, j: Int) -> Bool {
  every places: List<Int?> {
    if is_best(log, images, places) { 0 <= i < places.size and places[i] == some(j) }
  }
}

// One matched barcode outweighs all the unlabeled images that a pass can have.
const barcode_worth = max_pass_size + 1

fn can_pair(barcodes: Barcodes, envelope: EnvelopeNumber) -> Bool {
  barcodes.is_empty() or barcodes.has(envelope)
}

fn worth(barcodes: Barcodes) -> Int {
  if barcodes.is_empty() { 1 } else { barcode_worth }
}

// For each image, returns the index of the log entry that every best alignment pairs it with, or
// none if they disagree or leave it out. It takes time and memory for each image times each entry.
pub fn certain_places(log: [EnvelopeNumber], images: [Barcodes]) -> List<Int?> {
  require log.size <= max_pass_size and images.size <= max_pass_size
  claim result.size == images.size
  claim every i in 0..result.size {
    if result[i] is some(j) {
      0 <= j < log.size
        and (images[i].size == 0 or images[i].has(log[j]))
        and is_certain(log, images, i, j)
    }
  }

  after = suffix_scores(log, images)
  best = after[0][0]
  var places = List<Int?>(), before = List.filled(log.size + 1, 0)
  for i, barcodes in images {
    invariant every j in 0..log.size + 1 { before[j] == best_before(log, images, i, j) }

    place = only_place(log, barcodes, before, after[i + 1], best)
    prove if place is some(j) { is_certain(log, images, i, j) } by {
      if place is some(j) { no_rival_is_certain(log, images, i, j) }
    }

    places.push(place)
    before = next_prefix_scores(log, images, i, before)
  }

  places
}

// Returns the one entry that an image can be paired with in an alignment that scores `best`, unless
// another such alignment leaves it out. `before[j]` is the best score of the earlier images against
// `log[..j]`, and `after[j]` is that of the later ones against `log[j..]`.
fn only_place(
  log: [EnvelopeNumber],
  barcodes: Barcodes,
  before: [Int],
  after: [Int],
  best: Int,
) -> Int? {
  require before.size == log.size + 1 and after.size == log.size + 1
  claim if result is some(place) {
    0 <= place < log.size
      and fits(barcodes, log[place])
      and (every j in 0..log.size + 1 { before[j] + after[j] < best })
      and (every j in 0..log.size {
        if j != place and fits(barcodes, log[j]) {
          before[j] + value(barcodes) + after[j + 1] < best
        }
      })
  }

  for j in 0..log.size + 1 {
    if before[j] + after[j] >= best { return none }
  }

  var place: Int? = none
  for j, envelope in log {
    invariant every k in 0..j {
      if place != some(k) and fits(barcodes, log[k]) {
        before[k] + value(barcodes) + after[k + 1] < best
      }
    }

    if before[j] + worth(barcodes) + after[j + 1] >= best and can_pair(barcodes, envelope) {
      if place is not none { return none }
      place = j
    }
  }

  place
}

// Given the best scores of `images[..i]` against each `log[..j]`, returns those of
// `images[..i + 1]`.
fn next_prefix_scores(
  log: [EnvelopeNumber],
  images: [Barcodes],
  i: Int,
  without: [Int],
) -> List<Int> {
  require 0 <= i < images.size and without.size == log.size + 1
  proved require every j in 0..log.size + 1 { without[j] == best_before(log, images, i, j) }
  claim result.size == log.size + 1
  claim every j in 0..log.size + 1 { result[j] == best_before(log, images, i + 1, j) }

  var row = List.filled(log.size + 1, 0)
  for j in 0..log.size {
    unpaired = max(row[j], without[j + 1])
    row[j + 1] = if can_pair(images[i], log[j]) {
      max(unpaired, without[j] + worth(images[i]))
    } else {
      unpaired
    }
  }

  row
}

// `result[i][j]` is the best score of `images[i..]` against `log[j..]`.
fn suffix_scores(log: [EnvelopeNumber], images: [Barcodes]) -> List<List<Int>> {
  claim result.size == images.size + 1
  claim every i in 0..images.size + 1 { is_suffix_row(log, images, i, result[i]) }

  var rows = List.filled(images.size + 1, List.filled(log.size + 1, 0))
  for i in reverse 0..images.size { rows[i] = next_suffix_scores(log, images, i, rows[i + 1]) }

  rows
}

// Given the best scores of `images[i + 1..]` against each `log[j..]`, returns those of
// `images[i..]`.
fn next_suffix_scores(
  log: [EnvelopeNumber],
  images: [Barcodes],
  i: Int,
  without: [Int],
) -> List<Int> {
  require 0 <= i < images.size
  proved require is_suffix_row(log, images, i + 1, without)
  claim is_suffix_row(log, images, i, result)

  var row = List.filled(log.size + 1, 0)
  for j in reverse 0..log.size {
    unpaired = max(row[j + 1], without[j])
    row[j] = if can_pair(images[i], log[j]) {
      max(unpaired, without[j + 1] + worth(images[i]))
    } else {
      unpaired
    }
  }

  row
}
