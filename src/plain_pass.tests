// A slow, obvious version of "How a pass is aligned" in README.md. It shares no code with the real
// one, and mustn't, or one slip would change both.
import ./alignment { Barcodes }
import ./names { EnvelopeNumber }
import ./review { Problem, Review, Span, Stretch }

// Lists every alignment of `images` with the log's entries from `first` on.
fn all_alignments(log: [EnvelopeNumber], images: [Barcodes], first: Int) -> List<List<Int?>> {
  image = images.first() else return [[]]
  var found = List<List<Int?>>()
  for rest in all_alignments(log, images[1..], first) { found.push([none] + rest) }
  for entry in first..log.size {
    if image.size > 0 and image.all(barcode => barcode != log[entry]) { continue }
    for rest in all_alignments(log, images[1..], entry + 1) { found.push([some(entry)] + rest) }
  }

  found
}

// For each image, the entry that every best alignment pairs it with, if they all agree.
pub fn places_by_trying_all(log: [EnvelopeNumber], images: [Barcodes]) -> List<Int?> {
  var best = List<List<Int?>>(), best_rank = (-1, -1)
  for alignment in all_alignments(log, images, 0) {
    var rank = (0, 0)
    for i, place in alignment {
      if place is not none { rank = (rank.0 + min(images[i].size, 1), rank.1 + 1) }
    }

    if rank > best_rank {
      best.clear()
      best_rank = rank
    }

    if rank == best_rank { best.push(alignment) }
  }

  List.filled_by(images.size, i => {
    if best.all(alignment => alignment[i] == best[0][i]) { best[0][i] } else { none }
  })
}

// `repeated_files` has the index of each image whose file comes more than once.
pub fn plain_review(log: [EnvelopeNumber], images: [Barcodes], repeated_files: [Int]) -> Review {
  // Each cut is an image and its entry. The first and the last are just outside the pass.
  var cuts: List<(Int, Int)> = [(-1, -1)]
  for i, place in places_by_trying_all(log, images) {
    j = place else continue
    if images[i].size == 1 and not repeated_files.has(i) and not is_repeated(log, log[j]) {
      cuts.push((i, j))
    }
  }

  cuts.push((images.size, log.size))

  var found = Review { links: [], stretches: [] }
  for at in 1..cuts.size {
    shown = Span { start: cuts[at - 1].0 + 1, end: cuts[at].0 }
    entries = Span { start: cuts[at - 1].1 + 1, end: cuts[at].1 }
    problems = problems_of(log, images, repeated_files, cuts, entries, shown)
    if problems.is_empty() {
      for j in entries.start..entries.end { found.links.push(log[j]) }
    } else {
      for _ in shown.start..shown.end { found.links.push(none) }
      found.stretches.push(Stretch { entries, images: shown, problems })
    }

    if entries.end < log.size { found.links.push(log[entries.end]) }
  }

  found
}

fn is_repeated(log: [EnvelopeNumber], envelope: EnvelopeNumber) -> Bool {
  log.count(other => other == envelope) > 1
}

// The entries of the stretch that image i is in.
fn entries_around(log: [EnvelopeNumber], cuts: [(Int, Int)], i: Int) -> List<EnvelopeNumber> {
  next = cuts.count(cut => cut.0 < i)
  log[cuts[next - 1].1 + 1..cuts[next].1]
}

fn problems_of(
  log: [EnvelopeNumber],
  images: [Barcodes],
  repeated_files: [Int],
  cuts: [(Int, Int)],
  entries: Span,
  shown: Span,
) -> List<Problem> {
  logged = log[entries.start..entries.end]
  var seen = Set<Problem>(), pictured = 0, stuck = List<Barcodes>()
  for i in shown.start..shown.end {
    pictured += if images[i].is_empty() { 1 } else { images[i].size }
    if images[i].size > 1 { seen.add(:double_feed) }
    if images[i].any(barcode => not log.has(barcode)) { seen.add(:unlogged_barcode) }
    if repeated_files.has(i) {
      seen.add(:repeated_file)
    } else if images[i].size == 1 and is_repeated(log, images[i][0]) {
      stuck.push(images[i])
    } else if images[i].size == 1 and log.has(images[i][0]) {
      seen.add(:out_of_order)
    }
  }

  if pictured < logged.size { seen.add(:skipped_picture) }
  if shown.end - shown.start > logged.size { seen.add(:double_feed) }

  // Repeated numbers are in order if each run of one can have an entry here.
  stuck.dedup()
  if all_alignments(logged, stuck, 0).all(places => places.has(none)) { seen.add(:out_of_order) }

  for envelope in logged {
    if is_repeated(log, envelope) { seen.add(:repeated_entry) }
    sighted = List
      .filled_by(images.size, i => i)
      .filter(i => images[i].has(envelope) and cuts.all(cut => cut.0 != i))
    if sighted.any(i => not entries_around(log, cuts, i).has(envelope))
        and sighted.all(i => i < shown.start or i >= shown.end) {
      seen.add(:out_of_order)
    }
  }

  Problem.all.filter(problem => seen.has(problem))
}
