// Decides which of a pass's images to link, and which stretches need another pass.
//
// An anchor is an image with one barcode, whose place is certain and whose number is logged only
// once. The anchors cut the pass into stretches, and in a stretch that has a problem nothing is
// linked, even if its place is certain.
import json { Json }
import ./alignment { Barcodes }
import ./names { EnvelopeNumber }

pub type Problem =
  | skipped_picture
  | double_feed
  | unlogged_barcode
  | out_of_order
  | repeated_entry
  | repeated_file

pub Problem is Json

// Whether an envelope may have gone through the sorter without being logged.
pub table may_hide_envelope(problem: Problem) -> Bool {
  :double_feed or :unlogged_barcode or :repeated_entry => true
  :skipped_picture or :out_of_order or :repeated_file  => false
}

// The indexes from `start` up to, but not including, `end`.
pub data Span { start: Int, end: Int }

// The log entries and the images between two anchors, or between an anchor and an end of the pass.
pub data Stretch { entries: Span, images: Span, problems: List<Problem> = [] }

// `links[i]` is the envelope that image i belongs to.
pub data Review { links: List<EnvelopeNumber?>, stretches: List<Stretch> }

// A review, with what it was made from. A pass is reviewed outside the change that saves it, so
// this carries the claims of `review` into that change.
pub type Reviewed {
  pub readonly log: List<EnvelopeNumber>,
  pub readonly images: List<Barcodes>,
  pub readonly found: Review,
}
  claim @found.links.size == @images.size and @images.size <= alignment.max_pass_size
  claim every i in 0..@images.size {
    if @found.links[i] is some(envelope) {
      (any j in 0..@log.size {
        @log[j] == envelope and alignment.is_certain(@log, @images, i, j)
      })
        and (every barcode in @images[i] { barcode == envelope })
        and times_in(@log, envelope) == 1
        and (every held in @found.stretches { not (held.images.start <= i < held.images.end) })
    }
  }

pub fn Reviewed.new(
  take log: List<EnvelopeNumber>,
  take images: List<Barcodes>,
  repeated_files: Set<Int>,
) -> Reviewed {
  found = review(log, images, repeated_files)
  Reviewed { log, images, found }
}

// `repeated_files` has the index of each image whose file comes more than once in the pass.
pub fn review(log: [EnvelopeNumber], images: [Barcodes], repeated_files: Set<Int>) -> Review {
  require log.size <= alignment.max_pass_size and images.size <= alignment.max_pass_size
  claim result.links.size == images.size

  // An image is linked only if every best alignment puts it with that envelope.
  claim every i in 0..images.size {
    if result.links[i] is some(envelope) {
      any j in 0..log.size {
        log[j] == envelope and alignment.is_certain(log, images, i, j)
      }
    }
  }

  // An image is never linked to one envelope while it shows another's barcode.
  claim every i in 0..images.size {
    if result.links[i] is some(envelope) {
      every barcode in images[i] { barcode == envelope }
    }
  }

  // An image in a reported stretch is never linked.
  claim every i in 0..images.size {
    if result.links[i] is not none {
      every held in result.stretches { not (held.images.start <= i < held.images.end) }
    }
  }

  // Outside the reported stretches there are as many pictures as envelopes.
  claim result.stretches.sum(held => shortfall(held)) == log.size - images.size

  // An image with two barcodes is reported as a double feed.
  claim reports_doubles(images, result.stretches)

  // A number that the log repeats gets no image, and each of its entries is reported.
  claim every i in 0..images.size {
    if result.links[i] is some(envelope) { times_in(log, envelope) == 1 }
  }

  claim reports_repeated_entries(log, result.stretches)

  times_logged = count_entries(log)
  places = alignment.certain_places(log, images).map(place => {
    if place is some(j) and times_logged[log[j]] == 1 { place } else { none }
  })

  stretches = troubled_stretches(log, images, repeated_files, places, times_logged)
  var links = List<EnvelopeNumber?>()
  for i, barcodes in images {
    is_held = barcodes.size > 1 or stretches.any(held => held.images.start <= i < held.images.end)
    links.push(if places[i] is some(j) and not is_held { some(log[j]) } else { none })
  }

  Review { links, stretches }
}

type Counts = Map<EnvelopeNumber, Int>

fn count_entries(log: [EnvelopeNumber]) -> Counts {
  claim every envelope in log { result.get(envelope) == times_in(log, envelope) }

  var counts = Counts()
  for done, envelope in log {
    invariant every other: EnvelopeNumber {
      (counts.get(other) else 0) == times_in(log[..done], other)
    }

    counts.increment(envelope)
  }

  counts
}

fn troubled_stretches(
  log: [EnvelopeNumber],
  images: [Barcodes],
  repeated_files: Set<Int>,
  places: [Int?],
  times_logged: Counts,
) -> List<Stretch> {
  proved require every envelope in log { times_logged.get(envelope) == times_in(log, envelope) }
  proved require every place in places {
    if place is some(j) { 0 <= j < log.size and times_in(log, log[j]) == 1 }
  }

  claim result.sum(held => shortfall(held)) == log.size - images.size
  claim reports_doubles(images, result)
  claim reports_repeated_entries(log, result)

  var stretches = List<Stretch>(), first_entry = 0, first_image = 0
  for i, barcodes in images {
    invariant stretches.sum(it => shortfall(it)) == first_entry - first_image
    invariant every k in 0..first_image {
      if images[k].size > 1 {
        any it in stretches { it.images.start <= k < it.images.end }
      }
    }

    invariant every k in 0..first_entry {
      if k < log.size and times_in(log, log[k]) > 1 {
        any it in stretches { it.entries.start <= k < it.entries.end }
      }
    }

    if barcodes.size == 1 and not repeated_files.has(i) and places[i] is some(j) {
      stretches.push(between(first_entry, j, first_image, i))
      first_entry = j + 1
      first_image = i + 1
    }
  }

  stretches.push(between(first_entry, log.size, first_image, images.size))

  evidence = Evidence { times_logged, strays: find_strays(log, images, stretches), repeated_files }
  var troubled = List<Stretch>()
  for done, stretch in stretches {
    invariant troubled.sum(it => shortfall(it)) == stretches[..done].sum(it => shortfall(it))
    invariant every k in 0..images.size {
      if images[k].size > 1
          and any it in stretches[..done] { it.images.start <= k < it.images.end } {
        any held in troubled {
          held.images.start <= k < held.images.end and held.problems.has(:double_feed)
        }
      }
    }

    invariant every k in 0..log.size {
      if times_in(log, log[k]) > 1
          and any it in stretches[..done] { it.entries.start <= k < it.entries.end } {
        any held in troubled {
          held.entries.start <= k < held.entries.end and held.problems.has(:repeated_entry)
        }
      }
    }

    problems = problems_in(stretch, log, images, evidence)
    if not problems.is_empty() { troubled.push(Stretch { ..stretch, problems }) }
  }

  troubled
}

fn between(first_entry: Int, end_entry: Int, first_image: Int, end_image: Int) -> Stretch {
  Stretch {
    entries: Span { start: first_entry, end: end_entry },
    images: Span { start: first_image, end: end_image },
  }
}

// The barcodes that were read in a stretch that has no entry for them.
fn find_strays(log: [EnvelopeNumber], images: [Barcodes], stretches: [Stretch]) -> Set<Text> {
  var strays = Set<Text>()
  for stretch in stretches {
    logged = Set.of(log[stretch.entries.start..stretch.entries.end])
    for barcodes in images[stretch.images.start..stretch.images.end] {
      for barcode in barcodes {
        if not logged.has(barcode) { strays.add(barcode) }
      }
    }
  }

  strays
}

// What's known of the whole pass.
data Evidence { times_logged: Counts, strays: Set<Text>, repeated_files: Set<Int> }

fn problems_in(
  stretch: Stretch,
  log: [EnvelopeNumber],
  images: [Barcodes],
  evidence: Evidence,
) -> List<Problem> {
  claim if has_double(images, stretch) { result.has(:double_feed) }
  claim if has_repeated_entry(log, evidence.times_logged, stretch) { result.has(:repeated_entry) }
  claim if result.is_empty() { shortfall(stretch) == 0 }

  var problems = List<Problem>()
  for done, problem in Problem.all {
    invariant if Problem.all[..done].has(:double_feed)
        and (has_double(images, stretch) or shortfall(stretch) < 0) {
      problems.has(:double_feed)
    }

    invariant if Problem.all[..done].has(:skipped_picture)
        and not has_double(images, stretch)
        and shortfall(stretch) > 0 {
      problems.size > 0
    }

    invariant if Problem.all[..done].has(:repeated_entry)
        and has_repeated_entry(log, evidence.times_logged, stretch) {
      problems.has(:repeated_entry)
    }

    if shows(problem, stretch, log, images, evidence) { problems.push(problem) }
  }

  problems
}

fn shows(
  problem: Problem,
  stretch: Stretch,
  log: [EnvelopeNumber],
  all_images: [Barcodes],
  evidence: Evidence,
) -> Bool {
  claim if problem is :double_feed {
    result == (shortfall(stretch) < 0 or has_double(all_images, stretch))
  }

  claim if problem is :skipped_picture and not has_double(all_images, stretch) {
    result == (shortfall(stretch) > 0)
  }

  claim if problem is :repeated_entry and has_repeated_entry(log, evidence.times_logged, stretch) {
    result
  }

  entries = log[stretch.entries.start..stretch.entries.end]
  images = all_images[stretch.images.start..stretch.images.end]
  match problem {
    // An image with two barcodes accounts for two envelopes.
    :skipped_picture => images.sum(barcodes => max(barcodes.size, 1)) < entries.size
    :double_feed => images.size > entries.size or images.any(barcodes => barcodes.size > 1)
    :unlogged_barcode =>
      images.any(barcodes => barcodes.any(read => not evidence.times_logged.has(read)))
    :repeated_entry => entries.any(envelope => evidence.times_logged[envelope] > 1)
    :repeated_file =>
      evidence.repeated_files.any(i => stretch.images.start <= i < stretch.images.end)
    :out_of_order => has_misplaced_barcode(stretch, entries, all_images, evidence)
      or has_entry_seen_elsewhere(entries, images, evidence)
  }
}

// A number that's logged once would be an anchor if it had a certain place. One that's logged more
// often is never placed, so it only has to come in the entries' order.
fn has_misplaced_barcode(
  stretch: Stretch,
  entries: [EnvelopeNumber],
  all_images: [Barcodes],
  evidence: Evidence,
) -> Bool {
  readings = readings_in(stretch, all_images, evidence)
  readings.any(reading => evidence.times_logged[reading] == 1)
    or not follows_order(entries, readings)
}

// The barcodes that can show a stretch's order. Any other has a problem of its own: it isn't
// logged, shares its image with another, or is on a repeated file.
fn readings_in(
  stretch: Stretch,
  all_images: [Barcodes],
  evidence: Evidence,
) -> List<EnvelopeNumber> {
  var readings = List<EnvelopeNumber>()
  for i in stretch.images.start..stretch.images.end {
    [only] = all_images[i] else continue
    if evidence.times_logged.has(only) and not evidence.repeated_files.has(i) {
      readings.push(only)
    }
  }

  readings
}

// Whether each reading has an entry, at or after that of the one before. So several readings of a
// number in a row count as one.
fn follows_order(entries: [EnvelopeNumber], readings: [EnvelopeNumber]) -> Bool {
  var last_entry = 0
  for reading in readings {
    last_entry += entries[last_entry..].find(reading) else return false
  }

  true
}

// Whether an envelope that's logged here wasn't read here, but in a stretch that doesn't log it.
fn has_entry_seen_elsewhere(
  entries: [EnvelopeNumber],
  images: [Barcodes],
  evidence: Evidence,
) -> Bool {
  seen_here = Set.of(images.flat_map(barcodes => barcodes))
  entries.any(envelope => evidence.strays.has(envelope) and not seen_here.has(envelope))
}

// ## Terms for claims

// How many more envelopes than pictures a stretch has.
pub spec fn shortfall(stretch: Stretch) -> Int {
  (stretch.entries.end - stretch.entries.start) - (stretch.images.end - stretch.images.start)
}

pub spec fn reports_doubles(images: [Barcodes], stretches: [Stretch]) -> Bool {
  every i in 0..images.size {
    if images[i].size > 1 {
      any held in stretches {
        held.images.start <= i < held.images.end and held.problems.has(:double_feed)
      }
    }
  }
}

pub spec fn times_in(log: [EnvelopeNumber], envelope: EnvelopeNumber) -> Int {
  log.count(entry => entry == envelope)
}

pub spec fn reports_repeated_entries(log: [EnvelopeNumber], stretches: [Stretch]) -> Bool {
  every j in 0..log.size {
    if times_in(log, log[j]) > 1 {
      any held in stretches {
        held.entries.start <= j < held.entries.end and held.problems.has(:repeated_entry)
      }
    }
  }
}

spec fn has_double(images: [Barcodes], stretch: Stretch) -> Bool {
  any i in 0..images.size {
    stretch.images.start <= i < stretch.images.end and images[i].size > 1
  }
}

spec fn has_repeated_entry(log: [EnvelopeNumber], times_logged: Counts, stretch: Stretch) -> Bool {
  any j in 0..log.size {
    stretch.entries.start <= j < stretch.entries.end and (times_logged.get(log[j]) else 0) > 1
  }
}
