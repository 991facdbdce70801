// Decides which of a pass's images to link, and which stretches need another pass.
//
// An anchor is an image with one barcode, whose place is certain. The anchors cut the pass into
// stretches, and in a stretch that has a problem nothing is linked, even if its place is certain.
import json { Json }
import ./alignment { Barcodes }
import ./names { EnvelopeNumber }

pub type Problem =
  | skipped_picture
  | double_feed
  | unlogged_barcode
  | out_of_order
  | repeated_entry
  | repeated_file

pub Problem is Json

// Whether an envelope may have gone through the sorter without being logged.
pub table may_hide_envelope(problem: Problem) -> Bool {
  :double_feed or :unlogged_barcode or :repeated_entry => true
  :skipped_picture or :out_of_order or :repeated_file  => false
}

// The indexes from `start` up to, but not including, `end`.
pub data Span { start: Int, end: Int }

// The log entries and the images between two anchors, or between an anchor and an end of the pass.
pub data Stretch { entries: Span, images: Span, problems: List<Problem> = [] }

// `links[i]` is the envelope that image i belongs to.
pub data Review { links: List<EnvelopeNumber?>, stretches: List<Stretch> }

// A review, with what it was made from. A pass is reviewed outside the change that saves it, so
// this carries the claims of `review` into that change.
pub type Reviewed {
  pub readonly log: List<EnvelopeNumber>,
  pub readonly images: List<Barcodes>,
  pub readonly found: Review,
}
  claim @found.links.size == @images.size and @images.size <= alignment.max_pass_size
  claim every i in 0..@images.size {
    if @found.links[i] is some(envelope) {
      (any j in 0..@log.size {
        @log[j] == envelope and alignment.is_certain(@log, @images, i, j)
      })
        and (every barcode in @images[i] { barcode == envelope })
        and (every held in @found.stretches { not (held.images.start <= i < held.images.end) })
    }
  }

pub fn Reviewed.new(
  take log: List<EnvelopeNumber>,
  take images: List<Barcodes>,
  repeats: Set<Int>,
) -> Reviewed {
  found = review(log, images, repeats)
  Reviewed { log, images, found }
}

// `repeats` has the index of each image whose file comes more than once in the pass.
pub fn review(log: [EnvelopeNumber], images: [Barcodes], repeats: Set<Int>) -> Review {
  require log.size <= alignment.max_pass_size and images.size <= alignment.max_pass_size
  claim result.links.size == images.size

  // An image is linked only if every best alignment puts it with that envelope.
  claim every i in 0..images.size {
    if result.links[i] is some(envelope) {
      any j in 0..log.size {
        log[j] == envelope and alignment.is_certain(log, images, i, j)
      }
    }
  }

  // An image is never linked to one envelope while it shows another's barcode.
  claim every i in 0..images.size {
    if result.links[i] is some(envelope) {
      every barcode in images[i] { barcode == envelope }
    }
  }

  // An image in a reported stretch is never linked.
  claim every i in 0..images.size {
    if result.links[i] is not none {
      every held in result.stretches { not (held.images.start <= i < held.images.end) }
    }
  }

  places = alignment.certain_places(log, images)
  stretches = troubled_stretches(log, images, repeats, places)
  var links = List<EnvelopeNumber?>()
  for i, barcodes in images {
    is_held = barcodes.size > 1 or stretches.any(held => held.images.start <= i < held.images.end)
    links.push(if places[i] is some(j) and not is_held { some(log[j]) } else { none })
  }

  Review { links, stretches }
}

fn troubled_stretches(
  log: [EnvelopeNumber],
  images: [Barcodes],
  repeats: Set<Int>,
  places: [Int?],
) -> List<Stretch> {
  var stretches = List<Stretch>(), strays = Set<Text>(), first_entry = 0, first_image = 0
  for i, barcodes in images {
    if barcodes.size == 1 and not repeats.has(i) and places[i] is some(j) {
      stretches.push(between(first_entry, j, first_image, i))
      first_entry = j + 1
      first_image = i + 1
    } else {
      for barcode in barcodes { strays.add(barcode) }
    }
  }

  stretches.push(between(first_entry, log.size, first_image, images.size))

  var times_logged = Map<EnvelopeNumber, Int>()
  for envelope in log { times_logged.increment(envelope) }

  evidence = Evidence { times_logged, strays, repeats }
  for edit stretch in stretches {
    stretch.problems = Problem.all.filter(problem => shows(problem, stretch, log, images, evidence))
  }

  stretches.filter(stretch => not stretch.problems.is_empty())
}

fn between(first_entry: Int, end_entry: Int, first_image: Int, end_image: Int) -> Stretch {
  Stretch {
    entries: Span { start: first_entry, end: end_entry },
    images: Span { start: first_image, end: end_image },
  }
}

// What's known of the whole pass. `strays` are the barcodes on images that aren't anchors.
data Evidence { times_logged: Map<EnvelopeNumber, Int>, strays: Set<Text>, repeats: Set<Int> }

fn shows(
  problem: Problem,
  stretch: Stretch,
  log: [EnvelopeNumber],
  all_images: [Barcodes],
  evidence: Evidence,
) -> Bool {
  entries = log[stretch.entries.start..stretch.entries.end]
  images = all_images[stretch.images.start..stretch.images.end]
  match problem {
    // An image with two barcodes accounts for two envelopes.
    :skipped_picture => images.sum(barcodes => max(barcodes.size, 1)) < entries.size
    :double_feed => images.size > entries.size or images.any(barcodes => barcodes.size > 1)
    :unlogged_barcode =>
      images.any(barcodes => barcodes.any(read => not evidence.times_logged.has(read)))
    :repeated_entry => entries.any(envelope => evidence.times_logged[envelope] > 1)
    :repeated_file => evidence.repeats.any(i => stretch.images.start <= i < stretch.images.end)

    // A logged barcode here couldn't be placed, or an envelope logged here was seen somewhere else.
    :out_of_order => {
      seen_here = Set.of(images.flat_map(barcodes => barcodes))
      for at, barcodes in images {
        is_repeat = evidence.repeats.has(stretch.images.start + at)
        if barcodes is [only] and evidence.times_logged.has(only) and not is_repeat { return true }
      }

      entries.any(envelope => evidence.strays.has(envelope) and not seen_here.has(envelope))
    }
  }
}
