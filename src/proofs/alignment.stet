// Why `certain_places` is right. Some alignment scores `best_after(0, 0)`, so a best one scores at
// least that. Cut an alignment at any image, and its two sides score no more than `best_before` and
// `best_after` say. So if every other fate of that image falls short, no best alignment has one.
part of alignment

spec fn fits(barcodes: Barcodes, envelope: EnvelopeNumber) -> Bool {
  barcodes.size == 0 or barcodes.has(envelope)
}

spec fn value(barcodes: Barcodes) -> Int {
  if barcodes.size == 0 { 1 } else { barcode_worth }
}

// The score of the images from `first` on.
spec fn score(images: [Barcodes], places: [Int?], first: Int) -> Int {
  decreases images.size - first

  if first < 0 or first >= images.size or first >= places.size { return 0 }
  score(images, places, first + 1) + if places[first] is none { 0 } else { value(images[first]) }
}

// The best score of `images[..i]` against `log[..j]`.
spec fn best_before(log: [EnvelopeNumber], images: [Barcodes], i: Int, j: Int) -> Int {
  decreases i + j
  claim result >= 0

  if i <= 0 or j <= 0 or i > images.size or j > log.size { return 0 }
  unpaired = max(best_before(log, images, i, j - 1), best_before(log, images, i - 1, j))
  if not fits(images[i - 1], log[j - 1]) { return unpaired }
  max(unpaired, best_before(log, images, i - 1, j - 1) + value(images[i - 1]))
}

// The best score of `images[i..]` against `log[j..]`.
spec fn best_after(log: [EnvelopeNumber], images: [Barcodes], i: Int, j: Int) -> Int {
  decreases images.size - i + log.size - j
  claim result >= 0

  if i < 0 or j < 0 or i >= images.size or j >= log.size { return 0 }
  unpaired = max(best_after(log, images, i, j + 1), best_after(log, images, i + 1, j))
  if not fits(images[i], log[j]) { return unpaired }
  max(unpaired, best_after(log, images, i + 1, j + 1) + value(images[i]))
}

spec fn is_suffix_row(log: [EnvelopeNumber], images: [Barcodes], i: Int, row: [Int]) -> Bool {
  row.size == log.size + 1
    and every j in 0..log.size + 1 { row[j] == best_after(log, images, i, j) }
}

// The images before i are paired only with entries before j.
spec fn stays_before(places: [Int?], i: Int, j: Int) -> Bool {
  every k in 0..places.size {
    if k < i and places[k] is some(entry) { entry < j }
  }
}

// The images from i on are paired only with entries from j on.
spec fn stays_after(places: [Int?], i: Int, j: Int) -> Bool {
  every k in 0..places.size {
    if k >= i and places[k] is some(entry) { entry >= j }
  }
}

proof fn prefix_is_bounded(
  log: [EnvelopeNumber],
  images: [Barcodes],
  places: [Int?],
  i: Int,
  j: Int,
) {
  require is_alignment(log, images, places), 0 <= i <= images.size, 0 <= j <= log.size
  require stays_before(places, i, j)
  decreases i + j
  claim score(images, places, 0) - score(images, places, i) <= best_before(log, images, i, j)

  if i == 0 { return }
  match places[i - 1] {
    none => prefix_is_bounded(log, images, places, i - 1, j)
    some(entry) => if entry == j - 1 {
      prefix_is_bounded(log, images, places, i - 1, j - 1)
    } else {
      prefix_is_bounded(log, images, places, i, j - 1)
    }
  }
}

proof fn suffix_is_bounded(
  log: [EnvelopeNumber],
  images: [Barcodes],
  places: [Int?],
  i: Int,
  j: Int,
) {
  require is_alignment(log, images, places), 0 <= i <= images.size, 0 <= j <= log.size
  require stays_after(places, i, j)
  decreases images.size - i + log.size - j
  claim score(images, places, i) <= best_after(log, images, i, j)

  if i == images.size { return }
  match places[i] {
    none => suffix_is_bounded(log, images, places, i + 1, j)
    some(entry) => if entry == j {
      suffix_is_bounded(log, images, places, i + 1, j + 1)
    } else {
      suffix_is_bounded(log, images, places, i, j + 1)
    }
  }
}

// Returns where the log is cut by the images before i: just after the last entry that they use.
spec fn cut(places: [Int?], i: Int) -> Int {
  if i <= 0 or i > places.size { return 0 }
  if places[i - 1] is some(entry) { entry + 1 } else { cut(places, i - 1) }
}

proof fn cut_separates(log: [EnvelopeNumber], images: [Barcodes], places: [Int?], i: Int) {
  require is_alignment(log, images, places), 0 <= i <= images.size
  claim 0 <= cut(places, i) <= log.size
  claim stays_before(places, i, cut(places, i)) and stays_after(places, i, cut(places, i))

  if i > 0 { cut_separates(log, images, places, i - 1) }
}

// An alignment of `images[i..]` with `log[j..]` that reaches the best score.
spec fn example(log: [EnvelopeNumber], images: [Barcodes], i: Int, j: Int) -> [Int?] {
  decreases images.size - i + log.size - j
  claim result.size == images.size

  if i < 0 or j < 0 or i >= images.size or j >= log.size { return images.map(_ => no_place()) }
  best = best_after(log, images, i, j)
  if best == best_after(log, images, i, j + 1) { return example(log, images, i, j + 1) }
  if best == best_after(log, images, i + 1, j) { return example(log, images, i + 1, j) }
  example(log, images, i + 1, j + 1).with_item_at(i, some(j))
}

spec fn no_place() -> Int? { none }

proof fn score_ignores_earlier(images: [Barcodes], a: [Int?], b: [Int?], first: Int) {
  require a.size == images.size, b.size == images.size, first >= 0
  require every k in first..images.size { a[k] == b[k] }
  decreases images.size - first
  claim score(images, a, first) == score(images, b, first)

  if first < images.size { score_ignores_earlier(images, a, b, first + 1) }
}

proof fn example_reaches_best(log: [EnvelopeNumber], images: [Barcodes], i: Int, j: Int) {
  require 0 <= i <= images.size, 0 <= j <= log.size
  decreases images.size - i + log.size - j
  claim is_alignment(log, images, example(log, images, i, j))
  claim every k in 0..images.size {
    if example(log, images, i, j)[k] is some(entry) { k >= i and entry >= j }
  }

  claim score(images, example(log, images, i, j), i) >= best_after(log, images, i, j)

  if i == images.size or j == log.size { return }

  best = best_after(log, images, i, j)
  if best == best_after(log, images, i, j + 1) {
    example_reaches_best(log, images, i, j + 1)
  } else if best == best_after(log, images, i + 1, j) {
    example_reaches_best(log, images, i + 1, j)
  } else {
    example_reaches_best(log, images, i + 1, j + 1)

    // Pairing image i leaves the later images' score as it was.
    score_ignores_earlier(
      images,
      example(log, images, i, j),
      example(log, images, i + 1, j + 1),
      i + 1,
    )
  }
}

proof fn score_counts_pairs(images: [Barcodes], places: [Int?], first: Int) {
  require 0 <= first <= images.size
  decreases images.size - first
  claim score(images, places, first)
    == barcode_worth * paired(images, places, first, true) + paired(images, places, first, false)
  claim 0 <= paired(images, places, first, false) <= images.size - first

  if first < images.size { score_counts_pairs(images, places, first + 1) }
}

proof fn best_scores_most(log: [EnvelopeNumber], images: [Barcodes], places: [Int?]) {
  require images.size <= max_pass_size, log.size <= max_pass_size, is_best(log, images, places)
  claim score(images, places, 0) >= best_after(log, images, 0, 0)

  other = example(log, images, 0, 0)
  example_reaches_best(log, images, 0, 0)
  score_counts_pairs(images, places, 0)
  score_counts_pairs(images, other, 0)
}

// Every fate of image i, but for pairing it with `place`, falls short of the best score.
spec fn has_no_rival(log: [EnvelopeNumber], images: [Barcodes], i: Int, place: Int) -> Bool {
  best = best_after(log, images, 0, 0)
  0 <= i < images.size
    and (every j in 0..log.size + 1 {
      best_before(log, images, i, j) + best_after(log, images, i + 1, j) < best
    })
    and (every j in 0..log.size {
      if j != place and fits(images[i], log[j]) {
        best_before(log, images, i, j) + value(images[i]) + best_after(log, images, i + 1, j + 1)
          < best
      }
    })
}

proof fn best_has_place(
  log: [EnvelopeNumber],
  images: [Barcodes],
  places: [Int?],
  i: Int,
  place: Int,
) {
  require images.size <= max_pass_size, log.size <= max_pass_size
  require has_no_rival(log, images, i, place), is_best(log, images, places)
  claim places[i] == some(place)

  best_scores_most(log, images, places)
  if places[i] is some(j) {
    prefix_is_bounded(log, images, places, i, j)
    suffix_is_bounded(log, images, places, i + 1, j + 1)
  } else {
    // The image is left out, so the score is just that of the two sides of its cut.
    cut_separates(log, images, places, i)
    prefix_is_bounded(log, images, places, i, cut(places, i))      // the side before
    suffix_is_bounded(log, images, places, i + 1, cut(places, i))  // the side after
  }
}

proof fn no_rival_is_certain(log: [EnvelopeNumber], images: [Barcodes], i: Int, place: Int) {
  require images.size <= max_pass_size,
    log.size <= max_pass_size,
    has_no_rival(log, images, i, place)
  claim is_certain(log, images, i, place)

  prove every places: List<Int?> {
    if is_best(log, images, places) { places[i] == some(place) }
  } by {
    best_has_place(log, images, places, i, place)
  }
}
