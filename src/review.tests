import ./plain_pass { plain_review }
import ./shorthand { barcodes_of, log_of }

// Returns each image's envelope, or - if it has none, and then each stretch's entries, images and
// problems.
fn outcome(log: Str, images: Str, repeated_files: [Int] = []) -> Text {
  found = review(log_of(log), images.words().map(barcodes_of), Set.of(repeated_files))
  var parts: List<Text> = [
    found.links.map(link => link.map(number => "{number}") else "-").join(" "),
  ]
  for Stretch { entries, images: shown, problems } in found.stretches {
    names = problems.map(problem => problem.name).join(" ")
    parts.push("{entries.start}..{entries.end} {shown.start}..{shown.end} {names}")
  }

  parts.join("; ")
}

test "unlabeled images are linked where the counts agree" {
  expect outcome("A B C D", "A ? ? D") == "A B C D"
  expect outcome("A B C", "? B ?") == "A B C"
  expect outcome("A B", "? ?") == "A B"
}

test "a skipped picture holds up only its own stretch" {
  expect outcome("A B C D E F", "A ? D ? F") == "A - D E F; 1..3 1..2 skipped_picture"
  expect outcome("A B C", "A C") == "A C; 1..2 1..1 skipped_picture"
  expect outcome("A B", "") == "; 0..2 0..0 skipped_picture"
}

test "an extra picture, or two barcodes in one, is a double feed" {
  expect outcome("A B C", "A ? ? C") == "A - - C; 1..2 1..3 double_feed"
  expect outcome("A B", "A B ?") == "A B -; 2..2 2..3 double_feed"
  expect outcome("A B C D", "A B+C D") == "A - D; 1..3 1..2 double_feed"
  expect outcome("A B D", "A B+X D") == "A - D; 1..2 1..2 double_feed unlogged_barcode"
}

test "nothing is guessed beside a barcode that may have been misread" {
  expect outcome("A B C", "A ? X C") == "A - - C; 1..2 1..3 double_feed unlogged_barcode"
  expect outcome("A B C D", "A D C D") == "A - C D; 1..2 1..2 out_of_order"
  expect outcome("A B C D", "A C B D") == "A - - D; 1..3 1..3 out_of_order"
}

test "an envelope that was seen elsewhere doesn't get an unlabeled image" {
  expect outcome("A B C D E F", "A ? C D B F")
    == "A - C D - F; 1..2 1..2 out_of_order; 4..5 4..5 out_of_order"
}

test "a frame that the camera repeated isn't taken for the next envelope" {
  expect outcome("A B C D", "A ? ? D", [1, 2]) == "A - - D; 1..3 1..3 repeated_file"
  expect outcome("A B C", "A ? C", [0, 1]) == "- - C; 0..2 0..2 repeated_file"
}

test "a log that's stuck on one number doesn't give it other envelopes' images" {
  expect outcome("A B B B E", "A B ? ? E") == "A - - - E; 1..4 1..4 repeated_entry"
}

test "a repeat is reported wherever its entries are" {
  expect outcome("G F G", "G F G") == "- F -; 0..1 0..1 repeated_entry; 2..3 2..3 repeated_entry"
  expect outcome("G F G", "G F ?") == "- F -; 0..1 0..1 repeated_entry; 2..3 2..3 repeated_entry"
  expect outcome("A B C A", "A ? C A")
    == "- - C -; 0..2 0..2 repeated_entry; 3..4 3..4 repeated_entry"
}

test "a repeated number is out of order only where the log doesn't have it" {
  expect outcome("F G G H", "F G H") == "F - H; 1..3 1..2 skipped_picture repeated_entry"
  expect outcome("G G H", "G G G H") == "- - - H; 0..2 0..3 double_feed repeated_entry"
  expect outcome("G G F H", "G G F G")
    == "- - F -; 0..2 0..2 repeated_entry; 3..4 3..4 out_of_order"
  expect outcome("F F G G", "G G F F") == "- - - -; 0..4 0..4 out_of_order repeated_entry"
}

test "agrees with the plain version, on all small passes" {
  kinds = ["?", "A", "B", "C", "X", "A+C"]
  log = log_of(
    each("A", "A B", "A B C", "A B A", "C C", "D A D B", "A D C B", "A A C C", "A C B C A")
  )
  repeated_files: List<Int> = each([], [0, 1], [1, 3])
  for size in (repeated_files.last() else -1) + 1..=4 {
    for choice in 0..kinds.size.pow(size) {
      images =
        List.filled_by(size, i => barcodes_of(kinds[choice / kinds.size.pow(i) % kinds.size]))
      expect review(log, images, Set.of(repeated_files))
        == plain_review(log, images, repeated_files)
    }
  }
}

type Letter = a | b | c | d | e | f

fn numbers(letters: [Letter]) -> List<EnvelopeNumber> {
  log_of(letters.map(it => it.name).join(" "))
}

test "whatever is uploaded, each entry and image is either linked or in one stretch" (
  logged: List<Letter>,
  read: List<(Letter?, Bool)>,
  repeated_files: List<u8>,
) {
  log = numbers(logged)
  images = read.map(((letter, is_double)) => match letter {
    none => numbers([])
    some(first) => if is_double and first is not :f {
      numbers([first, :f])
    } else {
      numbers([first])
    }
  })

  found = review(log, images, Set.of(repeated_files.map(i => Int(i))))
  for i, link in found.links {
    holders = found.stretches.count(stretch => stretch.images.start <= i < stretch.images.end)
    expect holders == if link is none { 1 } else { 0 }
  }

  var unreported = List<EnvelopeNumber>()
  for j, envelope in log {
    if not found.stretches.any(it => it.entries.start <= j < it.entries.end) {
      unreported.push(envelope)
    }
  }

  expect found.links.filter_map(link => link) == unreported
}

type Fate = read | unread | faulty

// This knows which envelope each picture really shows, and doesn't look at alignments.
test "with only one kind of fault, no image gets the wrong envelope" (
  fates: List<Fate>,
  faults_are_skips: Bool,
) {
  var log = List<EnvelopeNumber>(), images = List<Barcodes>(), truth = List<EnvelopeNumber>()
  for at, fate in fates {
    envelope = log_of("E{at}")[0]
    if fate is not :faulty or faults_are_skips { log.push(envelope) }
    if fate is not :faulty or not faults_are_skips {
      images.push(if fate is :read { [envelope] } else { [] })
      truth.push(envelope)
    }
  }

  found = review(log, images, Set())
  for i, link in found.links {
    expect link == truth[i] or (link is none and images[i].is_empty())
  }

  expect found.stretches.is_empty() == not fates.has(:faulty)
}

// This doesn't look at alignments either. The envelopes go through in the log's order.
test "however a log repeats itself, that's reported, and isn't taken for disorder" (
  fed: List<(Letter, Fate)>,
) {
  log = numbers(fed.map(it => it.0))
  images = fed.filter(it => it.1 is not :faulty).map(((letter, fate)) => {
    if fate is :read { numbers([letter]) } else { numbers([]) }
  })

  found = review(log, images, Set())
  for j, envelope in log {
    if log.count(other => other == envelope) == 1 { continue }
    expect not found.links.has(envelope)
    expect found.stretches.any(
      it => it.entries.start <= j < it.entries.end and it.problems.has(:repeated_entry)
    )
  }

  expect not found.stretches.any(it => it.problems.has(:out_of_order))
}
