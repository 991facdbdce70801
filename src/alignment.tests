import ./shorthand { barcodes_of, log_of }

// Returns each image's certain place, or - if it has none.
fn places(log: Str, images: Str) -> Text {
  found = certain_places(log_of(log), images.words().map(barcodes_of))
  found.map(place => place.map(at => "{at}") else "-").join(" ")
}

test places {
  "A B C D", "A ? ? D"   => "0 1 2 3"
  "A B C", "? ? ?"       => "0 1 2"
  "A B C D", "A ? D"     => "0 - 3"  // A picture was skipped, but which?
  "A B C", "A ? ? C"     => "0 - - 2"
  "A B C D E", "A C ? E" => "0 2 3 4"
  "A B", "B A"           => "- -"
  "A B", "A A B"         => "- - 1"
  "A B C D", "? ? ? A"   => "- - - 0"  // One barcode outweighs three guesses.
  "A B C D", "A B+C D"   => "0 - 3"
  "A B", "X Y"           => "- -"
  "", "?"                => "-"
  "A", ""                => ""
}

// Lists every alignment of `images` with the log's entries from `first` on.
fn all_alignments(log: [EnvelopeNumber], images: [Barcodes], first: Int) -> List<List<Int?>> {
  image = images.first() else return [[]]
  var found = List<List<Int?>>()
  for rest in all_alignments(log, images[1..], first) { found.push([none] + rest) }
  for entry in first..log.size {
    if image.size > 0 and image.all(barcode => barcode != log[entry]) { continue }
    for rest in all_alignments(log, images[1..], entry + 1) { found.push([some(entry)] + rest) }
  }

  found
}

// The slow, obvious version, which shares no code with the real one.
fn places_by_trying_all(log: [EnvelopeNumber], images: [Barcodes]) -> List<Int?> {
  var best = List<List<Int?>>(), best_rank = (-1, -1)
  for alignment in all_alignments(log, images, 0) {
    var rank = (0, 0)
    for i, place in alignment {
      if place is not none { rank = (rank.0 + min(images[i].size, 1), rank.1 + 1) }
    }

    if rank > best_rank {
      best.clear()
      best_rank = rank
    }

    if rank == best_rank { best.push(alignment) }
  }

  List.filled_by(images.size, i => {
    if best.all(alignment => alignment[i] == best[0][i]) { best[0][i] } else { none }
  })
}

test "agrees with trying every alignment, on all small passes" {
  kinds = ["?", "A", "B", "C", "A+C"]
  log = log_of(each("", "A", "A B", "A B C", "A B A", "C C", "D A D B", "A D E C B"))
  for size in 0..=5 {
    for choice in 0..kinds.size.pow(size) {
      images =
        List.filled_by(size, i => barcodes_of(kinds[choice / kinds.size.pow(i) % kinds.size]))
      expect certain_places(log, images) == places_by_trying_all(log, images)
    }
  }
}
