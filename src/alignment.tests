import ./plain_pass { places_by_trying_all }
import ./shorthand { barcodes_of, log_of }

// Returns each image's certain place, or - if it has none.
fn places(log: Str, images: Str) -> Text {
  found = certain_places(log_of(log), images.words().map(barcodes_of))
  found.map(place => place.map(at => "{at}") else "-").join(" ")
}

test places {
  "A B C D", "A ? ? D"   => "0 1 2 3"
  "A B C", "? ? ?"       => "0 1 2"
  "A B C D", "A ? D"     => "0 - 3"  // A picture was skipped, but which?
  "A B C", "A ? ? C"     => "0 - - 2"
  "A B C D E", "A C ? E" => "0 2 3 4"
  "A B", "B A"           => "- -"
  "A B", "A A B"         => "- - 1"
  "A B C D", "? ? ? A"   => "- - - 0"  // One barcode outweighs three guesses.
  "A B C D", "A B+C D"   => "0 - 3"
  "A B", "X Y"           => "- -"
  "", "?"                => "-"
  "A", ""                => ""
}

test "agrees with trying every alignment, on all small passes" {
  kinds = ["?", "A", "B", "C", "A+C"]
  log = log_of(each("", "A", "A B", "A B C", "A B A", "C C", "D A D B", "A D E C B"))
  for size in 0..=5 {
    for choice in 0..kinds.size.pow(size) {
      images =
        List.filled_by(size, i => barcodes_of(kinds[choice / kinds.size.pow(i) % kinds.size]))
      expect certain_places(log, images) == places_by_trying_all(log, images)
    }
  }
}
