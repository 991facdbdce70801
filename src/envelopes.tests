import server/attachments
import ./review { Span, Stretch }
import ./state { Link, Pass, Report, Sighting, Tray, Upload }
import ./trays

// No route saves such rows now, so they're written by hand.
test "a saved guess that a barcode contradicts is withheld, though it has no conflict" {
  var state = State {}
  for round in 1..=2 {
    report = Report { round, aligned_at: Moment.epoch(), stretches: [] }
    pass = Pass { opened_by: "olga", opened_at: Moment.epoch(), log: ["A"], report }
    state.passes.put(("T1", round), pass)
  }

  state.trays.put("T1", Tray { logged: 1, rounds: 2 })
  state.sightings.put(("T1", "A"), Sighting { first_round: 1, last_round: 2 })
  upload = Upload { file: attachments.fake_file("f"), media_type: "image/png", barcodes: [] }
  guess = Image { upload, link: Link { envelope: "A", basis: :order } }
  state.images.put(ImageId { tray: "T1", pass: 1, position: 1 }, guess)
  expect surest_image(state, "A") == guess and trays.view(state, "T1").status is :ready

  labeled = Image { upload: Upload { ..upload, barcodes: ["B"] } }
  state.images.put(ImageId { tray: "T1", pass: 2, position: 1 }, labeled)
  expect surest_image(state, "A") fails error.Error { status: 409, .. }
  page = trays.view(state, "T1")
  expect page.withheld == ["A"] and page.status is :needs_decision
}

// Pass 2 guessed after a decision, with a file from pass 1's double feed. Pass 3 was out of order.
test "passes that were saved before rules 15 to 17 keep the effect that they had" {
  var state = State {}
  whole = Stretch { entries: Span { start: 0, end: 1 }, images: Span { start: 0, end: 1 } }
  found: List<List<Stretch>> = [
    [Stretch { ..whole, problems: [:double_feed] }],
    [],
    [Stretch { ..whole, problems: [:out_of_order] }],
  ]

  for i, stretches in found {
    report = Report { round: i + 1, aligned_at: Moment.epoch(), stretches }
    pass = Pass { opened_by: "olga", opened_at: Moment.epoch(), log: ["A"], report }
    state.passes.put(("T1", i + 1), pass)
  }

  state.trays.put("T1", Tray { logged: 1, rounds: 3 })
  state.sightings.put(("T1", "A"), Sighting { first_round: 1, last_round: 3 })
  state.decisions.put(("A", 1), Decision {
    member_id: "s",
    member_name: "sue",
    decided_at: Moment.epoch(),
    kept: [],
    rejected: [],
    note: "",
  })

  upload = Upload { file: attachments.fake_file("f"), media_type: "image/png", barcodes: [] }
  guess = Image { upload, link: Link { envelope: "A", basis: :order } }
  state.images.put(ImageId { tray: "T1", pass: 1, position: 1 }, Image { upload })
  state.images.put(ImageId { tray: "T1", pass: 2, position: 1 }, guess)
  expect surest_image(state, "A") == guess and trays.view(state, "T1").status is :ready
}
