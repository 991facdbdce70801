import server/attachments
import ./state { Link, Pass, Report, Sighting, Tray, Upload }
import ./trays

// No route saves such rows now, so they're written by hand.
test "a saved guess that a barcode contradicts is withheld, though it has no conflict" {
  var state = State {}
  for round in 1..=2 {
    report = Report { round, aligned_at: Moment.epoch(), stretches: [] }
    pass = Pass { opened_by: "olga", opened_at: Moment.epoch(), log: ["A"], report }
    state.passes.put(("T1", round), pass)
  }

  state.trays.put("T1", Tray { logged: 1, rounds: 2 })
  state.sightings.put(("T1", "A"), Sighting { first_round: 1, last_round: 2 })
  upload = Upload { file: attachments.fake_file("f"), media_type: "image/png", barcodes: [] }
  guess = Image { upload, link: Link { envelope: "A", basis: :order } }
  state.images.put(ImageId { tray: "T1", pass: 1, position: 1 }, guess)
  expect surest_image(state, "A") == guess and trays.view(state, "T1").status is :ready

  labeled = Image { upload: Upload { ..upload, barcodes: ["B"] } }
  state.images.put(ImageId { tray: "T1", pass: 2, position: 1 }, labeled)
  expect surest_image(state, "A") fails error.Error { status: 409, .. }
  page = trays.view(state, "T1")
  expect page.withheld == ["A"] and page.status is :needs_decision
}
