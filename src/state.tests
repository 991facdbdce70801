// These tests break each rule in `State.rules` on purpose. The routes never do, so nothing else
// would notice if a rule were weakened or removed.

fn image_id(position: Int) -> ImageId { ImageId { tray: "T1", pass: 1, position } }

fn image(contents: Str) -> Image {
  Image {
    upload: Upload { file: attachments.fake_file(contents), media_type: "image/png", barcodes: [] },
  }
}

fn sample_state() -> State {
  var state = State {}
  state.passes.put(("T1", 1), Pass { opened_by: "olga", opened_at: Moment.epoch() })
  state.images.put(image_id(1), image("first"))
  state
}

// Returns the name of the rule that this edit of the sample breaks, if any.
fn broken_rule(make_edit: fn(edit State)) -> Text? {
  before = sample_state()
  var after = copy before, tx = saved_state.fake_tx("olga", Moment.epoch())
  make_edit(edit after)
  saved_state.run_rules(before, after, edit tx)
  tx.broken_rule.map(rule => "{rule.text()}")
}

test "a pass is never removed" {
  expect broken_rule(state => state.passes.remove(("T1", 1))) == "a pass is never removed"
}

test "no image is discarded or replaced" {
  rule = "no image is discarded or replaced"
  expect broken_rule(state => state.images.remove(image_id(1))) == rule
  expect broken_rule(state => state.images.put(image_id(1), image("other"))) == rule
  expect broken_rule(state => state.images.put(image_id(9), image("other"))) is none
}
