// These tests break each rule in `State.rules` on purpose. The routes never do, so nothing else
// would notice if a rule were weakened or removed.

fn image_id(position: Int) -> ImageId { ImageId { tray: "T1", pass: 1, position } }

fn image(contents: Str) -> Image {
  Image {
    upload: Upload { file: attachments.fake_file(contents), media_type: "image/png", barcodes: [] },
  }
}

fn linked(contents: Str, envelope: EnvelopeNumber) -> Image {
  Image { ..image(contents), link: Link { envelope, basis: :order } }
}

fn conflict(disputed: [Int]) -> Conflict {
  Conflict { opened_at: Moment.epoch(), disputed: disputed.map(image_id) }
}

fn decision() -> Decision {
  Decision {
    member_id: "s",
    member_name: "sue",
    decided_at: Moment.epoch(),
    kept: [],
    rejected: [],
    note: "",
  }
}

fn sample_state() -> State {
  var state = State {}
  state.passes.put(("T1", 1), Pass { opened_by: "olga", opened_at: Moment.epoch() })
  report = Report { round: 1, aligned_at: Moment.epoch(), stretches: [] }
  _ = state.passes.update(("T1", 1), pass => { pass.report = report })
  state.trays.put("T1", Tray { logged: 1, rounds: 1 })
  state.sightings.put(("T1", "A"), Sighting { first_round: 1, last_round: 1 })
  state.images.put(image_id(1), linked("first", "A"))
  state.images.put(image_id(3), Image { ..image("third"), rejected_for: ["A"] })
  state.conflicts.put("A", conflict([3]))
  state.decisions.put(("A", 1), decision())
  state
}

// Returns the name of the rule that someone in this role breaks by this edit of the sample, if any.
fn broken_rule(role: Role, make_edit: fn(edit State)) -> Text? {
  before = sample_state()
  var after = copy before, tx = saved_state.fake_tx("someone", Moment.epoch(), role.rank)
  make_edit(edit after)
  saved_state.run_rules(before, after, edit tx)
  tx.broken_rule.map(rule => "{rule.text()}")
}

test "a pass is never removed" {
  expect broken_rule(:admin, state => state.passes.remove(("T1", 1))) == "a pass is never removed"
}

test "no image is discarded or replaced" {
  rule = "no image is discarded or replaced"
  expect broken_rule(:admin, state => state.images.remove(image_id(1))) == rule
  expect broken_rule(:admin, state => state.images.put(image_id(1), image("other"))) == rule
  expect broken_rule(:admin, state => state.images.put(image_id(9), image("other"))) is none
}

test "an aligned pass never changes" {
  expect broken_rule(
    :admin,
    state => _ = state.passes.update(("T1", 1), pass => pass.log.push("B")),
  ) == "an aligned pass never changes"
}

test "a rescan never changes a tray's count" {
  rule = "a rescan never changes a tray's count"
  expect broken_rule(:admin, state => state.trays.put("T1", Tray { logged: 2, rounds: 2 })) == rule
  expect broken_rule(:admin, state => state.trays.remove("T1")) == rule
  expect broken_rule(:admin, state => state.trays.put("T1", Tray { logged: 1, rounds: 2 })) is none
}

test "a logged envelope is never forgotten" {
  expect broken_rule(:admin, state => state.sightings.remove(("T1", "A")))
    == "a logged envelope is never forgotten"
}

test "a file belongs to at most one envelope" {
  expect broken_rule(:admin, state => state.images.put(image_id(2), linked("first", "B")))
    == "a file belongs to at most one envelope"
  expect broken_rule(:admin, state => state.images.put(image_id(2), linked("first", "A"))) is none
  expect broken_rule(:admin, state => state.images.put(image_id(2), linked("other", "B"))) is none
}

test "only a supervisor changes a link or settles a conflict" {
  rule = "only a supervisor changes a link or settles a conflict"
  role = each(Role.all)
  expected: Text? = if role is :clerk | :operator { rule } else { none }
  expect broken_rule(role, state => state.images.put(image_id(1), image("first"))) == expected
  expect broken_rule(role, state => state.images.put(image_id(1), linked("first", "B"))) == expected
  expect broken_rule(role, state => state.conflicts.remove("A")) == expected
}

test "nobody below a supervisor forges or erases a ruling" {
  rule = "only a supervisor changes a link or settles a conflict"
  role = each(Role.all)
  expected: Text? = if role is :clerk | :operator { rule } else { none }
  by_hand = Link { envelope: "A", basis: :supervisor }
  edited = each(
    Image { ..image("third"), link: by_hand, rejected_for: ["A"] },
    image("third"),
    Image { ..image("third"), rejected_for: ["A", "B"] },
  )

  expect broken_rule(role, state => state.images.put(image_id(3), edited)) == expected
  expect broken_rule(role, state => state.conflicts.put("A", conflict([]))) == expected
  expect broken_rule(role, state => state.conflicts.put("A", conflict([1]))) == expected
  expect broken_rule(role, state => state.decisions.put(("A", 2), decision())) == expected
}

test "an operator's pass may open a conflict, or add to one" {
  expect broken_rule(:operator, state => state.conflicts.put("A", conflict([3, 1]))) is none
  expect broken_rule(:operator, state => state.conflicts.put("B", conflict([]))) is none
}

test "a decision stays on record" {
  expect broken_rule(:admin, state => state.decisions.remove(("A", 1)))
    == "a decision stays on record"
}
