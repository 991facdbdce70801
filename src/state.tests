// These tests break each rule in `State.rules` on purpose. The routes never do, so nothing else
// would notice if a rule were weakened or removed.

import ./review { Span }

// In the sample, pass 1 is aligned, pass 2 is open and pass 4 is deleted.
fn image_id(position: Int) -> ImageId { ImageId { tray: "T1", pass: 1, position } }
fn rescan_id(position: Int) -> ImageId { ImageId { tray: "T1", pass: 2, position } }

fn image(contents: Str, barcodes: Barcodes = []) -> Image {
  Image {
    upload: Upload { file: attachments.fake_file(contents), media_type: "image/png", barcodes },
  }
}

fn linked(contents: Str, envelope: EnvelopeNumber, basis: Basis = :supervisor) -> Image {
  Image { ..image(contents), link: Link { envelope, basis } }
}

fn conflict(disputed: [Int]) -> Conflict {
  Conflict { opened_at: Moment.epoch(), disputed: disputed.map(image_id) }
}

fn decision() -> Decision {
  Decision {
    member_id: "s",
    member_name: "sue",
    decided_at: Moment.epoch(),
    kept: [],
    rejected: [],
    note: "",
  }
}

fn sign_off(round: Int, hand_count: Int, take set_aside: List<EnvelopeNumber>) -> SignOff {
  SignOff {
    round,
    member_id: "s",
    member_name: "sue",
    signed_at: Moment.epoch(),
    hand_count,
    set_aside,
    note: "",
  }
}

fn sample_state() -> State {
  var state = State {}
  state.passes.put(("T1", 1), Pass { opened_by: "olga", opened_at: Moment.epoch(), log: ["A"] })
  report = Report { round: 1, aligned_at: Moment.epoch(), stretches: [] }
  _ = state.passes.update(("T1", 1), pass => { pass.report = report })
  state.trays.put("T1", Tray { logged: 1, rounds: 1 })
  state.sightings.put(("T1", "A"), Sighting { first_round: 1, last_round: 1 })
  state.images.put(image_id(1), linked("first", "A", :order))
  state.images.put(image_id(2), image("second"))
  state.images.put(image_id(3), Image { ..image("third"), rejected_for: ["A"] })
  state.passes.put(("T1", 2), Pass {
    opened_by: "olga",
    opened_at: Moment.epoch(),
    log: ["A", "B", "D", "D"],
  })

  state.images.put(rescan_id(1), image("unlabeled"))
  state.images.put(rescan_id(2), image("labeled", ["B"]))
  state.images.put(rescan_id(3), image("third"))
  state.images.put(rescan_id(4), image("doubled", ["A", "B"]))
  state.images.put(rescan_id(5), image("in a stretch"))
  state.images.put(rescan_id(6), image("after a stretch"))
  state.passes.put(("T1", 4), Pass {
    opened_by: "olga",
    opened_at: Moment.epoch(),
    is_deleted: true,
  })

  state.conflicts.put("A", conflict([3]))
  state.decisions.put(("A", 1), decision())
  state.sign_offs.put(("T1", 1), sign_off(1, 1, []))
  state
}

// Returns the name of the rule that someone in this role breaks by this edit of the sample, if any.
fn broken_rule(role: Role, make_edit: fn(edit State)) -> Text? {
  broken_rule_in(sample_state(), role, make_edit)
}

fn broken_rule_in(before: State, role: Role, make_edit: fn(edit State)) -> Text? {
  var after = copy before, tx = saved_state.fake_tx("someone", Moment.epoch(), role.rank)
  make_edit(edit after)
  saved_state.run_rules(before, after, edit tx)
  tx.broken_rule.map(rule => "{rule.text()}")
}

test "a pass is never removed" {
  expect broken_rule(:admin, state => state.passes.remove(("T1", 1))) == "a pass is never removed"
}

test "no image is discarded or replaced" {
  rule = "no image is discarded or replaced"
  expect broken_rule(:admin, state => state.images.remove(image_id(1))) == rule
  expect broken_rule(:admin, state => state.images.put(image_id(1), image("other"))) == rule
  expect broken_rule(:admin, state => state.images.put(rescan_id(9), image("other"))) is none
}

test "an aligned pass never changes" {
  expect broken_rule(
    :admin,
    state => _ = state.passes.update(("T1", 1), pass => pass.log.push("B")),
  ) == "an aligned pass never changes"
}

fn set_deleted(edit state: State, number: Int, is_deleted: Bool) {
  expect state.passes.update(("T1", number), pass => { pass.is_deleted = is_deleted })
}

fn add_report(edit state: State, number: Int) {
  report = Report { round: 2, aligned_at: Moment.epoch(), stretches: [] }
  expect state.passes.update(("T1", number), pass => { pass.report = report })
}

test "only an open pass is deleted" {
  expect broken_rule(:operator, state => set_deleted(edit state, 2, true)) is none
  expect broken_rule(:admin, state => set_deleted(edit state, 1, true))
    == "an aligned pass never changes"
}

test "a deleted pass never changes" {
  rule = "a deleted pass never changes"
  expect broken_rule(:admin, state => set_deleted(edit state, 4, false)) == rule
  expect broken_rule(:admin, state => add_report(edit state, 4)) == rule
}

// Deletes pass 2 along with an edit that's allowed by itself.
fn expect_refused_with_deletion(make_edit: fn(edit State)) {
  expect broken_rule(:admin, make_edit) is none
  broken = broken_rule(:admin, state => {
    make_edit(edit state)
    set_deleted(edit state, 2, true)
  })

  expect broken == "deleting a pass changes nothing else"
}

test "deleting a pass changes nothing else" {
  pass = Pass { opened_by: "olga", opened_at: Moment.epoch() }
  sighting = Sighting { first_round: 1, last_round: 1 }
  expect_refused_with_deletion(state => add_report(edit state, 2))
  expect_refused_with_deletion(state => state.passes.put(("T1", 3), pass))
  expect_refused_with_deletion(state => state.trays.put("T1", Tray { logged: 1, rounds: 2 }))
  expect_refused_with_deletion(state => state.sightings.put(("T1", "B"), sighting))
  expect_refused_with_deletion(state => state.images.put(image_id(1), image("first")))
  expect_refused_with_deletion(state => state.conflicts.remove("A"))
  expect_refused_with_deletion(state => state.revise("A"))
  expect_refused_with_deletion(state => state.decisions.put(("A", 2), decision()))
  expect_refused_with_deletion(state => state.sign_offs.put(("T1", 2), sign_off(1, 1, [])))
}

test "only an open pass takes a new image" {
  id = each(image_id(9), ImageId { tray: "T1", pass: each(3, 4), position: 1 })
  expect broken_rule(:admin, state => state.images.put(id, image("late")))
    == "only an open pass takes a new image"
}

fn set_link(edit state: State, id: ImageId, envelope: EnvelopeNumber, basis: Basis) {
  expect state.images.update(id, it => { it.link = Link { envelope, basis } })
}

// Returns the rule that's broken by aligning pass 2, and linking its image at this position.
fn rule_broken_by_link(position: Int, envelope: EnvelopeNumber, basis: Basis) -> Text? {
  held = Stretch { entries: Span { start: 2, end: 2 }, images: Span { start: 4, end: 5 } }
  report = Report { round: 2, aligned_at: Moment.epoch(), stretches: [held] }
  broken_rule(:operator, state => {
    _ = state.passes.update(("T1", 2), pass => { pass.report = report })
    set_link(edit state, rescan_id(position), envelope, basis)
  })
}

const link_rule = "an automatic link agrees with its pass, barcodes and rejections"

test rule_broken_by_link {
  1, "A", :order   => none
  2, "B", :barcode => none
  3, "B", :order   => none
  6, "B", :order   => none
  1, "C", :order   => link_rule  // C isn't in the log.
  1, "D", :order   => link_rule  // D is in it twice.
  1, "A", :barcode => link_rule  // A guess can't pass for a barcode,
  2, "B", :order   => link_rule  // nor a barcode for a guess.
  2, "A", :barcode => link_rule  // It shows B.
  3, "A", :order   => link_rule  // Another upload of its file was rejected for A.
  4, "A", :barcode => link_rule  // It shows B too.
  5, "B", :order   => link_rule  // It's in a stretch.
}

// Returns the rule that's broken by aligning pass 2 and guessing that its first image is A, if this
// is another upload of that file.
fn rule_broken_by_guess(pass: Int, barcodes: Barcodes, basis: Basis?) -> Text? {
  var before = sample_state()
  other = Image {
    ..image("unlabeled", barcodes),
    link: basis.map(it => Link { envelope: "A", basis: it }),
  }

  before.passes.put(("T1", 3), Pass { opened_by: "olga", opened_at: Moment.epoch() })
  before.images.put(ImageId { tray: "T1", pass, position: 9 }, other)
  report = Report { round: 2, aligned_at: Moment.epoch(), stretches: [] }
  broken_rule_in(before, :operator, state => {
    _ = state.passes.update(("T1", 2), it => { it.report = report })
    set_link(edit state, rescan_id(1), "A", :order)
  })
}

const guess_rule = "no guess beats a barcode on the same file"

test rule_broken_by_guess {
  1, ["A"], none        => none
  3, ["B"], none        => none  // Its pass is still open.
  1, ["B"], :supervisor => none
  1, ["B"], none        => guess_rule
  1, ["A", "B"], none   => guess_rule
}

test "a link is only made automatically as its pass is aligned" {
  id = each(rescan_id(1), image_id(2))
  expect broken_rule(:admin, state => set_link(edit state, id, "A", :order)) == link_rule
  expect broken_rule(:supervisor, state => set_link(edit state, id, "A", :supervisor)) is none
}

test "a rescan never changes a tray's count" {
  rule = "a rescan never changes a tray's count"
  expect broken_rule(:admin, state => state.trays.put("T1", Tray { logged: 2, rounds: 2 })) == rule
  expect broken_rule(:admin, state => state.trays.remove("T1")) == rule
  expect broken_rule(:admin, state => state.trays.put("T1", Tray { logged: 1, rounds: 2 })) is none
}

test "a logged envelope is never forgotten" {
  expect broken_rule(:admin, state => state.sightings.remove(("T1", "A")))
    == "a logged envelope is never forgotten"
}

test "a file belongs to at most one envelope" {
  expect broken_rule(:admin, state => state.images.put(rescan_id(9), linked("first", "B")))
    == "a file belongs to at most one envelope"
  expect broken_rule(:admin, state => state.images.put(rescan_id(9), linked("first", "A"))) is none
  expect broken_rule(:admin, state => state.images.put(rescan_id(9), linked("other", "B"))) is none
}

test "no file is both linked to an envelope and rejected for it" {
  rule = "no file is both linked to an envelope and rejected for it"
  id = each(image_id(3), rescan_id(3))
  expect broken_rule(:admin, state => set_link(edit state, id, "A", :supervisor)) == rule
  expect broken_rule(:admin, state => set_link(edit state, id, "B", :supervisor)) is none

  resent = Image { ..image("first"), rejected_for: ["A"] }
  expect broken_rule(:admin, state => state.images.put(rescan_id(9), resent)) == rule
}

test "only a supervisor changes a link or settles a conflict" {
  rule = "only a supervisor changes a link or settles a conflict"
  role = each(Role.all)
  expected: Text? = if role is :clerk | :operator { rule } else { none }
  expect broken_rule(role, state => state.images.put(image_id(1), image("first"))) == expected
  expect broken_rule(role, state => state.images.put(image_id(1), linked("first", "B"))) == expected
  expect broken_rule(role, state => state.conflicts.remove("A")) == expected
}

test "nobody below a supervisor forges or erases a ruling" {
  rule = "only a supervisor changes a link or settles a conflict"
  role = each(Role.all)
  expected: Text? = if role is :clerk | :operator { rule } else { none }
  by_hand = Link { envelope: "B", basis: :supervisor }
  edited = each(
    Image { ..image("third"), link: by_hand, rejected_for: ["A"] },
    image("third"),
    Image { ..image("third"), rejected_for: ["A", "B"] },
  )

  expect broken_rule(role, state => state.images.put(image_id(3), edited)) == expected
  expect broken_rule(role, state => state.conflicts.put("A", conflict([]))) == expected
  expect broken_rule(role, state => state.conflicts.put("A", conflict([1]))) == expected
  expect broken_rule(role, state => state.decisions.put(("A", 2), decision())) == expected
}

test "an operator's pass may open a conflict, or add to one" {
  expect broken_rule(:operator, state => state.conflicts.put("A", conflict([3, 1]))) is none
  expect broken_rule(:operator, state => state.conflicts.put("B", conflict([]))) is none
}

test "a decision stays on record" {
  expect broken_rule(:admin, state => state.decisions.remove(("A", 1)))
    == "a decision stays on record"
}

test "a sign-off stays on record" {
  rule = "a sign-off stays on record"
  expect broken_rule(:admin, state => state.sign_offs.remove(("T1", 1))) == rule
  expect broken_rule(:admin, state => state.sign_offs.put(("T1", 1), sign_off(1, 0, ["A"]))) == rule
}

test "only a supervisor signs off" {
  role = each(Role.all)
  expected: Text? = if role is :clerk | :operator { "only a supervisor signs off" } else { none }
  expect broken_rule(role, state => state.sign_offs.put(("T1", 2), sign_off(1, 1, []))) == expected
}

fn rule_broken_by_count(round: Int, hand_count: Int, set_aside: List<EnvelopeNumber>) -> Text? {
  var before = sample_state()
  before.trays.put("T1", Tray { logged: 1, rounds: 2 })
  before.sightings.put(("T1", "B"), Sighting { first_round: 2, last_round: 2 })
  broken_rule_in(before, :supervisor, state => {
    state.sign_offs.put(("T1", 2), sign_off(round, hand_count, set_aside))
  })
}

const count_rule = "a sign-off's count matches its tray"

test rule_broken_by_count {
  2, 2, []         => none
  2, 0, ["A", "B"] => none
  1, 2, []         => count_rule  // A pass was aligned since.
  2, 1, []         => count_rule  // B counts too, though only a rescan logged it.
  2, 1, ["Z"]      => count_rule
  2, 0, ["A", "A"] => count_rule
}

test "a pass is aligned in a new round" {
  rule = "a pass is aligned in a new round"
  report = Report { round: 1, aligned_at: Moment.epoch(), stretches: [] }
  expect broken_rule(:admin, state => _ =
      state.passes.update(("T1", 2), it => { it.report = report }))
    == rule
  expect broken_rule(:admin, state => state.trays.put("T1", Tray { logged: 1, rounds: 0 })) == rule
}
