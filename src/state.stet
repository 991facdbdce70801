// The stored data, and the rules that it follows. Rows are kept in memory, and each change is
// synced to a log on disk before its response is sent.
part invariants

import error
import json { Json }
import server/attachments
import server/saved_state { Tx }
import server/store
import ./access { Role }
import ./alignment { Barcodes, max_pass_size }
import ./names { EnvelopeNumber }
import ./review { Stretch }

// One run of a tray through the sorter. Its log is empty until that's uploaded, and it has no
// report until it's aligned. A deleted pass keeps its row, so that its number stays taken.
pub data Pass {
  opened_by: Text,
  opened_at: Moment,
  log: List<EnvelopeNumber> = [],
  report: Report? = none,
  is_deleted: Bool = false,
}

// A tray's rounds number its passes in the order that they were aligned, from 1. That may not be
// the order that they were opened in. `resent` has each envelope whose picture, linked or disputed,
// is a file that had already been aligned. It's empty in older data, which so keeps its effect.
pub data Report {
  round: Int,
  aligned_at: Moment,
  stretches: List<Stretch>,
  resent: List<EnvelopeNumber> = [],
}

// A tray that has an aligned pass. `logged` counts the distinct envelopes in the first one's log.
pub data Tray { logged: Int, rounds: Int }

// When a tray's logs have listed an envelope.
pub data Sighting { first_round: Int, last_round: Int }

pub data SightingIndexes { envelope: store.Index<Text> }

pub SightingIndexes is store.Indexes<(Text, EnvelopeNumber), Sighting> {
  fn add_keys(edit self, key: (Text, EnvelopeNumber), _sighting: Sighting) { @envelope.add(key.1) }
}

// An image's position in its pass counts from 1.
pub data ImageId { tray: Text, pass: Int, position: Int }
pub ImageId is Json, Ordered

// What an operator uploaded.
pub data Upload { file: attachments.File, media_type: Text, barcodes: Barcodes }

// What a link rests on, from the weakest to the strongest.
pub type Basis = order | barcode | supervisor
pub Basis is Json

pub data Link { envelope: EnvelopeNumber, basis: Basis }

// An image has room for only one link, and no other table says whose it is. `rejected_for` has
// the envelopes that a supervisor has said it doesn't show.
pub data Image { upload: Upload, link: Link? = none, rejected_for: List<EnvelopeNumber> = [] }

pub fn Image.shows_other_than(self, envelope: Str) -> Bool {
  @upload.barcodes.any(barcode => barcode != envelope)
}

// A file is known by its hash. The first three have only the linked images, and the next two only
// those that are linked by more than their order.
pub data ImageIndexes {
  envelope: store.Index<Text>,
  file: store.Index<Text>,
  file_and_envelope: store.Index<(Text, Text)>,
  sure_envelope: store.Index<Text>,
  file_and_sure_envelope: store.Index<(Text, Text)>,
  file_and_rejection: store.Index<(Text, Text)>,
  labeled_file: store.Index<Text>,
  uploaded_file: store.Index<Text>,
}

pub ImageIndexes is store.Indexes<ImageId, Image> {
  fn add_keys(edit self, _id: ImageId, image: Image) {
    // A proof can't follow the loop below, so these say which keys the lookups find a row by.
    claim every key: Text {
      @envelope.has(key) == ((old @envelope).has(key) or image.is_linked_to(key))
    }

    claim every key: Text {
      @file.has(key)
        == ((old @file).has(key) or image.link is not none and image.upload.file.sha256 == key)
    }

    claim every key: (Text, Text) {
      @file_and_rejection.has(key)
        == ((old @file_and_rejection).has(key)
          or image.upload.file.sha256 == key.0 and image.rejected_for.any(it => it == key.1))
    }

    claim every key: Text {
      @sure_envelope.has(key)
        == ((old @sure_envelope).has(key)
          or image.is_linked_to(key) and image.link?.basis != :order)
    }

    claim every key: (Text, Text) {
      @file_and_sure_envelope.has(key)
        == ((old @file_and_sure_envelope).has(key)
          or image.upload.file.sha256 == key.0
            and image.is_linked_to(key.1)
            and image.link?.basis != :order)
    }

    claim every key: Text {
      @labeled_file.has(key)
        == ((old @labeled_file).has(key)
          or image.upload.barcodes.size > 0 and image.upload.file.sha256 == key)
    }

    claim every key: Text {
      @uploaded_file.has(key) == ((old @uploaded_file).has(key) or image.upload.file.sha256 == key)
    }

    file = image.upload.file.sha256
    @uploaded_file.add(file)
    for envelope in image.rejected_for { @file_and_rejection.add((file, envelope)) }
    if not image.upload.barcodes.is_empty() { @labeled_file.add(file) }
    link = image.link else return
    @envelope.add(link.envelope)
    @file.add(file)
    @file_and_envelope.add((file, link.envelope))
    if link.basis is :order { return }
    @sure_envelope.add(link.envelope)
    @file_and_sure_envelope.add((file, link.envelope))
  }
}

// Passes disagree about an envelope. `disputed` has the images that were left unlinked because of
// what their files are already known to be.
pub data Conflict { opened_at: Moment, disputed: List<ImageId> = [] }

// A supervisor's ruling on which images show an envelope. It has their name too, since their
// account may be removed.
pub data Decision {
  member_id: Text,
  member_name: Text,
  decided_at: Moment,
  kept: List<ImageId>,
  rejected: List<ImageId>,
  note: Text,
}

pub Decision is Json

// A supervisor's word that they counted a tray, whose last round was then `round`. `set_aside` is
// sorted, and has no repeats.
pub data SignOff {
  round: Int,
  member_id: Text,
  member_name: Text,
  signed_at: Moment,
  hand_count: Int,
  set_aside: List<EnvelopeNumber>,
  note: Text,
}

pub type State {
  pub passes: store.Table<(Text, Int), Pass> = store.Table(),  // by tray and number, from 1
  pub trays: store.Table<Text, Tray> = store.Table(),
  pub sightings: store.Table<(Text, EnvelopeNumber), Sighting, store.InMemory, SightingIndexes> =
    store.Table(),
  pub images: store.Table<ImageId, Image, store.InMemory, ImageIndexes> = store.Table(),
  pub conflicts: store.Table<EnvelopeNumber, Conflict> = store.Table(),
  pub revisions: store.Table<EnvelopeNumber, Int> = store.Table(),
  pub decisions: store.Table<(EnvelopeNumber, Int), Decision> = store.Table(),  // by revision
  pub sign_offs: store.Table<(Text, Int), SignOff> = store.Table(),  // by tray and number, from 1
}

pub State is store.Tables

// Fails with 404 if there's no such pass, or it was deleted.
pub fn State.pass(self, tray: Str, number: Int) -> Pass {
  pass = error.found(@passes.get((tray, number)))
  if pass.is_deleted { fail error.not_found() }
  pass
}

// Fails with 409 if the pass is aligned and so can't change, and 404 if it's missing or deleted.
pub fn State.check_open(self, tray: Str, number: Int) {
  if @passes.read((tray, number), pass => pass.report is not none) == true {
    fail error.conflict("This pass is already aligned. Open another.", code: "pass_aligned")
  }

  if not @is_open(tray, number) { fail error.not_found() }
}

// Whether the pass exists, and is neither aligned nor deleted.
fn State.is_open(self, tray: Str, number: Int) -> Bool {
  @passes.read((tray, number), pass => pass.report is none and not pass.is_deleted) == true
}

// A tray exists while it has a pass that isn't deleted.
pub fn State.has_tray(self, tray: Str) -> Bool {
  claim result == any key: (Text, Int) { key.0 == tray and @passes.row(key)?.is_deleted == false }

  @passes.all().under(tray).any(row => row.read(pass => not pass.is_deleted))
}

// In the order of their positions.
pub fn State.images_in(self, tray: Str, pass: Int) -> List<(ImageId, Image)> {
  (first, last) =
    (ImageId { tray, pass, position: 1 }, ImageId { tray, pass, position: max_pass_size })
  @images.all().from(first).through(last).to_list()
}

// Whether the pass's images are at positions 1 to `expected.size`, and have these barcodes.
pub fn State.has_barcodes(self, tray: Str, pass: Int, expected: [Barcodes]) -> Bool {
  require expected.size <= max_pass_size
  claim result == @is_whole_pass(tray, pass, expected)

  for i in 0..max_pass_size {
    saved = @images.read(ImageId { tray, pass, position: i + 1 }, image => image.upload.barcodes)
    if saved != expected.get(i) { return false }
  }

  true
}

// The images that are linked to this envelope.
pub fn State.images_of(self, envelope: Str) -> List<(ImageId, Image)> {
  claim every (id, image) in result {
    identical(@images.row(id), some(image)) and image.is_linked_to(envelope)
  }

  claim every id: ImageId {
    if @is_linked(id, envelope) {
      any row in result { row.0 == id }
    }
  }

  @images.all_with_key(it => it.envelope, envelope).to_list()
}

pub fn State.has_image(self, envelope: Str) -> Bool {
  claim result == @has_linked_image(envelope)

  @images.count_by(it => it.envelope, envelope) > 0
}

// Whether the envelope has an image by a barcode or by a supervisor.
pub fn State.has_sure_image(self, envelope: Str) -> Bool {
  claim result == @has_sure_link(envelope)

  @images.count_by(it => it.sure_envelope, envelope) > 0
}

// The envelope that this image's file is linked to, by this upload of it or by another.
pub fn State.holder_of(self, image: Image) -> EnvelopeNumber? {
  claim if result is some(holder) {
    @holds_file(holder, image.upload.file.sha256)
  } else {
    every id: ImageId {
      if @has_file(id, image.upload.file.sha256) { @images.row(id)?.link is none }
    }
  }

  copies = @images.all_with_key(it => it.file, image.upload.file.sha256).limit(1).values()
  copies.first()?.link?.envelope
}

// Whether a supervisor has said that this image's file doesn't show the envelope.
pub fn State.is_rejected(self, image: Image, envelope: Str) -> Bool {
  claim result == @rejects_file(envelope, image.upload.file.sha256)

  @images.count_by(it => it.file_and_rejection, (image.upload.file.sha256, envelope)) > 0
}

// Whether the envelope has this image's file by a barcode or by a supervisor.
pub fn State.is_confirmed(self, image: Image, envelope: Str) -> Bool {
  claim result == @confirms_file(envelope, image.upload.file.sha256)

  @images.count_by(it => it.file_and_sure_envelope, (image.upload.file.sha256, envelope)) > 0
}

// Whether the envelope has had a decision, and the newest one didn't keep this image's file. A
// decision unlinks all that it doesn't keep, so only the newest one's links are a supervisor's.
pub fn State.is_decided_without(self, image: Image, envelope: EnvelopeNumber) -> Bool {
  claim if @is_decided(envelope) { result or @confirms_file(envelope, image.upload.file.sha256) }

  if @decisions.count_under(envelope) == 0 { return false }
  @images
    .all_with_key(it => it.file_and_sure_envelope, (image.upload.file.sha256, envelope))
    .values()
    .all(sure => sure.link?.basis != :supervisor)
}

// Whether an aligned pass has this image's file with a barcode that isn't the envelope's.
pub fn State.has_other_barcode(self, image: Image, envelope: Str) -> Bool {
  claim result == @is_read_as_other(envelope, image.upload.file.sha256)

  @images.all_with_key(it => it.labeled_file, image.upload.file.sha256).keys().any(id => {
    @images.read(id, labeled => labeled.shows_other_than(envelope)) == true
      and @is_in_aligned_pass(id)
  })
}

// Whether an aligned pass of any tray has this image's file, linked or not.
pub fn State.has_aligned_copy(self, image: Image) -> Bool {
  claim result == @is_aligned_file(image.upload.file.sha256)

  @images
    .all_with_key(it => it.uploaded_file, image.upload.file.sha256)
    .any(row => @is_in_aligned_pass(row.key()))
}

fn State.is_in_aligned_pass(self, id: ImageId) -> Bool {
  @passes.read((id.tray, id.pass), pass => pass.report is not none) == true
}

// This goes up whenever the envelope's images or its conflict change, so that a supervisor can't
// rule on a view that's out of date.
pub fn State.revision(self, envelope: EnvelopeNumber) -> Int { @revisions.get(envelope) else 0 }

pub fn State.revise(edit self, envelope: EnvelopeNumber) {
  @revisions.put(envelope, @revision(envelope) + 1)
}

// This goes up with each aligned pass and each sign-off, so that a supervisor can't sign off on a
// view that's out of date.
pub fn State.tray_revision(self, tray: Str) -> Int {
  (@trays.get(tray)?.rounds else 0) + @sign_offs.count_under(tray)
}

pub fn State.last_sign_off(self, tray: Str) -> SignOff? {
  @sign_offs.get((tray, @sign_offs.count_under(tray)))
}

// The last sign-off stands until another of the tray's passes is aligned.
pub fn State.standing_sign_off(self, tray: Str) -> SignOff? {
  last = try @last_sign_off(tray)
  if @trays.get(tray)?.rounds == last.round { some(last) } else { none }
}

// Whether the sign-off is of the tray's last round, and its count and what it sets aside add up to
// the tray's envelopes.
pub fn State.matches_count(self, tray: Str, signed: SignOff) -> Bool {
  @trays.get(tray)?.rounds == signed.round
    and signed.hand_count == @sightings.count_under(tray) - signed.set_aside.size
    and signed.set_aside.all(envelope => @sightings.has((tray, envelope)))
    and every i in 1..signed.set_aside.size { signed.set_aside[i - 1] < signed.set_aside[i] }
}

pub const database = saved_state.Database<State>.new()

pub State is saved_state.Stored {
  keeps_members = true
  keeps_files = true

  // This runs after every change, whichever route made it. If a rule is broken, nothing is saved.
  fn rules(before: State, after: State, edit tx: Tx) {
    // A new table won't compile until it's listed here.
    State { passes, trays, sightings, images, conflicts, revisions, decisions, sign_offs } = after

    // Even a deleted pass keeps its row, so no other pass can take its number.
    passes_stay = passes.all_changes(before.passes, (_, _, pass) => pass is not none)
    kept_passes_stay = tx.keeps_rule("a pass is never removed", passes_stay)
    proved require kept_passes_stay

    only_open_passes_change = passes.all_old_rows(before.passes, pass => pass.report is none)
    kept_only_open_passes_change =
      tx.keeps_rule("an aligned pass never changes", only_open_passes_change)
    proved require kept_only_open_passes_change

    deletions_stay = passes.all_old_rows(before.passes, pass => not pass.is_deleted)
    kept_deletions_stay = tx.keeps_rule("a deleted pass never changes", deletions_stay)
    proved require kept_deletions_stay

    only_deletes = passes.all_changes(before.passes, (key, _, pass) => {
      if pass?.is_deleted != true { return true }
      pass?.report is none
        and passes.all_changes(before.passes, (other, _, _) => other == key)
        and trays.all_changes(before.trays, (_, _, _) => false)
        and sightings.all_changes(before.sightings, (_, _, _) => false)
        and images.all_changes(before.images, (_, _, _) => false)
        and conflicts.all_changes(before.conflicts, (_, _, _) => false)
        and revisions.all_changes(before.revisions, (_, _, _) => false)
        and decisions.all_changes(before.decisions, (_, _, _) => false)
        and sign_offs.all_changes(before.sign_offs, (_, _, _) => false)
    })

    kept_only_deletes = tx.keeps_rule("deleting a pass changes nothing else", only_deletes)
    proved require kept_only_deletes

    counts_stay = trays.all_changes(before.trays, (_, earlier, tray) => {
      earlier is none or earlier?.logged == tray?.logged
    })

    kept_counts_stay = tx.keeps_rule("a rescan never changes a tray's count", counts_stay)
    proved require kept_counts_stay

    sightings_stay =
      sightings.all_changes(before.sightings, (_, _, sighting) => sighting is not none)
    kept_sightings_stay = tx.keeps_rule("a logged envelope is never forgotten", sightings_stay)
    proved require kept_sightings_stay

    images_stay = images.all_changes(before.images, (_, earlier, image) => {
      earlier is none or earlier?.upload == image?.upload
    })

    kept_images_stay = tx.keeps_rule("no image is discarded or replaced", images_stay)
    proved require kept_images_stay

    only_open_passes_grow = images.all_changes(before.images, (id, earlier, _) => {
      earlier is not none or after.is_open(id.tray, id.pass)
    })

    kept_only_open_passes_grow =
      tx.keeps_rule("only an open pass takes a new image", only_open_passes_grow)
    proved require kept_only_open_passes_grow

    links_are_founded = images.all_changes(before.images, (id, earlier, changed) => {
      image = changed else return true
      link = image.link else return true
      if link.basis is :supervisor or earlier?.link == link { return true }
      before.is_open(id.tray, id.pass)
        and passes.read((id.tray, id.pass), pass => pass_allows(pass, id, link)) == true
        and barcodes_allow(image.upload.barcodes, link)
        and not before.is_rejected(image, link.envelope)
    })

    kept_links_are_founded = tx.keeps_rule(
      "an automatic link agrees with its pass, barcodes and rejections",
      links_are_founded,
    )
    proved require kept_links_are_founded

    guesses_yield = images.all_changes(before.images, (_, earlier, changed) => {
      image = changed else return true
      link = image.link else return true
      if link.basis is not :order or earlier?.link == link { return true }
      after.is_confirmed(image, link.envelope) or not after.has_other_barcode(image, link.envelope)
    })

    tx.guard_rule("no guess beats a barcode on the same file", guesses_yield)

    one_envelope_each = images.all_changes(before.images, (_, _, changed) => {
      image = changed else return true
      link = image.link else return true
      file = image.upload.file.sha256
      images.count_by(it => it.file, file)
        == images.count_by(it => it.file_and_envelope, (file, link.envelope))
    })

    tx.guard_rule("a file belongs to at most one envelope", one_envelope_each)

    // This looks only at what's added, so that an older row that breaks it can still be ruled on.
    rulings_agree = images.all_changes(before.images, (_, earlier, changed) => {
      image = changed else return true
      if image.link is some(link) and earlier?.link != link {
        if after.is_rejected(image, link.envelope) { return false }
      }

      image.rejected_for.all(envelope => {
        (earlier?.rejected_for else []).has(envelope) or after.holder_of(image) != envelope
      })
    })

    tx.guard_rule("no file is both linked to an envelope and rejected for it", rulings_agree)

    only_adds = images.all_changes(
      before.images,
      (_, earlier, image) => overrules_nothing(earlier, image),
    )
      and conflicts.all_changes(
        before.conflicts,
        (_, earlier, conflict) => settles_nothing(earlier, conflict),
      )
      and decisions.all_changes(before.decisions, (_, _, _) => false)
    is_permitted = tx.role >= Role.supervisor.rank or only_adds
    tx.guard_rule("only a supervisor changes a link or settles a conflict", is_permitted)

    decisions_stay = decisions.all_old_rows(before.decisions, _ => false)
    kept_decisions_stay = tx.keeps_rule("a decision stays on record", decisions_stay)
    proved require kept_decisions_stay

    sign_offs_stay = sign_offs.all_old_rows(before.sign_offs, _ => false)
    kept_sign_offs_stay = tx.keeps_rule("a sign-off stays on record", sign_offs_stay)
    proved require kept_sign_offs_stay

    supervisors_sign =
      sign_offs.all_changes(before.sign_offs, (_, _, _) => tx.role >= Role.supervisor.rank)
    kept_supervisors_sign = tx.keeps_rule("only a supervisor signs off", supervisors_sign)
    proved require kept_supervisors_sign

    counts_match = sign_offs.all_changes(before.sign_offs, (key, _, changed) => {
      signed = changed else return true
      after.matches_count(key.0, signed)
    })

    kept_counts_match = tx.keeps_rule("a sign-off's count matches its tray", counts_match)
    proved require kept_counts_match

    // So no sign-off covers a pass that's aligned after it.
    rounds_go_up = trays.all_changes(before.trays, (_, earlier, tray) => {
      (earlier?.rounds else 0) <= (tray?.rounds else 0)
    })
      and passes.all_changes(before.passes, (key, _, pass) => {
        round = pass?.report?.round else return true
        round > (before.trays.get(key.0)?.rounds else 0)
      })

    kept_rounds_go_up = tx.keeps_rule("a pass is aligned in a new round", rounds_go_up)
    proved require kept_rounds_go_up

    // These never run. They're proved for every route, and invariants.stet says what they mean.
    if not tx.skips_proof {
      proved require if before.has_one_envelope_per_file() { after.has_one_envelope_per_file() }
      proved require if before.links_only_aligned_passes() { after.links_only_aligned_passes() }
      proved require if before.links_only_aligned_passes() { is_permitted }
      proved require if before.links_only_aligned_passes() {
        after.adds_no_contradicted_guess(before)
      }

      proved require if before.links_only_aligned_passes() and before.has_one_envelope_per_file() {
        after.holds_guesses_after_decisions(before)
          and after.holds_guesses_out_of_order(before)
          and after.releases_no_guess(before)
      }

      proved require after.adds_only_certain_links(before)
      proved require if before.trays_match_logs() { after.trays_match_logs() }
    }
  }
}

// Whether the pass is aligned, logs the envelope once, and reports no problem around this image.
pub fn pass_allows(pass: Pass, id: ImageId, link: Link) -> Bool {
  report = pass.report else return false
  pass.log.count(entry => entry == link.envelope) == 1
    and report.stretches.all(held => not (held.images.start < id.position <= held.images.end))
}

// Whether the image shows no other envelope's barcode, and the link says truly what it rests on.
pub fn barcodes_allow(barcodes: Barcodes, link: Link) -> Bool {
  barcodes.all(barcode => barcode == link.envelope)
    and (link.basis is :order) == barcodes.is_empty()
}

// Whether an edit leaves an image's link and rejections alone, but for adding an automatic link.
fn overrules_nothing(earlier: Image?, image: Image?) -> Bool {
  if (image?.rejected_for else []) != (earlier?.rejected_for else []) { return false }
  if earlier?.link is some(link) { image?.link == link } else { image?.link?.basis != :supervisor }
}

// Whether an edit only opens a conflict, or adds to its disputed images.
fn settles_nothing(earlier: Conflict?, changed: Conflict?) -> Bool {
  was = earlier else return true
  conflict = changed else return false
  conflict.opened_at == was.opened_at
    and conflict.disputed.first_items(was.disputed.size) == was.disputed
}
