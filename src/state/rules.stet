// The rules that every change to the tables has to pass. Each is checked as the server runs, and is
// written in one of two ways:
// - With `keeps_rule` and `proved require`, if it's also proved that no route breaks it, whatever
//   rows were saved before.
// - With `guard_rule`, if it has no such proof. Its comment says what's proved in its place.
//
// A rule's function has to be `inline`, or the proofs can't follow it.
part of state

pub State is saved_state.Stored {
  keeps_members = true
  keeps_files = true

  // This runs after every change, whichever route made it. If a rule is broken, nothing is saved,
  // and the log names the first such rule.
  fn rules(before: State, after: State, edit tx: Tx) {
    var kept = tx.keeps_rule("a pass is never removed", passes_stay(before, after))
    proved require kept

    kept = tx.keeps_rule("an aligned pass never changes", aligned_passes_stay(before, after))
    proved require kept

    kept = tx.keeps_rule("a deleted pass never changes", deleted_passes_stay(before, after))
    proved require kept

    kept = tx.keeps_rule("deleting a pass changes nothing else", deletion_is_alone(before, after))
    proved require kept

    kept = tx.keeps_rule("a rescan never changes a tray's count", counts_stay(before, after))
    proved require kept

    kept = tx.keeps_rule("a logged envelope is never forgotten", sightings_stay(before, after))
    proved require kept

    kept = tx.keeps_rule("no image is discarded or replaced", images_stay(before, after))
    proved require kept

    kept =
      tx.keeps_rule("only an open pass takes a new image", only_open_passes_grow(before, after))
    proved require kept

    kept = tx.keeps_rule(
      "an automatic link agrees with its pass, barcodes and rejections",
      links_are_founded(before, after),
    )
    proved require kept

    // The proof is of `adds_no_contradicted_guess`, below.
    tx.guard_rule("no guess beats a barcode on the same file", guesses_yield(before, after))

    // The proof is of `has_one_envelope_per_file`, below.
    tx.guard_rule("a file belongs to at most one envelope", one_envelope_each(before, after))

    // Nothing proves this.
    tx.guard_rule(
      "no file is both linked to an envelope and rejected for it",
      rulings_agree(before, after),
    )

    // This is proved below, given that no open pass had a link.
    tx.guard_rule(
      "only a supervisor changes a link or settles a conflict",
      is_permitted(before, after, tx.role),
    )

    kept = tx.keeps_rule("a decision stays on record", decisions_stay(before, after))
    proved require kept

    kept = tx.keeps_rule("a sign-off stays on record", sign_offs_stay(before, after))
    proved require kept

    kept = tx.keeps_rule("only a supervisor signs off", supervisors_sign(before, after, tx.role))
    proved require kept

    kept = tx.keeps_rule("a sign-off's count matches its tray", counts_match(before, after))
    proved require kept

    kept = tx.keeps_rule("a pass is aligned in a new round", rounds_go_up(before, after))
    proved require kept

    // These never run. They're proved for every route, and invariants.stet says what they mean.
    if not tx.skips_proof {
      proved require if before.has_one_envelope_per_file() { after.has_one_envelope_per_file() }
      proved require if before.links_only_aligned_passes() { after.links_only_aligned_passes() }
      proved require if before.links_only_aligned_passes() { is_permitted(before, after, tx.role) }
      proved require if before.links_only_aligned_passes() {
        after.adds_no_contradicted_guess(before)
      }

      proved require if before.links_only_aligned_passes() and before.has_one_envelope_per_file() {
        after.holds_guesses_after_decisions(before)
          and after.holds_guesses_out_of_order(before)
          and after.releases_no_guess(before)
      }

      proved require after.adds_only_certain_links(before)
      proved require if before.trays_match_logs() { after.trays_match_logs() }
    }
  }
}

// ## Passes and trays

// Even a deleted pass keeps its row, so no other pass can take its number.
inline fn passes_stay(before: State, after: State) -> Bool {
  after.passes.all_changes(before.passes, (_, _, pass) => pass is not none)
}

inline fn aligned_passes_stay(before: State, after: State) -> Bool {
  after.passes.all_old_rows(before.passes, pass => pass.report is none)
}

inline fn deleted_passes_stay(before: State, after: State) -> Bool {
  after.passes.all_old_rows(before.passes, pass => not pass.is_deleted)
}

inline fn deletion_is_alone(before: State, after: State) -> Bool {
  // A new table won't compile until it's listed here.
  State { passes, trays, sightings, images, conflicts, revisions, decisions, sign_offs } = after
  passes.all_changes(before.passes, (key, _, pass) => {
    if pass?.is_deleted != true { return true }
    pass?.report is none
      and passes.all_changes(before.passes, (other, _, _) => other == key)
      and trays.all_changes(before.trays, (_, _, _) => false)
      and sightings.all_changes(before.sightings, (_, _, _) => false)
      and images.all_changes(before.images, (_, _, _) => false)
      and conflicts.all_changes(before.conflicts, (_, _, _) => false)
      and revisions.all_changes(before.revisions, (_, _, _) => false)
      and decisions.all_changes(before.decisions, (_, _, _) => false)
      and sign_offs.all_changes(before.sign_offs, (_, _, _) => false)
  })
}

inline fn counts_stay(before: State, after: State) -> Bool {
  after.trays.all_changes(before.trays, (_, earlier, tray) => {
    earlier is none or earlier?.logged == tray?.logged
  })
}

inline fn sightings_stay(before: State, after: State) -> Bool {
  after.sightings.all_changes(before.sightings, (_, _, sighting) => sighting is not none)
}

// This keeps a sign-off from covering a pass that's aligned after it.
inline fn rounds_go_up(before: State, after: State) -> Bool {
  after.trays.all_changes(before.trays, (_, earlier, tray) => {
    (earlier?.rounds else 0) <= (tray?.rounds else 0)
  })
    and after.passes.all_changes(before.passes, (key, _, pass) => {
      round = pass?.report?.round else return true
      round > (before.trays.get(key.0)?.rounds else 0)
    })
}

// ## Images and links

inline fn images_stay(before: State, after: State) -> Bool {
  after.images.all_changes(before.images, (_, earlier, image) => {
    earlier is none or earlier?.upload == image?.upload
  })
}

inline fn only_open_passes_grow(before: State, after: State) -> Bool {
  after.images.all_changes(before.images, (id, earlier, _) => {
    earlier is not none or after.is_open_pass(id.tray, id.pass)
  })
}

inline fn links_are_founded(before: State, after: State) -> Bool {
  after.images.all_changes(before.images, (id, earlier, changed) => {
    image = changed else return true
    link = image.link else return true
    if link.basis is :supervisor or earlier?.link == link { return true }
    before.is_open_pass(id.tray, id.pass)
      and after.passes.read((id.tray, id.pass), pass => pass_allows(pass, id, link)) == true
      and barcodes_allow(image.upload.barcodes, link)
      and not before.is_rejected(image, link.envelope)
  })
}

// Whether the pass is aligned, logs the envelope once, and reports no problem around this image.
pub fn pass_allows(pass: Pass, id: ImageId, link: Link) -> Bool {
  report = pass.report else return false
  pass.log.count(entry => entry == link.envelope) == 1
    and report.stretches.all(held => not (held.images.start < id.position <= held.images.end))
}

// Whether the image shows no other envelope's barcode, and the link says truly what it rests on.
pub fn barcodes_allow(barcodes: Barcodes, link: Link) -> Bool {
  barcodes.all(barcode => barcode == link.envelope)
    and (link.basis is :order) == barcodes.is_empty()
}

inline fn guesses_yield(before: State, after: State) -> Bool {
  after.images.all_changes(before.images, (_, earlier, changed) => {
    image = changed else return true
    link = image.link else return true
    if link.basis is not :order or earlier?.link == link { return true }
    after.is_confirmed(image, link.envelope) or not after.has_other_barcode(image, link.envelope)
  })
}

inline fn one_envelope_each(before: State, after: State) -> Bool {
  after.images.all_changes(before.images, (_, _, changed) => {
    image = changed else return true
    link = image.link else return true
    file = image.upload.file.sha256
    after.images.count_by(it => it.file, file)
      == after.images.count_by(it => it.file_and_envelope, (file, link.envelope))
  })
}

// ## Decisions

// This looks only at what's added, so that an older row that breaks it can still be ruled on.
inline fn rulings_agree(before: State, after: State) -> Bool {
  after.images.all_changes(before.images, (_, earlier, changed) => {
    image = changed else return true
    if image.link is some(link) and earlier?.link != link {
      if after.is_rejected(image, link.envelope) { return false }
    }

    image.rejected_for.all(envelope => {
      (earlier?.rejected_for else []).has(envelope) or after.holder_of(image) != envelope
    })
  })
}

// Below a supervisor, a change may only add automatic links and conflicts.
inline fn is_permitted(before: State, after: State, rank: Int) -> Bool {
  only_adds = after.images.all_changes(
    before.images,
    (_, earlier, image) => overrules_nothing(earlier, image),
  )
    and after.conflicts.all_changes(
      before.conflicts,
      (_, earlier, conflict) => settles_nothing(earlier, conflict),
    )
    and after.decisions.all_changes(before.decisions, (_, _, _) => false)
  rank >= Role.supervisor.rank or only_adds
}

// Whether an edit leaves an image's link and rejections alone, but for adding an automatic link.
fn overrules_nothing(earlier: Image?, image: Image?) -> Bool {
  if (image?.rejected_for else []) != (earlier?.rejected_for else []) { return false }
  if earlier?.link is some(link) { image?.link == link } else { image?.link?.basis != :supervisor }
}

// Whether an edit only opens a conflict, or adds to its disputed images.
fn settles_nothing(earlier: Conflict?, changed: Conflict?) -> Bool {
  was = earlier else return true
  conflict = changed else return false
  conflict.opened_at == was.opened_at
    and conflict.disputed.first_items(was.disputed.size) == was.disputed
}

inline fn decisions_stay(before: State, after: State) -> Bool {
  after.decisions.all_old_rows(before.decisions, _ => false)
}

// ## Sign-offs

inline fn sign_offs_stay(before: State, after: State) -> Bool {
  after.sign_offs.all_old_rows(before.sign_offs, _ => false)
}

inline fn supervisors_sign(before: State, after: State, rank: Int) -> Bool {
  after.sign_offs.all_changes(before.sign_offs, (_, _, _) => rank >= Role.supervisor.rank)
}

inline fn counts_match(before: State, after: State) -> Bool {
  after.sign_offs.all_changes(before.sign_offs, (key, _, changed) => {
    signed = changed else return true
    after.matches_count(key.0, signed)
  })
}

// Whether the sign-off is of the tray's last round, and its count and what it sets aside add up to
// the tray's envelopes.
pub fn State.matches_count(self, tray: Str, signed: SignOff) -> Bool {
  @trays.get(tray)?.rounds == signed.round
    and signed.hand_count == @sightings.count_under(tray) - signed.set_aside.size
    and signed.set_aside.all(envelope => @sightings.has((tray, envelope)))
    and every i in 1..signed.set_aside.size { signed.set_aside[i - 1] < signed.set_aside[i] }
}
