// The rules that every change to the tables has to pass.
part of state

pub State is saved_state.Stored {
  keeps_members = true
  keeps_files = true

  // This runs after every change, whichever route made it. If a rule is broken, nothing is saved.
  fn rules(before: State, after: State, edit tx: Tx) {
    // A new table won't compile until it's listed here.
    State { passes, trays, sightings, images, conflicts, revisions, decisions, sign_offs } = after

    // Even a deleted pass keeps its row, so no other pass can take its number.
    passes_stay = passes.all_changes(before.passes, (_, _, pass) => pass is not none)
    kept_passes_stay = tx.keeps_rule("a pass is never removed", passes_stay)
    proved require kept_passes_stay

    only_open_passes_change = passes.all_old_rows(before.passes, pass => pass.report is none)
    kept_only_open_passes_change =
      tx.keeps_rule("an aligned pass never changes", only_open_passes_change)
    proved require kept_only_open_passes_change

    deletions_stay = passes.all_old_rows(before.passes, pass => not pass.is_deleted)
    kept_deletions_stay = tx.keeps_rule("a deleted pass never changes", deletions_stay)
    proved require kept_deletions_stay

    only_deletes = passes.all_changes(before.passes, (key, _, pass) => {
      if pass?.is_deleted != true { return true }
      pass?.report is none
        and passes.all_changes(before.passes, (other, _, _) => other == key)
        and trays.all_changes(before.trays, (_, _, _) => false)
        and sightings.all_changes(before.sightings, (_, _, _) => false)
        and images.all_changes(before.images, (_, _, _) => false)
        and conflicts.all_changes(before.conflicts, (_, _, _) => false)
        and revisions.all_changes(before.revisions, (_, _, _) => false)
        and decisions.all_changes(before.decisions, (_, _, _) => false)
        and sign_offs.all_changes(before.sign_offs, (_, _, _) => false)
    })

    kept_only_deletes = tx.keeps_rule("deleting a pass changes nothing else", only_deletes)
    proved require kept_only_deletes

    counts_stay = trays.all_changes(before.trays, (_, earlier, tray) => {
      earlier is none or earlier?.logged == tray?.logged
    })

    kept_counts_stay = tx.keeps_rule("a rescan never changes a tray's count", counts_stay)
    proved require kept_counts_stay

    sightings_stay =
      sightings.all_changes(before.sightings, (_, _, sighting) => sighting is not none)
    kept_sightings_stay = tx.keeps_rule("a logged envelope is never forgotten", sightings_stay)
    proved require kept_sightings_stay

    images_stay = images.all_changes(before.images, (_, earlier, image) => {
      earlier is none or earlier?.upload == image?.upload
    })

    kept_images_stay = tx.keeps_rule("no image is discarded or replaced", images_stay)
    proved require kept_images_stay

    only_open_passes_grow = images.all_changes(before.images, (id, earlier, _) => {
      earlier is not none or after.is_open(id.tray, id.pass)
    })

    kept_only_open_passes_grow =
      tx.keeps_rule("only an open pass takes a new image", only_open_passes_grow)
    proved require kept_only_open_passes_grow

    links_are_founded = images.all_changes(before.images, (id, earlier, changed) => {
      image = changed else return true
      link = image.link else return true
      if link.basis is :supervisor or earlier?.link == link { return true }
      before.is_open(id.tray, id.pass)
        and passes.read((id.tray, id.pass), pass => pass_allows(pass, id, link)) == true
        and barcodes_allow(image.upload.barcodes, link)
        and not before.is_rejected(image, link.envelope)
    })

    kept_links_are_founded = tx.keeps_rule(
      "an automatic link agrees with its pass, barcodes and rejections",
      links_are_founded,
    )
    proved require kept_links_are_founded

    guesses_yield = images.all_changes(before.images, (_, earlier, changed) => {
      image = changed else return true
      link = image.link else return true
      if link.basis is not :order or earlier?.link == link { return true }
      after.is_confirmed(image, link.envelope) or not after.has_other_barcode(image, link.envelope)
    })

    tx.guard_rule("no guess beats a barcode on the same file", guesses_yield)

    one_envelope_each = images.all_changes(before.images, (_, _, changed) => {
      image = changed else return true
      link = image.link else return true
      file = image.upload.file.sha256
      images.count_by(it => it.file, file)
        == images.count_by(it => it.file_and_envelope, (file, link.envelope))
    })

    tx.guard_rule("a file belongs to at most one envelope", one_envelope_each)

    // This looks only at what's added, so that an older row that breaks it can still be ruled on.
    rulings_agree = images.all_changes(before.images, (_, earlier, changed) => {
      image = changed else return true
      if image.link is some(link) and earlier?.link != link {
        if after.is_rejected(image, link.envelope) { return false }
      }

      image.rejected_for.all(envelope => {
        (earlier?.rejected_for else []).has(envelope) or after.holder_of(image) != envelope
      })
    })

    tx.guard_rule("no file is both linked to an envelope and rejected for it", rulings_agree)

    only_adds = images.all_changes(
      before.images,
      (_, earlier, image) => overrules_nothing(earlier, image),
    )
      and conflicts.all_changes(
        before.conflicts,
        (_, earlier, conflict) => settles_nothing(earlier, conflict),
      )
      and decisions.all_changes(before.decisions, (_, _, _) => false)
    is_permitted = tx.role >= Role.supervisor.rank or only_adds
    tx.guard_rule("only a supervisor changes a link or settles a conflict", is_permitted)

    decisions_stay = decisions.all_old_rows(before.decisions, _ => false)
    kept_decisions_stay = tx.keeps_rule("a decision stays on record", decisions_stay)
    proved require kept_decisions_stay

    sign_offs_stay = sign_offs.all_old_rows(before.sign_offs, _ => false)
    kept_sign_offs_stay = tx.keeps_rule("a sign-off stays on record", sign_offs_stay)
    proved require kept_sign_offs_stay

    supervisors_sign =
      sign_offs.all_changes(before.sign_offs, (_, _, _) => tx.role >= Role.supervisor.rank)
    kept_supervisors_sign = tx.keeps_rule("only a supervisor signs off", supervisors_sign)
    proved require kept_supervisors_sign

    counts_match = sign_offs.all_changes(before.sign_offs, (key, _, changed) => {
      signed = changed else return true
      after.matches_count(key.0, signed)
    })

    kept_counts_match = tx.keeps_rule("a sign-off's count matches its tray", counts_match)
    proved require kept_counts_match

    // So no sign-off covers a pass that's aligned after it.
    rounds_go_up = trays.all_changes(before.trays, (_, earlier, tray) => {
      (earlier?.rounds else 0) <= (tray?.rounds else 0)
    })
      and passes.all_changes(before.passes, (key, _, pass) => {
        round = pass?.report?.round else return true
        round > (before.trays.get(key.0)?.rounds else 0)
      })

    kept_rounds_go_up = tx.keeps_rule("a pass is aligned in a new round", rounds_go_up)
    proved require kept_rounds_go_up

    // These never run. They're proved for every route, and invariants.stet says what they mean.
    if not tx.skips_proof {
      proved require if before.has_one_envelope_per_file() { after.has_one_envelope_per_file() }
      proved require if before.links_only_aligned_passes() { after.links_only_aligned_passes() }
      proved require if before.links_only_aligned_passes() { is_permitted }
      proved require if before.links_only_aligned_passes() {
        after.adds_no_contradicted_guess(before)
      }

      proved require if before.links_only_aligned_passes() and before.has_one_envelope_per_file() {
        after.holds_guesses_after_decisions(before)
          and after.holds_guesses_out_of_order(before)
          and after.releases_no_guess(before)
      }

      proved require after.adds_only_certain_links(before)
      proved require if before.trays_match_logs() { after.trays_match_logs() }
    }
  }
}

// Whether the pass is aligned, logs the envelope once, and reports no problem around this image.
pub fn pass_allows(pass: Pass, id: ImageId, link: Link) -> Bool {
  report = pass.report else return false
  pass.log.count(entry => entry == link.envelope) == 1
    and report.stretches.all(held => not (held.images.start < id.position <= held.images.end))
}

// Whether the image shows no other envelope's barcode, and the link says truly what it rests on.
pub fn barcodes_allow(barcodes: Barcodes, link: Link) -> Bool {
  barcodes.all(barcode => barcode == link.envelope)
    and (link.basis is :order) == barcodes.is_empty()
}

// Whether an edit leaves an image's link and rejections alone, but for adding an automatic link.
fn overrules_nothing(earlier: Image?, image: Image?) -> Bool {
  if (image?.rejected_for else []) != (earlier?.rejected_for else []) { return false }
  if earlier?.link is some(link) { image?.link == link } else { image?.link?.basis != :supervisor }
}

// Whether an edit only opens a conflict, or adds to its disputed images.
fn settles_nothing(earlier: Conflict?, changed: Conflict?) -> Bool {
  was = earlier else return true
  conflict = changed else return false
  conflict.opened_at == was.opened_at
    and conflict.disputed.first_items(was.disputed.size) == was.disputed
}

// Whether the sign-off is of the tray's last round, and its count and what it sets aside add up to
// the tray's envelopes.
pub fn State.matches_count(self, tray: Str, signed: SignOff) -> Bool {
  @trays.get(tray)?.rounds == signed.round
    and signed.hand_count == @sightings.count_under(tray) - signed.set_aside.size
    and signed.set_aside.all(envelope => @sightings.has((tray, envelope)))
    and every i in 1..signed.set_aside.size { signed.set_aside[i - 1] < signed.set_aside[i] }
}
