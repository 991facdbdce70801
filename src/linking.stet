// Adds a pass's links to those of the earlier passes, and opens a conflict where they disagree.
// `conflicts.Reason` lists the ways that they can.
import ./conflicts
import ./names { EnvelopeNumber }
import ./review { Stretch }
import ./state { Basis, Image, ImageId, is_out_of_order, Link, State }

// `links[i]` is the envelope that the pass found for the image at position i + 1.
pub fn add_links(edit state: State, tray: Str, pass: Int, links: [EnvelopeNumber?], now: Moment) {
  claim state.keeps_conflicts(old state)
  claim if has_no_links(old state, tray, pass) { state.adds_no_contradicted_guess(old state) }
  claim adds_only(old state, state, tray, pass, links)
  claim if has_no_links(old state, tray, pass) { saves_all(state, tray, pass, links) }
  claim if has_no_links(old state, tray, pass) { state.holds_guesses_after_decisions(old state) }

  for i, link in links {
    invariant state.keeps_conflicts(old state)
    invariant if has_no_links(old state, tray, pass) {
      state.holds_guesses_after_decisions(old state)
    }

    invariant if has_no_links(old state, tray, pass) { state.adds_no_contradicted_guess(old state) }
    invariant if has_no_links(old state, tray, pass) {
      every later: ImageId {
        if later.tray == tray and later.pass == pass and later.position > i {
          state.images.row(later)?.link is none
        }
      }
    }

    invariant adds_only(old state, state, tray, pass, links)
    invariant if has_no_links(old state, tray, pass) {
      every k in 0..i {
        if links[k] is some(envelope) {
          is_saved(state, ImageId { tray, pass, position: k + 1 }, envelope)
        }
      }
    }

    id = ImageId { tray, pass, position: i + 1 }
    match link {
      some(envelope) => add_link(edit state, id, envelope, now)
      none => dispute_late_barcode(edit state, id, now)
    }
  }

  for envelope in Set.of(links.filter_map(link => link)) {
    if passes_disagree(state.images_of(envelope)) {
      conflicts.open(edit state, envelope, :pictures_differ, now)
    }
  }
}

fn add_link(edit state: State, id: ImageId, envelope: EnvelopeNumber, now: Moment) {
  claim is_saved(state, id, envelope)

  var image = state.images.get(id) else panic("the pass was complete")
  if state.holder_of(image) is some(holder) and holder != envelope {
    // Either pass may be the wrong one.
    conflicts.open(edit state, holder, :file_with_two_envelopes(id), now)
    conflicts.open(edit state, envelope, :file_with_two_envelopes(id), now)
    return
  }

  basis: Basis = if image.upload.barcodes.is_empty() { :order } else { :barcode }
  is_contradicted = basis is :order
    and not state.is_confirmed(image, envelope)
    and state.has_other_barcode(image, envelope)
  if is_contradicted {
    return conflicts.open(edit state, envelope, :guess_against_barcode(id), now)
  }

  if state.is_rejected(image, envelope) {
    return conflicts.open(edit state, envelope, :file_rejected(id), now)
  }

  image.link = Link { envelope, basis }
  state.images.put(id, image)
  if basis is :order and state.is_decided_without(image, envelope) {
    conflicts.open(edit state, envelope, :guess_after_decision, now)
  } else {
    state.revise(envelope)
  }
}

// An image in a stretch isn't linked, but its barcodes may show that a guess at its file was wrong.
fn dispute_late_barcode(edit state: State, id: ImageId, now: Moment) {
  image = state.images.get(id) else panic("the pass was complete")
  holder = state.holder_of(image) else return
  if image.shows_other_than(holder) and not state.is_confirmed(image, holder) {
    conflicts.open(edit state, holder, :barcode_against_guess(id), now)
  }
}

// A guess rests on the log's order, so it's in doubt once a pass finds its envelope out of order.
pub fn doubt_misplaced_guesses(
  edit state: State,
  log: [EnvelopeNumber],
  stretches: [Stretch],
  now: Moment,
) {
  claim state.keeps_conflicts(old state)
  claim every envelope: EnvelopeNumber {
    doubts_guess_if(is_out_of_order(log, stretches, envelope), old state, state, envelope)
  }

  misplaced = out_of_order(log, stretches)
  for done, envelope in misplaced {
    invariant every other: EnvelopeNumber {
      doubts_guess_if(misplaced[..done].has(other), old state, state, other)
    }

    if state.has_image(envelope) and not state.has_sure_image(envelope) {
      conflicts.open(edit state, envelope, :guess_out_of_order, now)
    }
  }
}

fn out_of_order(log: [EnvelopeNumber], stretches: [Stretch]) -> List<EnvelopeNumber> {
  claim every envelope: EnvelopeNumber {
    result.has(envelope) == is_out_of_order(log, stretches, envelope)
  }

  var found = List<EnvelopeNumber>()
  for stretch in stretches {
    if stretch.problems.has(:out_of_order) {
      found.extend(log[stretch.entries.start..stretch.entries.end])
    }
  }

  found
}

// Two pictures that both show the envelope's barcode agree. If one is a guess, only a person can
// tell whether they show the same envelope. A file that a supervisor has kept is no longer a guess.
fn passes_disagree(linked: [(ImageId, Image)]) -> Bool {
  (first_id, first) = linked.first() else return false
  var kept = Set<Text>()
  for (_, image) in linked {
    if image.link?.basis == :supervisor { kept.add(image.upload.file.sha256) }
  }

  linked.any(((_, image)) => image.link?.basis == :order and not kept.has(image.upload.file.sha256))
    and linked.any(((id, _)) => id.tray != first_id.tray or id.pass != first_id.pass)
    and linked.any(((_, image)) => image.upload.file.sha256 != first.upload.file.sha256)
}

// ## Terms for claims

// No image has changed, but for getting the link that was found for it.
pub spec fn adds_only(
  before: State,
  after: State,
  tray: Str,
  pass: Int,
  links: [EnvelopeNumber?],
) -> Bool {
  every id: ImageId {
    identical(after.images.row(id), before.images.row(id))
      or (id.tray == tray
        and id.pass == pass
        and 1 <= id.position <= links.size
        and before.images.row(id) is some(was)
        and after.images.row(id) is some(image)
        and image.link is some(link)
        and identical(image, Image { ..was, link })
        and links[id.position - 1] == link.envelope
        and link.basis == (if was.upload.barcodes.is_empty() { Basis.order } else { Basis.barcode })
        and not before.is_rejected_spec(was.upload.file.sha256, link.envelope))
  }
}

// No link that was found is dropped.
pub spec fn saves_all(state: State, tray: Text, pass: Int, links: [EnvelopeNumber?]) -> Bool {
  every i in 0..links.size {
    if links[i] is some(envelope) {
      is_saved(state, ImageId { tray, pass, position: i + 1 }, envelope)
    }
  }
}

// The image is linked to the envelope. Or else the envelope's conflict lists it, since its file is
// another's or was rejected for this one, or since it's a guess that a barcode contradicts.
spec fn is_saved(state: State, id: ImageId, envelope: EnvelopeNumber) -> Bool {
  image = state.images.row(id) else return false
  file = image.upload.file.sha256
  is_contradicted = image.upload.barcodes.size == 0 and state.has_other_barcode_spec(file, envelope)
  image.is_linked_to(envelope)
    or (state.conflicts.row(envelope) is some(conflict)
      and conflict.disputed.has(id)
      and (is_contradicted or state.is_rejected_spec(file, envelope) or any other: ImageId {
        state.has_file(other, file)
          and state.images.row(other)?.link is some(link)
          and link.envelope != envelope
      }))
}

// The envelope gets a conflict just if it's misplaced, and has images that are all linked by order.
spec fn doubts_guess_if(
  is_misplaced: Bool,
  before: State,
  after: State,
  envelope: EnvelopeNumber,
) -> Bool {
  (after.conflicts.row(envelope) is not none)
    == (before.conflicts.row(envelope) is not none
      or is_misplaced
        and before.has_image_spec(envelope)
        and not before.has_sure_image_spec(envelope))
}

spec fn has_no_links(state: State, tray: Str, pass: Int) -> Bool {
  every id: ImageId {
    if id.tray == tray and id.pass == pass { state.images.row(id)?.link is none }
  }
}
