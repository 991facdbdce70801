// Adds a pass's links to those of the earlier passes, and opens a conflict where they disagree.
import ./names { EnvelopeNumber }
import ./state { Basis, Conflict, Image, ImageId, Link, State }

// `links[i]` is the envelope that the pass found for the image at position i + 1.
pub fn add_links(edit state: State, tray: Str, pass: Int, links: [EnvelopeNumber?], now: Moment) {
  claim state.keeps_conflicts(old state)
  claim adds_only(old state, state, tray, pass, links)

  for i, link in links {
    invariant adds_only(old state, state, tray, pass, links)
    invariant state.keeps_conflicts(old state)

    if link is some(envelope) {
      add_link(edit state, ImageId { tray, pass, position: i + 1 }, envelope, now)
    }
  }

  for envelope in Set.of(links.filter_map(link => link)) {
    invariant state.keeps_conflicts(old state)

    if passes_disagree(state.images_of(envelope)) { open_conflict(edit state, envelope, none, now) }
  }
}

// No image has changed, but for getting the link that was found for it.
spec fn adds_only(
  before: State,
  after: State,
  tray: Str,
  pass: Int,
  links: [EnvelopeNumber?],
) -> Bool {
  every id: ImageId {
    identical(after.images.row(id), before.images.row(id))
      or (id.tray == tray
        and id.pass == pass
        and 1 <= id.position <= links.size
        and before.images.row(id) is some(was)
        and after.images.row(id) is some(image)
        and image.link is some(link)
        and identical(image, Image { ..was, link })
        and links[id.position - 1] == link.envelope
        and link.basis == (if was.upload.barcodes.is_empty() { Basis.order } else { Basis.barcode })
        and not before.rejects_file(link.envelope, was.upload.file.sha256))
  }
}

fn add_link(edit state: State, id: ImageId, envelope: EnvelopeNumber, now: Moment) {
  var image = state.images.get(id) else panic("the pass was complete")
  if state.holder_of(image) is some(holder) and holder != envelope {
    // Either pass may be the wrong one.
    open_conflict(edit state, holder, id, now)
    open_conflict(edit state, envelope, id, now)
    return
  }

  if state.is_rejected(image, envelope) { return open_conflict(edit state, envelope, id, now) }

  image.link = Link {
    envelope,
    basis: if image.upload.barcodes.is_empty() { :order } else { :barcode },
  }

  state.images.put(id, image)
  state.revise(envelope)
}

// Two pictures that both show the envelope's barcode agree. If one is a guess, only a person can
// tell whether they show the same envelope.
fn passes_disagree(linked: [(ImageId, Image)]) -> Bool {
  (first_id, first) = linked.first() else return false
  linked.any(((_, image)) => image.link?.basis == :order)
    and linked.any(((id, _)) => id.tray != first_id.tray or id.pass != first_id.pass)
    and linked.any(((_, image)) => image.upload.file.sha256 != first.upload.file.sha256)
}

fn open_conflict(edit state: State, envelope: EnvelopeNumber, disputed: ImageId?, now: Moment) {
  var conflict = state.conflicts.get(envelope) else Conflict { opened_at: now }
  if disputed is some(id) { conflict.disputed.push(id) }
  state.conflicts.put(envelope, conflict)
  state.revise(envelope)
}
