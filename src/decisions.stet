// The route by which a supervisor rules on which images show an envelope, and so ends its conflict.
import error
import json { Json }
import server/http { Request, Response }
import server/verbs { Verbs }
import ./access { Role, Supervisor }
import ./envelopes
import ./names { EnvelopeNumber }
import ./notes { Note }
import ./state { database, Decision, ImageId, Link, State }

pub fn add_routes(edit router: http.Router<Text>) {
  // allow(mass-assignment): an ImageId only names an image, which `keep` looks up.
  router.write("POST /envelopes/:number/decisions", decide)
}

// `keep` lists all the images that show the envelope. It may have some that aren't linked yet.
data Ruling is Json { revision: Int, keep: List<ImageId>, note: Note = "" }

// This needs no open conflict, so it also corrects a link, or adds one by hand.
fn decide(
  supervisor: Supervisor,
  request: Request,
  number: EnvelopeNumber,
  ruling: Ruling,
) -> Response {
  database.write(request, supervisor.caller, (state, tx) => {
    // The route has checked this, but a proof only knows of `tx`.
    if tx.role < Role.supervisor.rank { fail error.forbidden() }

    envelopes.check_logged(state, number)
    if ruling.revision != state.revision(number) {
      fail error.conflict("The envelope has changed. Look at it again.", code: "stale_revision")
    }

    kept = Set.of(ruling.keep)
    rejected = candidates(state, number).filter(id => not kept.has(id))
    relink(edit state, number, kept, rejected)
    state.conflicts.remove(number)
    state.revise(number)

    decision = Decision {
      member_id: tx.user_id,
      member_name: tx.members.get(tx.user_id)?.name else panic("the caller is a member"),
      decided_at: tx.now,
      kept: kept.keys(),
      rejected,
      note: ruling.note,
    }

    state.decisions.insert((number, state.revision(number)), decision)
    http.json_of(201, envelopes.view(state, number))
  })
}

// The images that a pass or a supervisor has put with this envelope.
fn candidates(state: State, envelope: EnvelopeNumber) -> List<ImageId> {
  // Each of the envelope's images is ruled on, so ending its conflict lets out no guess.
  claim every id: ImageId {
    if state.is_linked(id, envelope) { result.has(id) }
  }

  state.images_of(envelope).map(((id, _)) => id) + (state.conflicts.get(envelope)?.disputed else [])
}

fn relink(edit state: State, envelope: EnvelopeNumber, kept: Set<ImageId>, rejected: [ImageId]) {
  // A decision adds no automatic link.
  claim every id: ImageId {
    if state.images.row(id)?.link is some(link) and link.basis is not :supervisor {
      (old state).images.row(id)?.link == link
    }
  }

  // The proof of `State.rules` needs these.
  claim if succeeds and (old state).has_one_envelope_per_file() {
    every other: EnvelopeNumber {
      if other != envelope and (old state).has_sure_image_spec(other) {
        state.has_sure_image_spec(other)
      }
    }
  }

  claim if succeeds {
    every id: ImageId {
      is_relinked(old state, state, id, envelope, kept.has(id), rejected.has(id))
    }
  }

  for done, id in rejected {
    invariant every other: ImageId {
      is_relinked(old state, state, other, envelope, false, rejected[..done].has(other))
    }

    reject(edit state, id, envelope)
  }

  for id in kept {
    invariant if (old state).has_one_envelope_per_file() { state.has_one_envelope_per_file() }
    invariant every other: ImageId {
      is_kept = kept.has(other) and not _rest.has(other)
      is_relinked(old state, state, other, envelope, is_kept, rejected.has(other))
    }

    keep(edit state, id, envelope)
  }
}

// A disputed image may have gone to another envelope by now, and then it stays there.
fn reject(edit state: State, id: ImageId, envelope: EnvelopeNumber) {
  var image = state.images.get(id) else panic("images stay")
  if image.link?.envelope == envelope { image.link = none }
  image.rejected_for.push_unique(envelope)
  state.images.put(id, image)
}

fn keep(edit state: State, id: ImageId, envelope: EnvelopeNumber) {
  var image = error.check_field("keep", state.images.get(id), "has an image that doesn't exist")
  if state.passes.read((id.tray, id.pass), pass => pass.is_deleted) == true {
    fail error.with_field(error.bad_request("has an image whose pass was deleted"), "keep")
  }

  if state.pass(id.tray, id.pass).report is none {
    fail error.conflict("Align that image's pass first.", code: "pass_open")
  }

  if state.holder_of(image) is some(holder) and holder != envelope {
    fail error.conflict(
      "Another envelope has that image. Reject it there first.",
      code: "image_taken",
    )
  }

  image.link = Link { envelope, basis: :supervisor }
  state.images.put(id, image)
  withdraw_rejections(edit state, image.upload.file.sha256, envelope)
}

// A rejection is of a file, so keeping one upload overrules it on all of them.
fn withdraw_rejections(edit state: State, file: Text, envelope: EnvelopeNumber) {
  claim every id: ImageId {
    state.images.row(id)?.link == (old state).images.row(id)?.link
      and state.images.row(id)?.upload == (old state).images.row(id)?.upload
  }

  for id in state.images.all_with_key(it => it.file_and_rejection, (file, envelope)).keys() {
    _ = state.images.update(id, image => image.rejected_for.retain(other => other != envelope))
  }
}

// ## Terms for claims

// A kept image is the envelope's by a supervisor, and a rejected one isn't the envelope's. No other
// link changes, and no other envelope loses one.
spec fn is_relinked(
  before: State,
  after: State,
  id: ImageId,
  envelope: EnvelopeNumber,
  is_kept: Bool,
  is_rejected: Bool,
) -> Bool {
  (was, link) = (before.images.row(id)?.link, after.images.row(id)?.link)
  if is_kept {
    link == (Link { envelope, basis: :supervisor })
      and if before.has_one_envelope_per_file() { was is none or was?.envelope == envelope }
  } else if is_rejected and was?.envelope == envelope {
    link is none
  } else {
    link == was
  }
}
