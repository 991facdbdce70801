// The routes by which a clerk looks up an envelope.
import error
import json { Json }
import server/http { Request }
import server/verbs { Verbs }
import ./access { Clerk }
import ./images { ImageView }
import ./names { EnvelopeNumber }
import ./state { Basis, Conflict, database, Decision, Image, ImageId, State }

pub fn add_routes(edit router: http.Router<Text>) {
  router.read("GET /envelopes/:number", show)
  router.stream("GET /envelopes/:number/image", download)
}

pub data ConflictView is Json { opened_at: Moment, disputed: List<ImageView> }

pub data EnvelopeView {
  number: EnvelopeNumber,
  revision: Int,
  trays: List<Text>,
  images: List<ImageView>,
  conflict: ConflictView?,
  decisions: List<Decision>,
}

pub EnvelopeView is Json { writes_null = true }

// Fails with 404 unless an aligned pass has logged this envelope.
pub fn check_logged(state: State, number: Str) {
  if state.sightings.count_by(it => it.envelope, number) == 0 { fail error.not_found() }
}

pub fn view(state: State, number: EnvelopeNumber) -> EnvelopeView {
  check_logged(state, number)
  EnvelopeView {
    number,
    revision: state.revision(number),
    trays: state.sightings.all_with_key(it => it.envelope, number).keys().map(key => key.0),
    images: state.images_of(number).map(((id, image)) => images.view(id, image)),
    conflict: state.conflicts.get(number).map(conflict => conflict_view(state, conflict)),
    decisions: state.decisions.all().under(number).values(),
  }
}

fn conflict_view(state: State, conflict: Conflict) -> ConflictView {
  disputed =
    conflict.disputed.map(id => images.view(id, state.images.get(id) else panic("images stay")))
  ConflictView { opened_at: conflict.opened_at, disputed }
}

fn show(_: Clerk, request: Request, number: EnvelopeNumber) -> EnvelopeView {
  database.read(request, state => view(state, number))
}

fn download(_: Clerk, edit out: http.Stream, request: Request, number: EnvelopeNumber) {
  images.send(request, database.read(request, state => surest_image(state, number)), edit out)
}

fn basis_of(image: Image) -> Basis {
  image.link?.basis else panic("only linked images are indexed")
}

// Of the images whose links are equally strong, this takes the one from the last pass.
fn surest_linked(state: State, number: Str) -> Image? {
  state.images_of(number).max_by(((id, image)) => (Int(basis_of(image)), id.pass))?.1
}

// A clerk gets 409 for an envelope that's withheld, whether or not it has an image.
pub data Availability { has_image: Bool, is_withheld: Bool }

pub fn Availability.can_fetch(self) -> Bool { @has_image and not @is_withheld }

// A list of trays asks this of each of their envelopes, so the usual case reads no image.
pub fn availability(state: State, number: EnvelopeNumber) -> Availability {
  claim result.has_image == state.has_image_spec(number)

  conflict = state.conflicts.get(number)
  if state.has_sure_image(number) {
    // A guess from one pass casts no doubt on a barcode from another.
    return Availability { has_image: true, is_withheld: conflict?.disputed.is_empty() == false }
  }

  // Older data may have a guess that a barcode contradicts, and no conflict over it.
  guess = surest_linked(state, number)
  is_contradicted = guess is some(image) and state.has_other_barcode(image, number)
  Availability {
    has_image: guess is not none,
    is_withheld: conflict is not none or is_contradicted,
  }
}

fn surest_image(state: State, number: EnvelopeNumber) -> Image {
  // A clerk never gets an image that isn't linked to this envelope.
  claim if succeeds {
    result.is_linked_to(number)
      and any id: ImageId { identical(state.images.row(id), some(result)) }
  }

  // A supervisor's choice comes first, and a guess last.
  claim if succeeds {
    every id: ImageId {
      if state.is_linked(id, number) {
        match state.images.row(id)?.link?.basis {
          some(:supervisor) => result.link?.basis == :supervisor
          some(:barcode) => result.link?.basis != :order
          else => true
        }
      }
    }
  }

  // During a conflict they get no guess, and nothing at all while a file is disputed.
  claim if succeeds and state.conflicts.row(number) is some(conflict) {
    result.link?.basis != :order and conflict.disputed.size == 0
  }

  // Nor do they ever get a guess whose file was read with another barcode.
  claim if succeeds and result.link?.basis == :order {
    not state.has_other_barcode_spec(result.upload.file.sha256, number)
  }

  // So what invariants.stet says of the guesses on offer covers each one that a clerk gets.
  claim if succeeds and result.link?.basis == :order {
    any id: ImageId {
      identical(state.images.row(id), some(result)) and state.offers_guess(id, number)
    }
  }

  // Otherwise a logged envelope's image is never withheld.
  claim if state.conflicts.row(number) is none
      and state.has_image_spec(number)
      and not has_contradicted_guess(state, number)
      and any key: (Text, EnvelopeNumber) {
        key.1 == number and state.sightings.row(key) is not none
      } {
    succeeds
  }

  // What a tray's page and status say of an envelope is what happens here.
  claim if any key: (Text, EnvelopeNumber) {
    key.1 == number and state.sightings.row(key) is not none
  } {
    succeeds == availability(state, number).can_fetch()
  }

  check_logged(state, number)
  if availability(state, number).is_withheld {
    fail error.conflict("A supervisor has to settle this envelope.", code: "in_conflict")
  }

  surest_linked(state, number)
    else fail error.new(404, "This envelope has no image yet.", code: "no_image")
}

// ## Terms for claims

spec fn has_contradicted_guess(state: State, envelope: Str) -> Bool {
  any id: ImageId {
    state.images.row(id) is some(image)
      and image.is_linked_to(envelope)
      and image.link?.basis == :order
      and state.has_other_barcode_spec(image.upload.file.sha256, envelope)
      and not state.is_confirmed_spec(image.upload.file.sha256, envelope)
  }
}
