// What the routes and the rules ask of the tables. Where claims need a term for the query `x`,
// that's `x_spec` in invariants.stet.
part of state

// ## Passes

// Fails with 404 if there's no such pass, or it was deleted.
pub fn State.pass(self, tray: Str, number: Int) -> Pass {
  pass = error.found(@passes.get((tray, number)))
  if pass.is_deleted { fail error.not_found() }
  pass
}

// Fails with 409 if the pass is aligned and so can't change, and 404 if it's missing or deleted.
pub fn State.check_open(self, tray: Str, number: Int) {
  if @passes.read((tray, number), pass => pass.report is not none) == true {
    fail error.conflict("This pass is already aligned. Open another.", code: "pass_aligned")
  }

  if not @is_open_pass(tray, number) { fail error.not_found() }
}

// Whether the pass exists, and is neither aligned nor deleted.
fn State.is_open_pass(self, tray: Str, number: Int) -> Bool {
  @passes.read((tray, number), pass => pass.report is none and not pass.is_deleted) == true
}

// In the order of their positions.
pub fn State.images_in(self, tray: Str, pass: Int) -> List<(ImageId, Image)> {
  (first, last) =
    (ImageId { tray, pass, position: 1 }, ImageId { tray, pass, position: max_pass_size })
  @images.all().from(first).through(last).to_list()
}

// Whether the pass's images are at positions 1 to `expected.size`, and have these barcodes.
pub fn State.has_barcodes(self, tray: Str, pass: Int, expected: [Barcodes]) -> Bool {
  require expected.size <= max_pass_size
  claim result == @has_barcodes_spec(tray, pass, expected)

  for i in 0..max_pass_size {
    saved = @images.read(ImageId { tray, pass, position: i + 1 }, image => image.upload.barcodes)
    if saved != expected.get(i) { return false }
  }

  true
}

// ## Envelopes

// The images that are linked to this envelope.
pub fn State.images_of(self, envelope: Str) -> List<(ImageId, Image)> {
  claim every (id, image) in result {
    identical(@images.row(id), some(image)) and image.is_linked_to(envelope)
  }

  claim every id: ImageId {
    if @is_linked(id, envelope) {
      any row in result { row.0 == id }
    }
  }

  @images.all_with_key(it => it.envelope, envelope).to_list()
}

pub fn State.has_image(self, envelope: Str) -> Bool {
  claim result == @has_image_spec(envelope)

  @images.count_by(it => it.envelope, envelope) > 0
}

// Whether the envelope has an image by a barcode or by a supervisor.
pub fn State.has_sure_image(self, envelope: Str) -> Bool {
  claim result == @has_sure_image_spec(envelope)

  @images.count_by(it => it.sure_envelope, envelope) > 0
}

// This goes up whenever the envelope's images or its conflict change, so that a supervisor can't
// rule on a view that's out of date.
pub fn State.revision(self, envelope: EnvelopeNumber) -> Int { @revisions.get(envelope) else 0 }

pub fn State.revise(edit self, envelope: EnvelopeNumber) {
  @revisions.put(envelope, @revision(envelope) + 1)
}

// ## Files

// The envelope that this image's file is linked to, by this upload of it or by another.
pub fn State.holder_of(self, image: Image) -> EnvelopeNumber? {
  claim if result is some(holder) {
    @is_held_by(image.upload.file.sha256, holder)
  } else {
    every id: ImageId {
      if @has_file(id, image.upload.file.sha256) { @images.row(id)?.link is none }
    }
  }

  copies = @images.all_with_key(it => it.file, image.upload.file.sha256).limit(1).values()
  copies.first()?.link?.envelope
}

// Whether a supervisor has said that this image's file doesn't show the envelope.
pub fn State.is_rejected(self, image: Image, envelope: Str) -> Bool {
  claim result == @is_rejected_spec(image.upload.file.sha256, envelope)

  @images.count_by(it => it.file_and_rejection, (image.upload.file.sha256, envelope)) > 0
}

// Whether the envelope has this image's file by a barcode or by a supervisor.
pub fn State.is_confirmed(self, image: Image, envelope: Str) -> Bool {
  claim result == @is_confirmed_spec(image.upload.file.sha256, envelope)

  @images.count_by(it => it.file_and_sure_envelope, (image.upload.file.sha256, envelope)) > 0
}

// Whether the envelope has had a decision, and the newest one didn't keep this image's file. A
// decision unlinks all that it doesn't keep, so only the newest one's links are a supervisor's.
pub fn State.is_decided_without(self, image: Image, envelope: EnvelopeNumber) -> Bool {
  claim if @is_decided(envelope) {
    result or @is_confirmed_spec(image.upload.file.sha256, envelope)
  }

  if @decisions.count_under(envelope) == 0 { return false }
  @images
    .all_with_key(it => it.file_and_sure_envelope, (image.upload.file.sha256, envelope))
    .values()
    .all(sure => sure.link?.basis != :supervisor)
}

// Whether an aligned pass has this image's file with a barcode that isn't the envelope's.
pub fn State.has_other_barcode(self, image: Image, envelope: Str) -> Bool {
  claim result == @has_other_barcode_spec(image.upload.file.sha256, envelope)

  @images.all_with_key(it => it.labeled_file, image.upload.file.sha256).keys().any(id => {
    @images.read(id, labeled => labeled.shows_other_than(envelope)) == true
      and @is_in_aligned_pass(id)
  })
}

// Whether an aligned pass of any tray has this image's file, linked or not.
pub fn State.has_aligned_copy(self, image: Image) -> Bool {
  claim result == @has_aligned_copy_spec(image.upload.file.sha256)

  @images
    .all_with_key(it => it.uploaded_file, image.upload.file.sha256)
    .any(row => @is_in_aligned_pass(row.key()))
}

fn State.is_in_aligned_pass(self, id: ImageId) -> Bool {
  @passes.read((id.tray, id.pass), pass => pass.report is not none) == true
}

// ## Trays

// A tray exists while it has a pass that isn't deleted.
pub fn State.has_tray(self, tray: Str) -> Bool {
  claim result == any key: (Text, Int) { key.0 == tray and @passes.row(key)?.is_deleted == false }

  @passes.all().under(tray).any(row => row.read(pass => not pass.is_deleted))
}

// This goes up with each aligned pass and each sign-off, so that a supervisor can't sign off on a
// view that's out of date.
pub fn State.tray_revision(self, tray: Str) -> Int {
  (@trays.get(tray)?.rounds else 0) + @sign_offs.count_under(tray)
}

pub fn State.last_sign_off(self, tray: Str) -> SignOff? {
  @sign_offs.get((tray, @sign_offs.count_under(tray)))
}

// The last sign-off stands until another of the tray's passes is aligned.
pub fn State.standing_sign_off(self, tray: Str) -> SignOff? {
  last = try @last_sign_off(tray)
  if @trays.get(tray)?.rounds == last.round { some(last) } else { none }
}
