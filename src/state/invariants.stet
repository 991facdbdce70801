// What's true of all the saved rows together. `State.rules` proves that every change keeps these
// true. Nothing checks them as the server runs, since they read every row.
part of state

pub proof fn new_state_is_valid() {
  claim State {}.has_one_envelope_per_file()
  claim State {}.links_only_aligned_passes()
  claim State {}.trays_match_logs()
}

// A file belongs to at most one envelope, however often it's uploaded.
pub spec fn State.has_one_envelope_per_file(self) -> Bool {
  every a: ImageId {
    every b: ImageId {
      if @images.row(a) is some(one)
          and @images.row(b) is some(other)
          and one.upload.file.sha256 == other.upload.file.sha256
          and one.link is some(link)
          and other.link is some(other_link) {
        link.envelope == other_link.envelope
      }
    }
  }
}

// An open pass has no links, so aligning it can't replace one.
pub spec fn State.links_only_aligned_passes(self) -> Bool {
  every id: ImageId {
    if @images.row(id)?.link is not none { @passes.row((id.tray, id.pass))?.report is not none }
  }
}

// Each automatic link that wasn't there `before` is one that every best alignment of its pass's
// saved log and saved images agrees on. Other rules keep that log and those images from changing.
pub spec fn State.adds_only_certain_links(self, before: State) -> Bool {
  every id: ImageId {
    if @images.row(id)?.link is some(link)
        and link.basis is not :supervisor
        and before.images.row(id)?.link != link {
      @passes.row((id.tray, id.pass)) is some(pass) and any images: List<Barcodes> {
        @has_barcodes_spec(id.tray, id.pass, images) and any j in 0..pass.log.size {
          pass.log[j] == link.envelope
            and alignment.is_certain(pass.log, images, id.position - 1, j)
        }
      }
    }
  }
}

// Each link by order that wasn't there `before` is of a file that was read with no other barcode,
// or that the envelope has by more than a guess.
pub spec fn State.adds_no_contradicted_guess(self, before: State) -> Bool {
  every id: ImageId {
    if @images.row(id) is some(image)
        and image.link is some(link)
        and link.basis is :order
        and before.images.row(id)?.link != link {
      @is_confirmed_spec(image.upload.file.sha256, link.envelope)
        or not @has_other_barcode_spec(image.upload.file.sha256, link.envelope)
    }
  }
}

// No guess comes to be on offer for an envelope that has had a decision. Older data may have one.
pub spec fn State.holds_guesses_after_decisions(self, before: State) -> Bool {
  every id: ImageId {
    every envelope: EnvelopeNumber {
      if @offers_guess(id, envelope) and @is_decided(envelope) {
        before.offers_guess(id, envelope) and before.is_decided(envelope)
      }
    }
  }
}

// No earlier guess is on offer for an envelope that a newly aligned pass reports as out of order.
pub spec fn State.holds_guesses_out_of_order(self, before: State) -> Bool {
  every key: (Text, Int) {
    if before.passes.row(key)?.report is none
        and @passes.row(key) is some(pass)
        and pass.report is some(report) {
      every id: ImageId {
        every envelope: EnvelopeNumber {
          if before.is_linked(id, envelope) and @offers_guess(id, envelope) {
            not is_out_of_order(pass.log, report.stretches, envelope)
          }
        }
      }
    }
  }
}

// A guess that's been held back never comes to be on offer.
pub spec fn State.releases_no_guess(self, before: State) -> Bool {
  every id: ImageId {
    every envelope: EnvelopeNumber {
      if before.is_linked(id, envelope) and @offers_guess(id, envelope) {
        before.offers_guess(id, envelope)
      }
    }
  }
}

// The tables `trays` and `sightings` say just what the aligned passes' logs do.
pub spec fn State.trays_match_logs(self) -> Bool {
  @has_ordered_rounds()
    and @counts_first_logs()
    and @sights_each_logged_envelope()
    and @sights_only_logged_envelopes()
}

// A tray's aligned passes have different rounds, and the first to be aligned has round 1.
pub spec fn State.has_ordered_rounds(self) -> Bool {
  (every key: (Text, Int) {
    if @passes.row(key)?.report?.round is some(round) {
      @trays.row(key.0) is some(counts)
        and 1 <= round <= counts.rounds
        and every other: (Text, Int) {
          if other.0 == key.0 and @passes.row(other)?.report?.round == round { other == key }
        }
    }
  })
    and every tray: Text {
      if @trays.row(tray) is not none {
        any key: (Text, Int) { key.0 == tray and @passes.row(key)?.report?.round == 1 }
      }
    }
}

// A tray's count is the number of distinct envelopes in its first aligned log.
pub spec fn State.counts_first_logs(self) -> Bool {
  every key: (Text, Int) {
    if @passes.row(key) is some(pass) and pass.report?.round == 1 {
      @trays.row(key.0)?.logged == distinct(pass.log)
    }
  }
}

pub spec fn State.sights_each_logged_envelope(self) -> Bool {
  every key: (Text, Int) {
    if @passes.row(key) is some(pass) and pass.report is some(report) {
      every envelope in pass.log {
        @sightings.row((key.0, envelope)) is some(seen)
          and seen.first_round <= report.round <= seen.last_round
      }
    }
  }
}

pub spec fn State.sights_only_logged_envelopes(self) -> Bool {
  every key: (Text, EnvelopeNumber) {
    if @sightings.row(key) is some(seen) {
      @is_logged_in(key.0, seen.first_round, key.1) and @is_logged_in(key.0, seen.last_round, key.1)
    }
  }
}

// ## What the queries mean
//
// The query `x` in queries.stet is proved equal to `x_spec`, which says the same of the rows alone,
// with no index. Where the query takes an image, its term takes the hash of that image's file.

// `images` has the barcodes of each of the pass's images, in order, with none left out.
pub spec fn State.has_barcodes_spec(self, tray: Text, pass: Int, images: [Barcodes]) -> Bool {
  images.size <= max_pass_size and every i in 0..max_pass_size {
    @images.row(ImageId { tray, pass, position: i + 1 })?.upload.barcodes == images.get(i)
  }
}

pub spec fn State.has_image_spec(self, envelope: Str) -> Bool {
  any id: ImageId { @is_linked(id, envelope) }
}

pub spec fn State.has_sure_image_spec(self, envelope: Str) -> Bool {
  any id: ImageId {
    @is_linked(id, envelope) and @images.row(id)?.link?.basis != :order
  }
}

// A supervisor has rejected some upload of the file for the envelope.
pub spec fn State.is_rejected_spec(self, file: Str, envelope: Str) -> Bool {
  any id: ImageId {
    @has_file(id, file)
      and @images.row(id) is some(image)
      and image.rejected_for.any(it => it == envelope)
  }
}

// Some upload of the file is linked to the envelope by its barcode or by a supervisor.
pub spec fn State.is_confirmed_spec(self, file: Str, envelope: Str) -> Bool {
  any id: ImageId {
    @has_file(id, file) and @is_linked(id, envelope) and @images.row(id)?.link?.basis != :order
  }
}

// Some upload of the file, in an aligned pass, came with a barcode that isn't the envelope's.
pub spec fn State.has_other_barcode_spec(self, file: Str, envelope: Str) -> Bool {
  any id: ImageId {
    @has_file(id, file)
      and @passes.row((id.tray, id.pass))?.report is not none
      and @images.row(id) is some(image)
      and image.upload.barcodes.any(it => it != envelope)
  }
}

// Some upload of the file is in an aligned pass.
pub spec fn State.has_aligned_copy_spec(self, file: Str) -> Bool {
  any id: ImageId {
    @has_file(id, file) and @passes.row((id.tray, id.pass))?.report is not none
  }
}

// ## Other terms for claims

// The number of different envelopes in a log.
pub spec fn distinct(log: [EnvelopeNumber]) -> Int {
  last = log.last() else return 0
  earlier = log[..log.size - 1]
  distinct(earlier) + if earlier.has(last) { 0 } else { 1 }
}

pub spec fn is_out_of_order(
  log: [EnvelopeNumber],
  stretches: [Stretch],
  envelope: EnvelopeNumber,
) -> Bool {
  any stretch in stretches {
    stretch.problems.has(:out_of_order) and any j in 0..log.size {
      stretch.entries.start <= j < stretch.entries.end and log[j] == envelope
    }
  }
}

pub spec fn State.is_logged_in(self, tray: Text, round: Int, envelope: EnvelopeNumber) -> Bool {
  any key: (Text, Int) {
    key.0 == tray
      and @passes.row(key) is some(pass)
      and pass.report?.round == round
      and pass.log.has(envelope)
  }
}

pub spec fn Image.is_linked_to(self, envelope: Str) -> Bool {
  @link is some(link) and link.envelope == envelope
}

pub spec fn State.is_linked(self, id: ImageId, envelope: Str) -> Bool {
  @images.row(id) is some(image) and image.is_linked_to(envelope)
}

// The image is linked by order, and neither a conflict nor a surer image keeps it from a clerk.
pub spec fn State.offers_guess(self, id: ImageId, envelope: EnvelopeNumber) -> Bool {
  @is_linked(id, envelope)
    and not @has_sure_image_spec(envelope)
    and @conflicts.row(envelope) is none
}

pub spec fn State.is_decided(self, envelope: EnvelopeNumber) -> Bool {
  any key: (EnvelopeNumber, Int) { key.0 == envelope and @decisions.row(key) is not none }
}

pub spec fn State.has_file(self, id: ImageId, file: Str) -> Bool {
  @images.row(id) is some(image) and image.upload.file.sha256 == file
}

// Some upload of the file is linked to the envelope.
pub spec fn State.is_held_by(self, file: Str, envelope: Str) -> Bool {
  any id: ImageId { @has_file(id, file) and @is_linked(id, envelope) }
}

// Each conflict that was open `before` still is, and has lost none of its disputed images.
pub spec fn State.keeps_conflicts(self, before: State) -> Bool {
  every envelope: EnvelopeNumber {
    if before.conflicts.row(envelope) is some(was) {
      @conflicts.row(envelope) is some(conflict)
        and conflict.opened_at == was.opened_at
        and was.disputed.is_prefix_of(conflict.disputed)
    }
  }
}
