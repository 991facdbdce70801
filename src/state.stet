// The stored rows and their tables. Rows are kept in memory, and each change is synced to a log on
// disk before its response is sent.
part state/indexes, state/queries, state/rules, state/invariants

import error
import json { Json }
import server/attachments
import server/saved_state { Tx }
import server/store
import ./access { Role }
import ./alignment { Barcodes, max_pass_size }
import ./names { EnvelopeNumber }
import ./review { Stretch }

// One run of a tray through the sorter. Its log is empty until that's uploaded, and it has no
// report until it's aligned. A deleted pass keeps its row, so that its number stays taken.
pub data Pass {
  opened_by: Text,
  opened_at: Moment,
  log: List<EnvelopeNumber> = [],
  report: Report? = none,
  is_deleted: Bool = false,
}

// A tray's rounds number its passes in the order that they were aligned, from 1. That may not be
// the order that they were opened in. `resent` has each envelope whose picture, linked or disputed,
// is a file that had already been aligned. It's empty in older data, which so keeps its effect.
pub data Report {
  round: Int,
  aligned_at: Moment,
  stretches: List<Stretch>,
  resent: List<EnvelopeNumber> = [],
}

// A tray that has an aligned pass. `logged` counts the distinct envelopes in the first one's log.
pub data Tray { logged: Int, rounds: Int }

// When a tray's logs have listed an envelope.
pub data Sighting { first_round: Int, last_round: Int }

// An image's position in its pass counts from 1.
pub data ImageId { tray: Text, pass: Int, position: Int }
pub ImageId is Json, Ordered

// What an operator uploaded.
pub data Upload { file: attachments.File, media_type: Text, barcodes: Barcodes }

// What a link rests on, from the weakest to the strongest.
pub type Basis = order | barcode | supervisor
pub Basis is Json

pub data Link { envelope: EnvelopeNumber, basis: Basis }

// An image has room for only one link, and no other table says whose it is. `rejected_for` has
// the envelopes that a supervisor has said it doesn't show.
pub data Image { upload: Upload, link: Link? = none, rejected_for: List<EnvelopeNumber> = [] }

pub fn Image.shows_other_than(self, envelope: Str) -> Bool {
  @upload.barcodes.any(barcode => barcode != envelope)
}

// Passes disagree about an envelope. `disputed` has the images that were left unlinked because of
// what their files are already known to be.
pub data Conflict { opened_at: Moment, disputed: List<ImageId> = [] }

// A supervisor's ruling on which images show an envelope. It has their name too, since their
// account may be removed.
pub data Decision {
  member_id: Text,
  member_name: Text,
  decided_at: Moment,
  kept: List<ImageId>,
  rejected: List<ImageId>,
  note: Text,
}

pub Decision is Json

// A supervisor's word that they counted a tray, whose last round was then `round`. `set_aside` is
// sorted, and has no repeats.
pub data SignOff {
  round: Int,
  member_id: Text,
  member_name: Text,
  signed_at: Moment,
  hand_count: Int,
  set_aside: List<EnvelopeNumber>,
  note: Text,
}

pub type State {
  pub passes: store.Table<(Text, Int), Pass> = store.Table(),  // by tray and number, from 1
  pub trays: store.Table<Text, Tray> = store.Table(),
  pub sightings: store.Table<(Text, EnvelopeNumber), Sighting, store.InMemory, SightingIndexes> =
    store.Table(),
  pub images: store.Table<ImageId, Image, store.InMemory, ImageIndexes> = store.Table(),
  pub conflicts: store.Table<EnvelopeNumber, Conflict> = store.Table(),
  pub revisions: store.Table<EnvelopeNumber, Int> = store.Table(),
  pub decisions: store.Table<(EnvelopeNumber, Int), Decision> = store.Table(),  // by revision
  pub sign_offs: store.Table<(Text, Int), SignOff> = store.Table(),  // by tray and number, from 1
}

pub State is store.Tables

pub const database = saved_state.Database<State>.new()
