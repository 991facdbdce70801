// The stored data, and the rules that it follows. Rows are kept in memory, and each change is
// synced to a log on disk before its response is sent.
import error
import json { Json }
import server/attachments
import server/saved_state { Tx }
import server/store
import ./alignment { Barcodes }
import ./names { EnvelopeNumber }

// One run of a tray through the sorter. Its log is empty until that's uploaded.
pub data Pass { opened_by: Text, opened_at: Moment, log: List<EnvelopeNumber> = [] }

// An image's position in its pass counts from 1.
pub data ImageId { tray: Text, pass: Int, position: Int }
pub ImageId is Json, Ordered

// What an operator uploaded.
pub data Upload { file: attachments.File, media_type: Text, barcodes: Barcodes }

pub data Image { upload: Upload }

pub type State {
  pub passes: store.Table<(Text, Int), Pass> = store.Table(),  // by tray and number, from 1
  pub images: store.Table<ImageId, Image> = store.Table(),
}

pub State is store.Tables

// Fails with 404 if there's no such pass.
pub fn State.pass(self, tray: Str, number: Int) -> Pass { error.found(@passes.get((tray, number))) }

pub const database = saved_state.Database<State>.new()

pub State is saved_state.Stored {
  keeps_members = true
  keeps_files = true

  // This runs after every change, whichever route made it. If a rule is broken, nothing is saved.
  fn rules(before: State, after: State, edit tx: Tx) {
    State { passes, images } = after  // A new table won't compile until it's listed here.

    passes_stay = passes.all_changes(before.passes, (_, _, pass) => pass is not none)
    tx.guard_rule("a pass is never removed", passes_stay)

    images_stay = images.all_changes(before.images, (_, earlier, image) => {
      earlier is none or earlier?.upload == image?.upload
    })

    tx.guard_rule("no image is discarded or replaced", images_stay)
  }
}
