// The reasons that a conflict opens, and the route that lists the open ones. linking.stet looks for
// each reason as a pass is aligned, and decisions.stet ends a conflict.
import json { Json }
import server/http { Request }
import server/verbs { Verbs }
import ./access { Clerk }
import ./names { EnvelopeNumber }
import ./paging { Paging }
import ./state { Conflict, database, ImageId, State }

// A reason that names an upload disputes it: that upload isn't linked, and clerks get no image for
// the envelope. The others only cast doubt on its guesses, so clerks still get a surer image.
pub type Reason =
  | file_with_two_envelopes(ImageId)  // Its file is linked to one, and the pass found another.
  | file_rejected(ImageId)            // A supervisor has said that its file isn't this envelope.
  | guess_against_barcode(ImageId)    // It's a guess, and its file was read as another envelope.
  | barcode_against_guess(ImageId)    // It shows another barcode on a file that was guessed.
  | pictures_differ                   // Two passes' pictures differ, and one is a guess.
  | guess_after_decision              // The newest decision didn't keep a new guess's file.
  | guess_out_of_order                // The envelope has only guesses, and was out of order.

fn Reason.disputed(self) -> ImageId? {
  match self {
    :file_with_two_envelopes(id) | :file_rejected(id) => id
    :guess_against_barcode(id) | :barcode_against_guess(id) => id
    :pictures_differ | :guess_after_decision | :guess_out_of_order => none
  }
}

// Opens the envelope's conflict, or adds to the one that it has. The reason itself isn't saved.
pub fn open(edit state: State, envelope: EnvelopeNumber, reason: Reason, now: Moment) {
  var conflict = state.conflicts.get(envelope) else Conflict { opened_at: now }
  if reason.disputed() is some(id) { conflict.disputed.push(id) }
  state.conflicts.put(envelope, conflict)
  state.revise(envelope)
}

pub fn add_routes(edit router: http.Router<Text>) { router.read("GET /conflicts", list) }

data ConflictSummary is Json { envelope: EnvelopeNumber, opened_at: Moment }

data ConflictList { conflicts: List<ConflictSummary>, next: Text? }
ConflictList is Json { writes_null = true }

fn list(_: Clerk, request: Request, wanted: Paging) -> ConflictList {
  database.read(request, state => {
    page = state.conflicts.all().page(wanted.from, wanted.limit, (envelope, conflict) => {
      ConflictSummary { envelope, opened_at: conflict.opened_at }
    })

    ConflictList { conflicts: page.items, next: page.next }
  })
}
