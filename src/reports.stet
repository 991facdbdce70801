// The routes that say what a pass found.
import json { Json }
import server/http { Request }
import server/verbs { Verbs }
import ./access { Clerk }
import ./images { ImageView }
import ./names { EnvelopeNumber, TrayName }
import ./review { Problem, Stretch }
import ./state { database, State }

pub fn add_routes(edit router: http.Router<Text>) {
  router.read("GET /trays/:tray/passes/:pass", show_pass)
}

// The stretch comes after one envelope and before another, or is at an end of the pass.
pub data StretchView {
  pass: Int,
  problems: List<Problem>,
  after: EnvelopeNumber?,
  before: EnvelopeNumber?,
  envelopes: List<EnvelopeNumber>,
  image_positions: List<Int>,
}

pub StretchView is Json { writes_null = true }

pub fn StretchView.with_neighbors(self) -> List<EnvelopeNumber> {
  @envelopes + [@after, @before].filter_map(envelope => envelope)
}

pub fn stretch_view(pass: Int, log: [EnvelopeNumber], stretch: Stretch) -> StretchView {
  Stretch { entries, images: shown, problems } = stretch
  StretchView {
    pass,
    problems,
    after: log.get(entries.start - 1),
    before: log.get(entries.end),
    envelopes: log[entries.start..entries.end],
    image_positions: List.filled_by(shown.end - shown.start, i => shown.start + i + 1),
  }
}

pub data PassView {
  tray: Text,
  pass: Int,
  aligned_at: Moment?,
  log: List<EnvelopeNumber>,
  images: List<ImageView>,
  stretches: List<StretchView>,
}

pub PassView is Json { writes_null = true }

pub fn pass_view(state: State, tray: Str, number: Int) -> PassView {
  pass = state.pass(tray, number)
  PassView {
    tray,
    pass: number,
    aligned_at: pass.report?.aligned_at,
    log: pass.log,
    images: state.images_in(tray, number).map(((id, image)) => images.view(id, image)),
    stretches: (pass.report?.stretches else []).map(
      stretch => stretch_view(number, pass.log, stretch)
    ),
  }
}

fn show_pass(_: Clerk, request: Request, tray: TrayName, pass: Int) -> PassView {
  database.read(request, state => pass_view(state, tray, pass))
}
