// The routes that say where a tray stands after all of its passes.
import error
import json { Json }
import server/http { Request }
import server/verbs { Verbs }
import ./access { Clerk }
import ./names { EnvelopeNumber, TrayName }
import ./paging { Paging }
import ./reports { StretchView }
import ./review
import ./state { database, distinct, State }

pub fn add_routes(edit router: http.Router<Text>) {
  router.read("GET /trays", list)
  router.read("GET /trays/:tray", show)
}

data TraySummary is Json { tray: Text, envelopes_logged: Int }

data TrayList { trays: List<TraySummary>, next: Text? }
TrayList is Json { writes_null = true }

fn list(_: Clerk, request: Request, wanted: Paging) -> TrayList {
  database.read(request, state => {
    page = state.trays.all().page(wanted.from, wanted.limit, (tray, counts) => {
      TraySummary { tray, envelopes_logged: counts.logged }
    })

    TrayList { trays: page.items, next: page.next }
  })
}

data PassSummary { pass: Int, opened_at: Moment, aligned_at: Moment? }

data TrayView {
  tray: Text,
  envelopes_logged: Int?,
  found_on_rescan: List<EnvelopeNumber> = [],
  envelopes_without_image: List<EnvelopeNumber> = [],
  stretches: List<StretchView> = [],
  needs_another_pass: Bool = false,
  passes: List<PassSummary> = [],
}

PassSummary is Json { writes_null = true }
TrayView is Json { writes_null = true }

fn show(_: Clerk, request: Request, tray: TrayName) -> TrayView {
  database.read(request, state => view(state, tray))
}

fn view(state: State, tray: Str) -> TrayView {
  // No gap is hidden: each logged envelope has an image, or is listed as having none.
  claim if succeeds and state.trays_match_logs() {
    every envelope: EnvelopeNumber {
      result.envelopes_without_image.has(envelope)
        == (is_logged(state, tray, envelope) and not state.has_linked_image(envelope))
    }
  }

  claim if succeeds {
    result.needs_another_pass == (result.envelopes_without_image.size + result.stretches.size > 0)
  }

  // The count is that of the first aligned log. What only rescans have logged is listed apart.
  claim if succeeds and state.trays_match_logs() {
    every key: (Text, Int) {
      if key.0 == tray and state.passes.row(key) is some(first) and first.report?.round == 1 {
        result.envelopes_logged == distinct(first.log) and every envelope: EnvelopeNumber {
          result.found_on_rescan.has(envelope)
            == (is_logged(state, tray, envelope) and not first.log.has(envelope))
        }
      }
    }
  }

  claim fails == every key: (Text, Int) { key.0 != tray or state.passes.row(key) is none }

  if state.passes.count_under(tray) == 0 { fail error.not_found() }

  var shown = TrayView { tray, envelopes_logged: state.trays.get(tray)?.logged }
  for row in state.sightings.all().under(tray) {
    invariant every number: EnvelopeNumber {
      shown.envelopes_without_image.has(number)
        == (state.sightings.row((tray, number)) is not none
          and not _rest.rows_left().has((tray, number))
          and not state.has_linked_image(number))
    }

    invariant every number: EnvelopeNumber {
      shown.found_on_rescan.has(number)
        == (state.sightings.row((tray, number)) is some(seen)
          and not _rest.rows_left().has((tray, number))
          and seen.first_round > 1)
    }

    envelope = row.key().1
    if row.value().first_round > 1 { shown.found_on_rescan.push(envelope) }
    if not state.has_image(envelope) { shown.envelopes_without_image.push(envelope) }
  }

  for row in state.passes.all().under(tray) {
    (number, pass) = (row.key().1, row.value())
    shown.passes.push(PassSummary {
      pass: number,
      opened_at: pass.opened_at,
      aligned_at: pass.report?.aligned_at,
    })

    report = pass.report else continue
    stretches = report.stretches.map(stretch => reports.stretch_view(number, pass.log, stretch))
    shown.stretches.append(stretches.filter(stretch => is_open(state, tray, report.round, stretch)))
  }

  shown.needs_another_pass =
    not shown.envelopes_without_image.is_empty() or not shown.stretches.is_empty()
  shown
}

// Whether a stretch from this round still needs another pass. A rescan that goes wrong too reports
// a stretch of its own, so an envelope stops holding this one open once it has been logged again.
fn is_open(state: State, tray: Str, round: Int, stretch: StretchView) -> Bool {
  if stretch.problems.any(review.may_hide_envelope) {
    // The hidden envelope may be stuck to a neighbor.
    neighbors = [stretch.after, stretch.before].filter_map(envelope => envelope)
    (stretch.envelopes + neighbors).any(envelope => last_round(state, tray, envelope) == round)
  } else {
    stretch.envelopes.any(envelope => {
      last_round(state, tray, envelope) == round and not state.has_image(envelope)
    })
  }
}

fn last_round(state: State, tray: Str, envelope: EnvelopeNumber) -> Int {
  state.sightings.get((tray, envelope))?.last_round
    else panic("an aligned log's envelopes are sighted")
}

// ## Terms for claims

// One of the tray's aligned passes has logged the envelope.
spec fn is_logged(state: State, tray: Str, envelope: EnvelopeNumber) -> Bool {
  any key: (Text, Int) {
    key.0 == tray
      and state.passes.row(key) is some(pass)
      and pass.report is not none
      and pass.log.has(envelope)
  }
}
